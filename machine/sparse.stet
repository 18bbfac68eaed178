// After a short run nearly all counters are 0, so a loop over them skips a blank block at once.

// This many are tested at once.
pub const block_size = 128

pub inline fn is_blank(counts: [Int]) -> Bool { counts.all(count => count == 0) }
