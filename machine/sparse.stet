// After a short run nearly all counters are 0, so these loops skip a blank block of them at once.

const block_size = 128

inline fn is_blank(counts: [Int]) -> Bool { counts.all(count => count == 0) }

// Lists the counters in first..end that aren't 0.
pub simd fn list_nonzero(counts: [Int], first: u32, end: u32, edit listed: List<u32>) {
  require end <= counts.size
  claim every counter: u32 {
    listed.has(counter)
      == ((old listed).has(counter) or (first <= counter < end and counts[counter] != 0))
  }

  for start in Int(first)..end by block_size {
    stop = min(start + block_size, Int(end))
    if is_blank(counts[start..stop]) { continue }
    for counter in start..stop {
      if counts[counter] != 0 { listed.push(u32(counter)) }
    }
  }
}
