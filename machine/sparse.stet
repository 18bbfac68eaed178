// After a short run nearly all counters are 0, so these loops skip a blank block of them at once.
import ./interpreter { Count }

// This many are tested at once. A shorter list is merged sooner by a plain loop.
const block_size = 128

inline fn is_blank(counts: [Int]) -> Bool { counts.all(count => count == 0) }

// Lists the counters in first..end that aren't 0.
pub simd fn list_nonzero(counts: [Int], first: u32, end: u32, edit listed: List<u32>) {
  require end <= counts.size
  claim every counter: u32 {
    listed.has(counter)
      == ((old listed).has(counter) or (first <= counter < end and counts[counter] != 0))
  }

  for start in Int(first)..end by block_size {
    stop = min(start + block_size, Int(end))
    if is_blank(counts[start..stop]) { continue }
    for counter in start..stop {
      if counts[counter] != 0 { listed.push(u32(counter)) }
    }
  }
}

// Whether each of these counts can be added to its total.
pub fn all_fit(totals: [Count], counts: [Count]) -> Bool {
  require totals.size == counts.size
  claim result == every index, count in counts { totals[index] + count <= Int.max_value() }

  if counts.size < block_size { each_fits(totals, counts) } else { blocks_fit(totals, counts) }
}

simd fn blocks_fit(totals: [Count], counts: [Count]) -> Bool {
  require totals.size == counts.size
  claim result == every index, count in counts { totals[index] + count <= Int.max_value() }

  for start in 0..counts.size by block_size {
    // The blocks so far fit, whether or not they were blank.
    invariant every index in 0..start { totals[index] + counts[index] <= Int.max_value() }

    stop = min(start + block_size, counts.size)
    if is_blank(counts[start..stop]) { continue }
    if not each_fits(totals[start..stop], counts[start..stop]) { return false }
  }

  true
}

inline fn each_fits(totals: [Count], counts: [Count]) -> Bool {
  claim if result {
    every index, count in counts { totals[index] + count <= Int.max_value() }
  }

  for index, count in counts {
    if count > Int.max_value() - totals[index] { return false }
  }

  true
}

// Ask all_fit first.
pub fn add_all(edit totals: [Count], counts: [Count]) {
  require totals.size == counts.size
  claim every index, count in counts { totals[index] == (old totals)[index] + count }

  if counts.size < block_size {
    add_each(edit totals, counts)
  } else {
    add_blocks(edit totals, counts)
  }
}

simd fn add_blocks(edit totals: [Count], counts: [Count]) {
  require totals.size == counts.size
  claim every index, count in counts { totals[index] == (old totals)[index] + count }

  for start in 0..counts.size by block_size {
    invariant every index, count in counts {
      totals[index] == (old totals)[index] + (if index < start { count } else { 0 })
    }

    stop = min(start + block_size, counts.size)
    if not is_blank(counts[start..stop]) { add_each(edit totals[start..stop], counts[start..stop]) }
  }
}

inline fn add_each(edit totals: [Count], counts: [Count]) {
  for index, count in counts { totals[index] += count }
}
