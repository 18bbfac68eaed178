// A merge's loops over counts that have no list of touched counters. A list that's shorter than a
// block is merged sooner by a plain loop.
import ../machine/interpreter { Count }
import ../machine/sparse { block_size, is_blank }

// Whether each of these counts can be added to its total.
pub fn all_fit(totals: [Count], counts: [Count]) -> Bool {
  require totals.size == counts.size
  claim result == every index, count in counts { totals[index] + count <= Int.max_value() }

  if counts.size < block_size { each_fits(totals, counts) } else { blocks_fit(totals, counts) }
}

simd fn blocks_fit(totals: [Count], counts: [Count]) -> Bool {
  require totals.size == counts.size
  claim result == every index, count in counts { totals[index] + count <= Int.max_value() }

  for start in 0..counts.size by block_size {
    // The blocks so far fit, whether or not they were blank.
    invariant every index in 0..start { totals[index] + counts[index] <= Int.max_value() }

    stop = min(start + block_size, counts.size)
    if is_blank(counts[start..stop]) { continue }
    if not each_fits(totals[start..stop], counts[start..stop]) { return false }
  }

  true
}

inline fn each_fits(totals: [Count], counts: [Count]) -> Bool {
  claim if result {
    every index, count in counts { totals[index] + count <= Int.max_value() }
  }

  for index, count in counts {
    if count > Int.max_value() - totals[index] { return false }
  }

  true
}

// Ask all_fit first.
pub fn add_all(edit totals: [Count], counts: [Count]) {
  require totals.size == counts.size
  claim every index, count in counts { totals[index] == (old totals)[index] + count }

  if counts.size < block_size {
    add_each(edit totals, counts)
  } else {
    add_blocks(edit totals, counts)
  }
}

simd fn add_blocks(edit totals: [Count], counts: [Count]) {
  require totals.size == counts.size
  claim every index, count in counts { totals[index] == (old totals)[index] + count }

  for start in 0..counts.size by block_size {
    invariant every index, count in counts {
      totals[index] == (old totals)[index] + (if index < start { count } else { 0 })
    }

    stop = min(start + block_size, counts.size)
    if not is_blank(counts[start..stop]) { add_each(edit totals[start..stop], counts[start..stop]) }
  }
}

inline fn add_each(edit totals: [Count], counts: [Count]) {
  for index, count in counts { totals[index] += count }
}
