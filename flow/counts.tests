const ours = [u8(1); 32]

test "counters and stops add up" {
  var total = counts_of_run(ours, [1, 2], [7, 7, 3])
  total.merge(counts_of_run(ours, [10, 0], [5, 7]))
  expect total == counts_of_run(ours, [11, 2], [3, 5, 7, 7, 7])
}

test "counts are unequal if their code, a counter or a stop differs" {
  other = each(
    counts_of_run([2; 32], [1, 2], [7]),
    counts_of_run(ours, [1, 3], [7]),
    counts_of_run(ours, [1, 2], [8]),
    counts_of_run(ours, [1, 2], [7, 7]),
  )

  expect counts_of_run(ours, [1, 2], [7]) != other
}

test "a list of touched counters doesn't show in a total, or in a comparison" {
  var total = counts_of_run(ours, [0, 2, 0], [], [1])
  expect total == counts_of_run(ours, [0, 2, 0], [])
  total.merge(counts_of_run(ours, [5, 0, 0], [], [0, 2]))

  var twice = copy total
  twice.merge(total)
  expect twice == counts_of_run(ours, [10, 4, 0], [])
}

test "a merge that's refused changes nothing" {
  start = counts_of_run(ours, [1, 1], [7])
  most = Int.max_value()
  (other, error) = each(
    (counts_of_run([2; 32], [1, 1], []), CountsError.different_code),
    (counts_of_run(ours, [1], []), CountsError.different_code),
    (counts_of_run(ours, [1, most], []), CountsError.too_large),
    (counts_of_run(ours, [1, most], [], [0, 1]), CountsError.too_large),
    (Counts { ..start, stops: Map.of_pairs([(3, 1), (7, most)]) }, CountsError.too_large),
  )

  var total = copy start
  total.merge(other) catch actual {
    expect actual == error and total == start
    return
  }

  expect false
}

test "a lone count is added or refused, wherever it is among 0s" {
  size = each(1, 127, 128, 129, 300)
  for at in 0..size {
    var lone = List<Count>.filled(size, 0), expected = List<Count>.filled(size, 1)
    (lone[at], expected[at]) = (1 << 62, (1 << 62) + 1)
    var total = counts_of_run(ours, List.filled(size, 1), [])
    total.merge(counts_of_run(ours, lone, []))
    expect total.counters == expected
    expect total.merge(counts_of_run(ours, lone, [])) fails :too_large
    expect total.counters == expected
  }
}

test "a total can be the largest Int" {
  var total = counts_of_run(ours, [1], [])
  total.merge(counts_of_run(ours, [Int.max_value() - 1], []))
  expect total.counters == [Int.max_value()]
}

test "counts read back as they were saved" (counts: Counts) {
  expect Counts.from_bytes(counts.to_bytes()) == counts
}

test "the order of merging doesn't show in the saved bytes" {
  first = counts_of_run(ours, [1, 2], [9, 4])
  second = counts_of_run(ours, [5, 0], [2])
  var one = copy first, other = copy second
  one.merge(second)
  other.merge(first)
  expect one.to_bytes() == other.to_bytes()
}

test "bytes that are cut short or have a wrong bit are refused" {
  saved = counts_of_run(ours, [1, 300], [4]).to_bytes()
  for at in 0..saved.size {
    expect Counts.from_bytes(saved[..at]) fails :damaged
    for bit in 0..8 {
      var damaged = copy saved
      damaged[at] ^= u8(1 << bit)
      expect Counts.from_bytes(damaged) fails :damaged
    }
  }
}

data Unchecked is Bytes { fingerprint: Fingerprint, counters: List<Int>, stops: Map<u32, Int> }

fn forge(counter: Int, stop: Int) -> List<u8> {
  var saved = bytes.encode(Unchecked {
    fingerprint: ours,
    counters: [counter],
    stops: Map.of_pairs([(4, stop)]),
  })

  saved.put_le32(crc.crc32(0, saved))
  saved
}

test "a negative count is refused, even under a good checksum" {
  expect Counts.from_bytes(forge(1, 1)) == counts_of_run(ours, [1], [4])
  expect Counts.from_bytes(forge(-1, 1)) fails :damaged
  expect Counts.from_bytes(forge(1, -1)) fails :damaged
}
