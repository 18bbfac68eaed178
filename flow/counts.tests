const ours = [u8(1); 32]

test "counters and stops add up" {
  var total = counts_of_run(ours, [1, 2], [7, 7, 3])
  total.merge(counts_of_run(ours, [10, 0], [5, 7]))
  expect total == counts_of_run(ours, [11, 2], [3, 5, 7, 7, 7])
}

test "a merge that's refused changes nothing" {
  start = counts_of_run(ours, [1, 1], [7])
  most = Int.max_value()
  (other, error) = each(
    (counts_of_run([2; 32], [1, 1], []), CountsError.different_code),
    (counts_of_run(ours, [1], []), CountsError.different_code),
    (counts_of_run(ours, [1, most], []), CountsError.too_large),
    (Counts { ..start, stops: Map.of_pairs([(3, 1), (7, most)]) }, CountsError.too_large),
  )

  var total = copy start
  total.merge(other) catch actual {
    expect actual == error and total == start
    return
  }

  expect false
}

test "a total can be the largest Int" {
  var total = counts_of_run(ours, [1], [])
  total.merge(counts_of_run(ours, [Int.max_value() - 1], []))
  expect total.counters == [Int.max_value()]
}
