import random

test "it holds what a plain list does, however far apart the numbers are" (seed: u64) {
  var rng = random.new(seed), rising = Rising.new(), plain = List<Int>(), number = 0
  for _ in 0..rng.below(3 * group_size) {
    number += if rng.chance(0.01) {
      [65_534, 65_535, 65_536, 1 << 40][rng.below(4)]
    } else {
      rng.below(3)
    }

    rising.push(number)
    plain.push(number)
  }

  expect List.filled_by(rising.size(), index => rising.at(index)) == plain
  for near in plain + [0] {
    for wanted in near - 1..=near + 1 {
      expect rising.count_up_to(wanted) == plain.partition_point(each => each <= wanted)
    }
  }
}

test "an offset is kept at the edge of what two bytes hold" {
  var rising = Rising.new()
  numbers = [7, 7 + 65_534, 7 + 65_535, 7 + 65_536]
  for number in numbers { rising.push(number) }
  expect List.filled_by(4, index => rising.at(index)) == numbers
}
