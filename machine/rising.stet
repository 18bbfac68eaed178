// A list of numbers that never fall, such as the lines or the addresses of instructions, in about
// two bytes each.

const group_size = 256

// Stands for an offset that's too large for a u16.
const far = u16.max_value()

// Each number is an offset from the first in its group, unless it's in `far_numbers`.
pub type Rising {
  firsts: List<Size> = [],
  offsets: List<u16> = [],
  far_numbers: Map<Int, Int> = Map(),
}
  claim @firsts.size == @offsets.size.ceil_div(group_size)
  claim every index, offset in @offsets { offset != far or @far_numbers.has(index) }

pub fn Rising.new(capacity: Size = 0) -> Rising {
  var rising = Rising {}
  rising.offsets.reserve_exact(capacity)
  rising
}

pub fn Rising.size(self) -> Size { @offsets.size }

// The number can't be less than the last one.
pub inline fn Rising.push(edit self, number: Size) {
  if @offsets.size % group_size == 0 { @firsts.push(number) }
  offset = number - @firsts[@offsets.size / group_size]
  if offset >= far { @far_numbers[@offsets.size] = number }
  @offsets.push(u16(min(offset, Int(far))))
}

pub inline fn Rising.at(self, index: Size) -> Int {
  offset = @offsets[index]
  if offset == far { @far_numbers[index] } else { @firsts[index / group_size] + offset }
}

// How many of the numbers are at most this one.
pub fn Rising.count_up_to(self, number: Int) -> Size {
  claim never panics
  claim terminates

  groups = @firsts.partition_point(first => first <= number)
  var low = max(groups - 1, 0) * group_size, high = min(groups * group_size, @size())
  while low < high {
    middle = (low + high) / 2
    if @at(middle) <= number { low = middle + 1 } else { high = middle }
  }

  low
}
