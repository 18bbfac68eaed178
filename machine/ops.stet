// Code in the form that the interpreter runs. An op is the two-byte number of its handler, and then
// just the operands that it needs. A register takes one byte, and a number takes four.
import ./code { register_count }

// Two registers more than the code can name. One always holds 0, and the other holds a constant
// that the next op has no room for.
pub const zero_slot = register_count
pub const constant_slot = register_count + 1

// Where the operands are in an op. One that computes, loads or stores has the register that it
// writes or saves, then the one with its left operand or address, and then its right operand.
pub const data_at = 2
pub const left_at = 3
pub const right_at = 4

// An `if` has the register that it tests, and a register or a number to compare that with. A call
// has the index of its routine. Whichever op has a counter ends with it.
pub const tested_at = 2
pub const other_at = 3
pub const target_at = 4
pub const bound_at = 8
pub const routine_at = 8

// The interpreter checks once that it can read this many bytes, which is enough for any handler.
pub const window_size = 32

// A counted `if` adds to its counter when it jumps. Only set_wide has an eight-byte number.
pub table Opcode               | size: Size {
  set_wide                     | 12
  add                          | 6
  subtract                     | 6
  multiply                     | 6
  divide                       | 6
  remainder                    | 6
  bit_and                      | 6
  bit_or                       | 6
  bit_xor                      | 6
  shift_left                   | 6
  shift_right                  | 6
  add_constant                 | 8
  multiply_constant            | 8
  divide_constant              | 8
  remainder_constant           | 8
  and_constant                 | 8
  or_constant                  | 8
  xor_constant                 | 8
  shift_right_constant         | 8
  load                         | 4
  store                        | 4
  count                        | 6
  if_equal                     | 8
  if_unequal                   | 8
  if_less                      | 8
  if_at_least                  | 8
  if_equal_constant            | 12
  if_unequal_constant          | 12
  if_less_constant             | 12
  if_at_least_constant         | 12
  counted_if_equal             | 12
  counted_if_unequal           | 12
  counted_if_less              | 12
  counted_if_at_least          | 12
  counted_if_equal_constant    | 16
  counted_if_unequal_constant  | 16
  counted_if_less_constant     | 16
  counted_if_at_least_constant | 16
  jump                         | 8
  counted_jump                 | 12
  call                         | 12
  leave                        | 2
  counted_leave                | 6
  halt                         | 2
}

// Counts pairs of bytes. An instruction and its counters take at most 15 of them on average, so
// the most code that the assembler accepts still fits.
pub type Address = u32

// `entries` has the address of each routine, and `addresses` that of each instruction.
pub data Executable {
  bytes: List<u8>,
  addresses: List<Address>,
  entries: List<Address>,
  counter_count: Size,
}

// The instruction whose ops include this address.
pub fn Executable.instruction_at(self, address: Address) -> u32 {
  u32(@addresses.partition_point(start => start <= address) - 1)
}
