// Code in the form that the interpreter runs. An op is the two-byte number of its handler, and then
// just the operands that it needs. A register takes one byte, and a number takes four.
import ./code { Register, register_count }
import ./rising { Rising }

// The interpreter has two registers more than the code can name. The first always holds 0, and the
// last holds a constant that the next op has no room for.
pub const zero_slot = 0
pub const first_register_slot = 1
pub const constant_slot = first_register_slot + register_count

pub type Slot = u8 where it <= constant_slot

// A slot that an op writes, or saves in memory. The op holds its distance from the first register's
// slot, so no byte there can mean the zero slot.
pub type DataSlot = Slot where it >= first_register_slot

pub fn slot_of(register: Register) -> DataSlot { first_register_slot + register }

// Where the operands are in an op. One that computes, loads or stores has the register that it
// writes or saves, then the one with its left operand or address, and then its right operand.
pub const data_at = 2
pub const left_at = 3
pub const right_at = 4

// An `if` has the register that it tests, and a register or a number to compare that with. A call
// has the indexes of its routine and of itself. Whichever op has a counter ends with it.
pub const tested_at = 2
pub const other_at = 3
pub const target_at = 4
pub const bound_at = 8
pub const routine_at = 8
pub const instruction_at = 12

// The interpreter checks once that it can read this many bytes, which is enough for any handler.
pub const window_size = 32

pub type Action =
  | set_wide
  | load
  | store
  | count
  | add
  | subtract
  | multiply
  | divide
  | remainder
  | bit_and
  | bit_or
  | bit_xor
  | shift_left
  | shift_right
  | if_equal
  | if_unequal
  | if_less
  | if_at_least
  | jump
  | call
  | leave
  | halt

// Whether an op may go anywhere but on to the next.
pub inline fn Action.can_steer(self) -> Bool {
  self is :if_equal | :if_unequal | :if_less | :if_at_least | :jump | :call | :leave | :halt
}

// A counted `if` adds to its counter when it jumps. Only set_wide has an eight-byte number.
pub table Opcode               | size: Size | action: Action | has_constant: Bool | is_counted: Bool {
  set_wide                     | 12         | :set_wide      | false              | false
  add                          | 6          | :add           | false              | false
  subtract                     | 6          | :subtract      | false              | false
  multiply                     | 6          | :multiply      | false              | false
  divide                       | 6          | :divide        | false              | false
  remainder                    | 6          | :remainder     | false              | false
  bit_and                      | 6          | :bit_and       | false              | false
  bit_or                       | 6          | :bit_or        | false              | false
  bit_xor                      | 6          | :bit_xor       | false              | false
  shift_left                   | 6          | :shift_left    | false              | false
  shift_right                  | 6          | :shift_right   | false              | false
  add_constant                 | 8          | :add           | true               | false
  multiply_constant            | 8          | :multiply      | true               | false
  divide_constant              | 8          | :divide        | true               | false
  remainder_constant           | 8          | :remainder     | true               | false
  and_constant                 | 8          | :bit_and       | true               | false
  or_constant                  | 8          | :bit_or        | true               | false
  xor_constant                 | 8          | :bit_xor       | true               | false
  shift_right_constant         | 8          | :shift_right   | true               | false
  load                         | 4          | :load          | false              | false
  store                        | 4          | :store         | false              | false
  count                        | 6          | :count         | false              | true
  if_equal                     | 8          | :if_equal      | false              | false
  if_unequal                   | 8          | :if_unequal    | false              | false
  if_less                      | 8          | :if_less       | false              | false
  if_at_least                  | 8          | :if_at_least   | false              | false
  if_equal_constant            | 12         | :if_equal      | true               | false
  if_unequal_constant          | 12         | :if_unequal    | true               | false
  if_less_constant             | 12         | :if_less       | true               | false
  if_at_least_constant         | 12         | :if_at_least   | true               | false
  counted_if_equal             | 12         | :if_equal      | false              | true
  counted_if_unequal           | 12         | :if_unequal    | false              | true
  counted_if_less              | 12         | :if_less       | false              | true
  counted_if_at_least          | 12         | :if_at_least   | false              | true
  counted_if_equal_constant    | 16         | :if_equal      | true               | true
  counted_if_unequal_constant  | 16         | :if_unequal    | true               | true
  counted_if_less_constant     | 16         | :if_less       | true               | true
  counted_if_at_least_constant | 16         | :if_at_least   | true               | true
  jump                         | 8          | :jump          | false              | false
  counted_jump                 | 12         | :jump          | false              | true
  call                         | 16         | :call          | false              | false
  leave                        | 2          | :leave         | false              | false
  counted_leave                | 6          | :leave         | false              | true
  halt                         | 2          | :halt          | false              | false
}

// Counts pairs of bytes. An instruction and its counters take at most 15 of them on average, so
// the most code that the assembler accepts still fits.
pub type Address = u32

// The counters on the ways into routines come first, and each routine's others lie together.
pub data LinkedRoutine { entry: Address, entry_counter: u32?, first_counter: u32, end_counter: u32 }

// `addresses` has the address of each instruction.
pub data Executable { bytes: List<u8>, addresses: Rising, routines: List<LinkedRoutine> }

// The call that returns to this address. A stack may have a million, so they aren't searched for.
pub fn Executable.call_before(self, address: Address) -> u32 {
  @bytes.load_le32(2 * Int(address) - Opcode.call.size + instruction_at)
}

// The routine that's called by the call that returns to this address.
pub fn Executable.callee_before(self, address: Address) -> u32 {
  @bytes.load_le32(2 * Int(address) - Opcode.call.size + routine_at)
}

// The instruction whose ops include this address.
pub fn Executable.instruction_with(self, address: Address) -> u32 {
  u32(@addresses.count_up_to(address) - 1)
}

// A routine's counters, in the order of their edges.
pub fn LinkedRoutine.counters(self) -> List<u32> {
  var counters = List<u32>()
  counters.reserve(1 + Int(@end_counter - @first_counter))
  if @entry_counter is some(counter) { counters.push(counter) }
  for counter in @first_counter..@end_counter { counters.push(u32(counter)) }
  counters
}
