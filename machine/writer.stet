// Turns instructions into ops.
import ./code { Comparison, Instruction, Operand, Operator }
import ./handlers { handler_before, handler_of }
import ./ops { Address, DataSlot, Opcode, Slot, constant_slot, slot_of, window_size, zero_slot }

// `last_at` is where the latest op starts.
pub type Writer { pub bytes: List<u8> = [], last: Opcode? = none, pub readonly last_at: Size = 0 }

// Most code takes less than this for each instruction.
const usual_size = 12

pub fn Writer.new(instruction_count: Size) -> Writer {
  var writer = Writer {}
  writer.bytes.reserve_exact(usual_size * instruction_count + window_size)
  writer
}

// The address that the next op will have.
pub fn Writer.address(self) -> Address { Address(@bytes.size / 2) }

pub fn Writer.add_count(edit self, counter: u32) {
  @begin(:count)
  @bytes.put_le32(counter)
}

// The count on the way into a routine has a handler to itself, so that a run that's noting its
// calls can do just that op.
pub fn Writer.add_entry_count(edit self, counter: u32) {
  @add_count(counter)
  @last = none
}

// The counter is for the instruction's jump or return. Where the op's target belongs, this leaves
// the index of the instruction or the routine that it goes to, for the linker to replace.
pub fn Writer.add(edit self, instruction: Instruction, index: Size, counter: u32?) {
  match instruction {
    :set(to, :constant(value)) => @set(slot_of(to), value)
    :set(to, :register(from)) => @put_constant_op(:add_constant, slot_of(to), slot_of(from), 0)
    :compute(to, left, operator, right) => @compute(slot_of(to), slot_of(left), operator, right)
    :load(to, address) => @put_op(:load, slot_of(to), @slot_with(address))
    :store(address, from) => @put_op(:store, slot_of(from), @slot_with(address))
    :branch(left, comparison, right, to) =>
      @branch(slot_of(left), comparison, right, to, counter is not none)
    :jump(to) => @put_jump_op(if counter is none { :jump } else { :counted_jump }, 0, 0, to)
    :call(routine) => {
      @put_jump_op(:call, 0, 0, routine)
      @bytes.put_le32(u32(routine))
      @bytes.put_le32(u32(index))
    }
    :leave => @begin(if counter is none { :leave } else { :counted_leave })
    :halt => @begin(:halt)
  }

  if counter is some(number) { @bytes.put_le32(number) }
}

fn Writer.set(edit self, to: DataSlot, value: Int) {
  if i32.of(value) is some(narrow) {
    @put_constant_op(:add_constant, to, zero_slot, narrow)
  } else {
    @put_op(:set_wide, to, 0)
    @bytes.put_le_i64(value)
  }
}

// Returns a register that holds the operand, and adds an op to put it there if it has to.
fn Writer.slot_with(edit self, operand: Operand) -> Slot {
  match operand {
    :register(register) => slot_of(register)
    :constant(value) => {
      @set(constant_slot, value)
      constant_slot
    }
  }
}

fn Writer.compute(edit self, to: DataSlot, left: Slot, operator: Operator, right: Operand) {
  if right is :constant(value) {
    (opcode, constant) = computing_with(operator, value)
    if i32.of(constant) is some(narrow) {
      @put_constant_op(opcode, to, left, narrow)
      return
    }
  }

  slot = @slot_with(right)
  @put_op(computing(operator), to, left)
  @bytes.put_le16(slot)
}

// No op tests <= or >. They become < or >=, with the next constant or with the sides swapped.
fn Writer.branch(
  edit self,
  left: Slot,
  comparison: Comparison,
  right: Operand,
  to: Size,
  is_counted: Bool,
) {
  is_rewritten = comparison is :at_most | :greater
  if right is :constant(value) and i32.of(i128(value) + Int(is_rewritten)) is some(bound) {
    @put_jump_op(comparing_constant(comparison, is_counted), left, 0, to)
    @bytes.put_le32(u32.wrap(bound))
    return
  }

  slot = @slot_with(right)
  (tested, other) = if is_rewritten { (slot, left) } else { (left, slot) }
  @put_jump_op(comparing(comparison, is_counted), tested, other, to)
}

fn Writer.put_constant_op(edit self, opcode: Opcode, to: DataSlot, left: Slot, constant: i32) {
  @put_op(opcode, to, left)
  @bytes.put_le32(u32.wrap(constant))
}

fn Writer.put_jump_op(edit self, opcode: Opcode, tested: Slot, other: Slot, to: Size) {
  @begin(opcode)
  @bytes.extend([tested, other])
  @bytes.put_le32(u32(to))
}

fn Writer.put_op(edit self, opcode: Opcode, data_slot: DataSlot, left: Slot) {
  @begin(opcode)
  @bytes.extend([data_slot - ops.first_register_slot, left])
}

fn Writer.begin(edit self, opcode: Opcode) {
  if @last is some(last) { @bytes.store_le16(@last_at, handler_before(last, opcode)) }
  @last = opcode
  @last_at = @bytes.size
  @bytes.put_le16(handler_of(opcode))
}

table computing(operator: Operator) -> Opcode {
  :add         => :add
  :subtract    => :subtract
  :multiply    => :multiply
  :divide      => :divide
  :remainder   => :remainder
  :bit_and     => :bit_and
  :bit_or      => :bit_or
  :bit_xor     => :bit_xor
  :shift_left  => :shift_left
  :shift_right => :shift_right
}

// The op and the constant that have this effect. The machine's results wrap, so these do too.
fn computing_with(operator: Operator, value: Int) -> (Opcode, Int) {
  match operator {
    :add => (:add_constant, value)
    :subtract => (:add_constant, 0 -% value)
    :multiply => (:multiply_constant, value)
    :divide => (:divide_constant, value)
    :remainder => (:remainder_constant, value)
    :bit_and => (:and_constant, value)
    :bit_or => (:or_constant, value)
    :bit_xor => (:xor_constant, value)
    :shift_left => (:multiply_constant, 1 <<% (value & 63))
    :shift_right => (:shift_right_constant, value & 63)
  }
}

table comparing(comparison: Comparison, is_counted: Bool) -> Opcode {
  :equal                | false => :if_equal
  :equal                | true  => :counted_if_equal
  :unequal              | false => :if_unequal
  :unequal              | true  => :counted_if_unequal
  :less or :greater     | false => :if_less
  :less or :greater     | true  => :counted_if_less
  :at_least or :at_most | false => :if_at_least
  :at_least or :at_most | true  => :counted_if_at_least
}

table comparing_constant(comparison: Comparison, is_counted: Bool) -> Opcode {
  :equal                | false => :if_equal_constant
  :equal                | true  => :counted_if_equal_constant
  :unequal              | false => :if_unequal_constant
  :unequal              | true  => :counted_if_unequal_constant
  :less or :at_most     | false => :if_less_constant
  :less or :at_most     | true  => :counted_if_less_constant
  :at_least or :greater | false => :if_at_least_constant
  :at_least or :greater | true  => :counted_if_at_least_constant
}
