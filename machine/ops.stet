// Code in the form that the interpreter runs.
import ./code { Comparison, Instruction, Operand, Operator, register_count }

// One register more than the code can name, which always holds 0.
pub const zero_slot = register_count

pub type Slot = u8 where it <= zero_slot

pub type Opcode =
  | set
  | load
  | store
  | add
  | subtract
  | multiply
  | divide
  | remainder
  | bit_and
  | bit_or
  | bit_xor
  | shift_left
  | shift_right
  | if_equal
  | if_unequal
  | if_less
  | if_at_most
  | if_greater
  | if_at_least
  | jump
  | call
  | leave
  | halt
  // These three add 1 to the counter whose index is `constant`. A detour is where a branch goes
  // when its jump is counted. It jumps on to the real target, and uses no fuel.
  | count
  | counted_jump
  | detour

// An op's operand is the register `right` plus `constant`, and one of those is 0. So the
// interpreter never has to ask which kind it has.
pub data Op {
  opcode: Opcode,
  to: Slot = zero_slot,
  left: Slot = zero_slot,
  right: Slot = zero_slot,
  target: u32 = 0,
  constant: Int = 0,
}

// `entries` has the first op of each routine, and `origins` the instruction that each op came from.
pub data Executable { ops: List<Op>, origins: List<u32>, entries: List<u32>, counter_count: Size }

pub fn Executable.add(edit self, op: Op, origin: Size) {
  @ops.push(op)
  @origins.push(u32(origin))
}

// The op's target is left for the linker to fill in.
pub fn lower(instruction: Instruction) -> Op {
  match instruction {
    :set(to, from) => Op { ..with_operand(:set, from), to }
    :compute(to, left, operator, right) => Op {
      ..with_operand(computing(operator), right),
      to,
      left,
    }
    :load(to, address) => Op { ..with_operand(:load, address), to }
    :store(address, left) => Op { ..with_operand(:store, address), left }
    :jump(_) => Op { opcode: :jump }
    :branch(left, comparison, right, _) => Op { ..with_operand(comparing(comparison), right), left }
    :call(_) => Op { opcode: :call }
    :leave => Op { opcode: :leave }
    :halt => Op { opcode: :halt }
  }
}

fn with_operand(opcode: Opcode, operand: Operand) -> Op {
  match operand {
    :register(right) => Op { opcode, right }
    :constant(constant) => Op { opcode, constant }
  }
}

table computing(operator: Operator) -> Opcode {
  :add         => :add
  :subtract    => :subtract
  :multiply    => :multiply
  :divide      => :divide
  :remainder   => :remainder
  :bit_and     => :bit_and
  :bit_or      => :bit_or
  :bit_xor     => :bit_xor
  :shift_left  => :shift_left
  :shift_right => :shift_right
}

table comparing(comparison: Comparison) -> Opcode {
  :equal    => :if_equal
  :unequal  => :if_unequal
  :less     => :if_less
  :at_most  => :if_at_most
  :greater  => :if_greater
  :at_least => :if_at_least
}
