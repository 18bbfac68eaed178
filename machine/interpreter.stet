// Runs linked code, and says where each routine that was still active stopped.
import hint
import ./code { register_count }
import ./handlers { dispatch }
import ./ops { Address, Executable, Opcode, window_size }

// All routines share the registers and the memory. The caller puts a run's input there, and finds
// its output there.
pub data Machine { registers: [Int; register_count] = [0; register_count], memory: List<Int> = [] }

pub data Limits {
  // Each goto, if and call uses one unit of fuel, so any loop runs out in the end.
  fuel: Int = Int.max_value(),
  // How many calls may be waiting to return. Each takes a few bytes.
  call_depth: Size = 1 << 20,
} where fuel >= 0

pub type Outcome = returned | halted | divided_by_zero | bad_address | out_of_fuel | too_deep

pub type Count = Int where it >= 0

// `unfinished` has the instructions that were reached and never finished: the calls that were
// waiting, outermost first, and then the one that ended the run. It's empty if the run returned.
pub data Ending { outcome: Outcome, unfinished: List<u32>, counters: List<Count> }

// There's one for each value of a byte, so that an op's operand needs no check.
type Registers = [Int; 256]

// How far a run has got. `depth` is the number of calls that are waiting to return.
data Progress { address: Size, fuel: Count, depth: Size = 0 }

const first_stack_size = 32

pub fn run(executable: Executable, routine: Size, edit machine: Machine, limits: Limits) -> Ending {
  require routine < executable.entries.size

  var registers: Registers = [0; 256]
  var stack = List<Address>.filled(min(first_stack_size, limits.call_depth), 0)
  var counters = List<Count>.filled(executable.counter_count, 0)
  var progress = Progress { address: executable.entries[routine], fuel: limits.fuel }
  registers[..register_count].copy_from(machine.registers)
  loop {
    outcome = interpret(
      executable.bytes,
      edit progress,
      edit registers,
      edit machine.memory,
      edit stack,
      edit counters,
    )

    if outcome == :too_deep and stack.size < limits.call_depth {
      stack.grow_to(min(2 * stack.size, limits.call_depth), 0)
      continue
    }

    machine.registers.copy_from(registers[..register_count])
    var unfinished = stack[..progress.depth].map(after => executable.instruction_at(after - 1))
    if outcome != :returned {
      unfinished.push(executable.instruction_at(Address(progress.address)))
    }

    return Ending { outcome, unfinished, counters }
  }
}

// Runs ops until one can't go on. The stack holds the addresses that calls will return to. A call
// that finds it full is left undone, so the run can be resumed with a larger one.
fn interpret(
  bytes: [u8],
  edit saved: Progress,
  edit registers: Registers,
  edit memory: [Int],
  edit stack: [Address],
  edit counters: [Count],
) -> Outcome {
  require bytes.size >= window_size

  hint.no_inline()
  var progress = saved
  last_address = (bytes.size - window_size) >> 1
  {
    loop {
      address = progress.address
      if address > last_address { panic("the linker pads the code") }
      window = bytes[2 * address..2 * address + window_size]
      dispatch(window.load_le16(0), opcode => {
        step(opcode, window, edit progress, edit registers, edit memory, edit stack, edit counters)
      })
    }
  } catch outcome {
    saved = progress
    return outcome
  }
}

// Runs one op. If that ends the run, it fails, and leaves the address at the op.
inline fn step(
  opcode: Opcode,
  op: [u8],
  edit progress: Progress,
  edit registers: Registers,
  edit memory: [Int],
  edit stack: [Address],
  edit counters: [Count],
) fails Outcome {
  require op.size >= 16, progress.address < 1 << 48

  match opcode {
    :store => {
      edit word = memory.get(registers[op[ops.left_at]]) else fail :bad_address
      word = registers[op[ops.data_at]]
    }
    :count => count(opcode, op, edit counters)
    :if_equal | :if_unequal | :if_less | :if_at_least | :if_equal_constant | :if_unequal_constant
        | :if_less_constant | :if_at_least_constant => {
      use_fuel(edit progress)
      if holds(opcode, op, registers) { return jump(op, edit progress) }
    }
    :counted_if_equal | :counted_if_unequal | :counted_if_less | :counted_if_at_least
        | :counted_if_equal_constant | :counted_if_unequal_constant | :counted_if_less_constant
        | :counted_if_at_least_constant => {
      use_fuel(edit progress)
      if holds(opcode, op, registers) {
        count(opcode, op, edit counters)
        return jump(op, edit progress)
      }
    }
    :jump | :counted_jump => {
      use_fuel(edit progress)
      if opcode == :counted_jump { count(opcode, op, edit counters) }
      return jump(op, edit progress)
    }
    :call => {
      if progress.fuel == 0 { fail :out_of_fuel }
      edit return_address = stack.get(progress.depth) else fail :too_deep
      return_address = Address(progress.address + opcode.size / 2)
      progress.fuel -= 1
      progress.depth += 1
      return jump(op, edit progress)
    }
    :leave | :counted_leave => {
      if opcode == :counted_leave { count(opcode, op, edit counters) }
      progress.address = stack.get(progress.depth - 1) else fail :returned
      progress.depth -= 1
      return
    }
    :halt => fail :halted
    else => registers[op[ops.data_at]] = result_of(opcode, op, registers, memory)
  }

  progress.address += opcode.size / 2
}

inline fn result_of(opcode: Opcode, op: [u8], registers: Registers, memory: [Int]) -> Int
    fails Outcome {
  require op.size >= 16

  left = registers[op[ops.left_at]]
  right = registers[op[ops.right_at]]
  constant = Int(i32.wrap(op.load_le32(ops.right_at)))
  match opcode {
    :set_wide => Int.wrap(op.load_le64(ops.right_at))
    :load => memory.get(left) else fail :bad_address
    :add => left +% right
    :subtract => left -% right
    :multiply => left *% right
    :divide => divide(left, right)
    :remainder => remainder(left, right)
    :bit_and => left & right
    :bit_or => left | right
    :bit_xor => left ^ right
    :shift_left => left <<% (right & 63)
    :shift_right => left >> (right & 63)
    :add_constant => left +% constant
    :multiply_constant => left *% constant
    :divide_constant => divide(left, constant)
    :remainder_constant => remainder(left, constant)
    :and_constant => left & constant
    :or_constant => left | constant
    :xor_constant => left ^ constant
    :shift_right_constant => left >> (constant & 63)
    else => panic("this op computes nothing")
  }
}

inline fn holds(opcode: Opcode, op: [u8], registers: Registers) -> Bool {
  require op.size >= 16

  tested = registers[op[ops.tested_at]]
  other = registers[op[ops.other_at]]
  bound = Int(i32.wrap(op.load_le32(ops.bound_at)))
  match opcode {
    :if_equal | :counted_if_equal => tested == other
    :if_unequal | :counted_if_unequal => tested != other
    :if_less | :counted_if_less => tested < other
    :if_at_least | :counted_if_at_least => tested >= other
    :if_equal_constant | :counted_if_equal_constant => tested == bound
    :if_unequal_constant | :counted_if_unequal_constant => tested != bound
    :if_less_constant | :counted_if_less_constant => tested < bound
    :if_at_least_constant | :counted_if_at_least_constant => tested >= bound
    else => panic("this op compares nothing")
  }
}

inline fn divide(left: Int, right: Int) -> Int fails Outcome {
  if right == 0 { fail :divided_by_zero }
  if right == -1 { 0 -% left } else { left / right }
}

inline fn remainder(left: Int, right: Int) -> Int fails Outcome {
  if right == 0 { fail :divided_by_zero }
  if right == -1 { 0 } else { left % right }
}

inline fn use_fuel(edit progress: Progress) fails Outcome {
  progress.fuel = Count.of(progress.fuel - 1) else fail :out_of_fuel
}

inline fn jump(op: [u8], edit progress: Progress) {
  require op.size >= 16

  progress.address = op.load_le32(ops.target_at)
}

inline fn count(opcode: Opcode, op: [u8], edit counters: [Count]) {
  counters[op.load_le32(opcode.size - 4)] += 1
}
