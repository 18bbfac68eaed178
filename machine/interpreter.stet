// Runs linked code, and says where each routine that was still active stopped.
import ./code { register_count }
import ./handlers { dispatch }
import ./ops {
  Address, Executable, LinkedRoutine, Opcode, constant_slot, first_register_slot, window_size,
  zero_slot,
}

// All routines share the registers and the memory. The caller puts a run's input there, and finds
// its output there.
pub data Machine { registers: [Int; register_count] = [0; register_count], memory: List<Int> = [] }

pub data Limits {
  // Each goto, if and call uses one unit of fuel, so any loop runs out in the end.
  fuel: Int = Int.max_value(),
  // How many calls may be waiting to return. Each takes a few bytes.
  call_depth: Size = 1 << 20,
} where fuel >= 0

pub type Outcome = returned | halted | divided_by_zero | bad_address | out_of_fuel | too_deep

pub type Count = Int where it >= 0

// `unfinished` has the instructions that were reached and never finished: the calls that were
// waiting, outermost first, and then the one that ended the run. It's empty if the run returned.
// If there's a list of `touched` counters, it's in rising order, and the run changed no others.
pub data Ending { outcome: Outcome, unfinished: List<u32>, touched: List<u32>? = none }

// There's one for whatever a byte can name, so that an op's operand needs no check.
const slot_count = first_register_slot + 256

type Registers = [Int; slot_count]

// How far a run has got. `depth` is the number of calls that are waiting to return, and
// `first_counter` is the number of the first counter in the slice that the interpreter is given.
data Progress { address: Size, fuel: Count, depth: Size = 0, first_counter: u32 = 0 }

const first_stack_size = 32

// Adds to `counters` as the routine runs. A run that makes fewer than `call_limit` calls also says
// which of them it can have touched, which costs it some time at each call.
pub fn run(
  executable: Executable,
  routine: Size,
  edit machine: Machine,
  limits: Limits,
  edit counters: [Count],
  call_limit: Size = 0,
) -> Ending {
  require routine < executable.routines.size
  claim none_fell(old counters, counters)
  claim if result.touched is some(touched) { lists_changes(touched, old counters, counters) }

  var registers: Registers = [0; slot_count]
  var stack = List<Address>.filled(min(first_stack_size, limits.call_depth), 0)
  var progress = Progress { address: executable.routines[routine].entry, fuel: limits.fuel }
  var visited = List<u32>(), calls_left = call_limit
  registers[first_register_slot..constant_slot].copy_from(machine.registers)
  loop {
    invariant registers[zero_slot] == 0
    invariant none_fell(old counters, counters)
    invariant if calls_left > 0 {
      every index in 0..counters.size {
        counters[index] == (old counters)[index] or executable.any_has_counter(visited, index)
      }
    }

    is_watching = calls_left > 0
    outcome = if is_watching {
      current = if progress.depth == 0 {
        u32(routine)
      } else {
        executable.callee_before(stack[progress.depth - 1])
      }

      visited.push(current)
      interpret_within(
        executable.routines[current],
        executable.bytes,
        edit progress,
        edit registers,
        edit machine.memory,
        edit counters,
      )
    } else {
      interpret(
        executable.bytes,
        edit progress,
        edit registers,
        edit machine.memory,
        edit stack,
        edit counters,
      )
    }

    op = executable.bytes[2 * progress.address..]
    if outcome == :returned and progress.depth > 0 {
      progress.depth -= 1
      progress.address = stack[progress.depth]
    } else if outcome == :too_deep and progress.depth < limits.call_depth {
      if progress.depth == stack.size { stack.grow_to(min(2 * stack.size, limits.call_depth), 0) }
      if is_watching { calls_left -= 1 }
      steer(:call, op, edit progress, registers, edit stack, edit counters[..0]) catch _ {
        panic("the call has fuel and room")
      }
    } else {
      machine.registers.copy_from(registers[first_register_slot..constant_slot])
      var unfinished = stack[..progress.depth].map(after => executable.call_before(after))
      if outcome != :returned {
        unfinished.push(executable.instruction_with(Address(progress.address)))
      }

      if not is_watching { return Ending { outcome, unfinished } }
      touched = executable.counters_of(visited)
      if touched.last() is some(last) and last >= counters.size {
        panic("there's a place for each of the code's counters")
      }

      return Ending { outcome, unfinished, touched }
    }
  }
}

spec fn none_fell(before: [Count], after: [Count]) -> Bool {
  before.size == after.size and every index in 0..after.size { after[index] >= before[index] }
}

// The list is in rising order, and leaves out only counters that haven't changed.
pub spec fn lists_changes(touched: [u32], before: [Count], after: [Count]) -> Bool {
  before.size == after.size
    and (every i in 0..touched.size {
      touched[i] < after.size and every j in 0..i { touched[j] < touched[i] }
    })
    and every index in 0..after.size {
      after[index] == before[index] or touched.any(each => each == index)
    }
}

// Runs one routine's ops, up to a call or a return, since the interpreter is given no stack. It's
// given only that routine's counters too, so it can't change any others.
fn interpret_within(
  routine: LinkedRoutine,
  bytes: [u8],
  edit progress: Progress,
  edit registers: Registers,
  edit memory: [Int],
  edit counters: [Count],
) -> Outcome {
  proved require registers[zero_slot] == 0
  claim registers[zero_slot] == 0
  claim none_fell(old counters, counters)
  claim every index in 0..counters.size {
    counters[index] == (old counters)[index] or routine.has_counter(index)
  }

  // The counter on the way in lies apart from the others, so its op is done here.
  if progress.address == routine.entry and routine.entry_counter is some(counter) {
    counters[counter] += 1
    progress.address += Opcode.count.size / 2
  }

  var no_stack = List<Address>()
  var within = Progress { ..progress, depth: 0, first_counter: routine.first_counter }
  outcome = interpret(
    bytes,
    edit within,
    edit registers,
    edit memory,
    edit no_stack,
    edit counters[routine.first_counter..routine.end_counter],
  )

  (progress.address, progress.fuel) = (within.address, within.fuel)
  outcome
}

// Runs ops until one can't go on. The stack holds the addresses that calls will return to. A call
// that finds it full is left undone, so the run can be resumed with a larger one.
fn interpret(
  bytes: [u8],
  edit saved: Progress,
  edit registers: Registers,
  edit memory: [Int],
  edit stack: [Address],
  edit counters: [Count],
) -> Outcome {
  require bytes.size >= window_size
  proved require registers[zero_slot] == 0
  claim none_fell(old counters, counters)

  // Whatever the bytes are, no op writes the slot that has to hold 0.
  claim registers[zero_slot] == 0

  var progress = saved
  last_address = (bytes.size - window_size) >> 1
  {
    loop {
      invariant registers[zero_slot] == 0
      invariant none_fell(old counters, counters)

      address = progress.address
      if address > last_address { panic("the linker pads the code") }
      window = bytes[2 * address..2 * address + window_size]
      dispatch(window.load_le16(0), (first, last) => {
        if first is some(opcode) {
          work(opcode, window, edit progress, edit registers, edit memory, edit counters)
        }

        op = window[(first?.size else 0)..]
        if last.action.can_steer() {
          steer(last, op, edit progress, registers, edit stack, edit counters)
        } else {
          work(last, op, edit progress, edit registers, edit memory, edit counters)
        }
      })
    }
  } catch outcome {
    saved = progress
    return outcome
  }
}

// Runs an op that goes on to the next. If it faults, it leaves the address at the op.
inline fn work(
  opcode: Opcode,
  op: [u8],
  edit progress: Progress,
  edit registers: Registers,
  edit memory: [Int],
  edit counters: [Count],
) fails Outcome {
  claim none_fell(old counters, counters)
  claim registers[zero_slot] == (old registers)[zero_slot]

  slot = first_register_slot + Int(op[ops.data_at])
  left = registers[op[ops.left_at]]
  right = if opcode.has_constant {
    constant_at(op, ops.right_at)
  } else {
    registers[op[ops.right_at]]
  }

  match opcode.action {
    :count => count(opcode, op, edit counters, progress.first_counter)
    :store => {
      edit word = memory.get(left) else fail :bad_address
      word = registers[slot]
    }
    else => registers[slot] = match opcode.action {
      :set_wide => Int.wrap(op.load_le64(ops.right_at))
      :load => memory.get(left) else fail :bad_address
      :add => left +% right
      :subtract => left -% right
      :multiply => left *% right
      :divide | :remainder if right == 0 => fail :divided_by_zero
      :divide => if right == -1 { 0 -% left } else { left / right }
      :remainder => if right == -1 { 0 } else { left % right }
      :bit_and => left & right
      :bit_or => left | right
      :bit_xor => left ^ right
      :shift_left => left <<% (right & 63)
      :shift_right => left >> (right & 63)
      else => panic("this op is for steer")
    }
  }

  progress.address += opcode.size / 2
}

// Runs an op that decides where the run goes. If the run ends, it leaves the address at the op.
inline fn steer(
  opcode: Opcode,
  op: [u8],
  edit progress: Progress,
  registers: Registers,
  edit stack: [Address],
  edit counters: [Count],
) fails Outcome {
  claim none_fell(old counters, counters)

  if opcode.action == :halt { fail :halted }
  if opcode.action == :leave {
    if opcode.is_counted { count(opcode, op, edit counters, progress.first_counter) }
    progress.address = stack.get(progress.depth - 1) else fail :returned
    progress.depth -= 1
    return
  }

  if progress.fuel == 0 { fail :out_of_fuel }
  if opcode.action == :call {
    edit return_address = stack.get(progress.depth) else fail :too_deep
    return_address = Address(progress.address + opcode.size / 2)
    progress.depth += 1
  }

  progress.fuel -= 1
  tested = registers[op[ops.tested_at]]
  other = if opcode.has_constant {
    constant_at(op, ops.bound_at)
  } else {
    registers[op[ops.other_at]]
  }

  is_taken = match opcode.action {
    :if_equal => tested == other
    :if_unequal => tested != other
    :if_less => tested < other
    :if_at_least => tested >= other
    else => true
  }

  if is_taken {
    if opcode.is_counted { count(opcode, op, edit counters, progress.first_counter) }
    progress.address = op.load_le32(ops.target_at)
  } else {
    progress.address += opcode.size / 2
  }
}

inline fn constant_at(op: [u8], at: Size) -> Int { i32.wrap(op.load_le32(at)) }

inline fn count(opcode: Opcode, op: [u8], edit counters: [Count], first_counter: u32) {
  counters[Int(op.load_le32(opcode.size - 4)) - first_counter] += 1
}
