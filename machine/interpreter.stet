// Runs linked code, and says where each routine that was still active stopped.
part noting, tracking

import ./code { register_count }
import ./handlers { dispatch, handler_of }
import ./meaning { Rules, State, Storage, reaches, reaches_the_next, resumed }
import ./ops {
  Address, Executable, LinkedRoutine, Opcode, constant_slot, first_register_slot, window_size,
  zero_slot,
}
import ./stubs { Stubs }
import ./touched { any_has_counter, has_counter, lists_changes, nonzero_counters }

// All routines share the registers and the memory. The caller puts a run's input there, and finds
// its output there.
pub data Machine { registers: [Int; register_count] = [0; register_count], memory: List<Int> = [] }

pub data Limits {
  // Each goto, if and call uses one unit of fuel, so any loop runs out in the end.
  fuel: Int = Int.max_value(),
  // How many calls may be waiting to return. Each takes a few bytes.
  call_depth: Size = 1 << 20,
} where fuel >= 0

pub type Outcome = returned | halted | divided_by_zero | bad_address | out_of_fuel | too_deep

pub type Count = Int where it >= 0

// `unfinished` has the instructions that were reached and never finished: the calls that were
// waiting, outermost first, and then the one that ended the run. It's empty if the run returned.
// If there's a list of `touched` counters, it's in rising order, and the run changed no others.
// For proofs, `end` is the run's last state by meaning.stet.
pub data Ending {
  outcome: Outcome,
  unfinished: List<u32>,
  touched: List<u32>? = none,
  end: ProofOnly<State>,
}

// There's one for whatever a byte can name, so that an op's operand needs no check.
pub const slot_count = first_register_slot + 256

pub type Registers = [Int; slot_count]

// Why `interpret` has handed the run back. It leaves the address at the op that it stopped on.
type Pause =
  // It has the fuel for a call, but hasn't made it.
  | at_call
  // It has run a return, and its stack has no address to go back to.
  | at_return
  | stopped(EarlyStop)

// The outcomes that an op decides by itself, whatever the stack holds.
type EarlyStop = Outcome where it is not (:returned | :too_deep)

// How far a run has got. `depth` is the number of calls that are waiting to return, and
// `first_counter` is the number of the first counter in the slice that the interpreter is given.
data Progress {
  address: Size,
  fuel: Count,
  depth: Size = 0,
  first_counter: u32 = 0,
  context: ProofOnly<Context>,
  state: ProofOnly<State>,
}

const first_stack_size = 32
const no_stubs = Stubs()

// The stubs of a run, and whether a path leads to each instruction. That decides whether a stubbed
// call can come back.
pub data Stubbing { stubs: read Stubs, is_reachable: [Bool] }

const no_stubbing = Stubbing { stubs: no_stubs, is_reachable: [] }

// Adds to `counters` as the routine runs. A run that makes fewer than `calls_to_note` calls also
// says which of them it touched, which costs it some time at each call.
pub fn run(
  executable: Executable,
  routine: Size,
  edit machine: Machine,
  limits: Limits,
  edit counters: [Count],
  stubbing: Stubbing = no_stubbing,
  calls_to_note: Size = 0,
) -> Ending {
  spec rules = meaning.rules_of(executable, limits, stubbing.stubs.routines, stubbing.is_reachable)

  require routine < executable.routines.size, executable.bytes.size >= window_size
  claim if result.touched is some(touched) { lists_changes(touched, old counters, counters) }

  // It does what the code means, whatever the counters held and however many calls it notes.
  claim meaning.is_the_end(result.end, rules, executable, routine, old machine, limits)
  claim result.end.outcome == result.outcome and result.end.leaves(machine)
  claim result.end.stopped_in(result.unfinished, executable)
  claim every index in 0..counters.size {
    counters[index] == (old counters)[index] + result.end.hits.count_of(index)
  }

  var registers: Registers = [0; slot_count]
  var stack = List<Address>.filled(min(first_stack_size, limits.call_depth), 0)
  var notes = Notes { calls_left: calls_to_note }
  registers[first_register_slot..constant_slot].copy_from(machine.registers)
  entry = executable.routines[routine].entry
  spec start = State {
    address: entry,
    fuel: limits.fuel,
    storage: Storage { registers, memory: machine.memory },
  }

  var progress = Progress {
    address: entry,
    fuel: limits.fuel,
    context: proof_only(Context { rules, start, first_counts: counters, hidden_counts: counters }),
    state: proof_only(start),
  }

  loop {
    invariant is_on_track(progress, registers, machine.memory, stack, counters)
    invariant progress.state.outcome is none and hides_nothing(progress, counters)
    invariant progress.context.rules == rules and progress.context.start == start
    invariant progress.context.first_counts == old counters
    invariant if notes.are_kept() {
      every index in 0..counters.size {
        counters[index] == (old counters)[index]
          or any_has_counter(executable.routines, notes.routines, index)
      }
    }

    pause = if notes.are_kept() {
      current = running_routine(executable, routine, stack[..progress.depth])
      notes.routines.push(current)
      interpret_within(
        executable.routines[current],
        executable.bytes,
        edit progress,
        edit registers,
        edit machine.memory,
        proof_only(stack),
        edit counters,
      )
    } else {
      interpret(
        executable.bytes,
        stubbing.stubs,
        edit progress,
        edit registers,
        edit machine.memory,
        edit stack,
        edit counters,
      )
    }

    proof reaches_the_next(rules, start, progress.state)
    match pause {
      :at_call => {
        finish_call(executable.bytes, limits, stubbing, edit progress, edit stack)
        notes.count_call()
      }
      :at_return => finish_return(edit progress, stack)
      :stopped(reason) => fail reason
    } catch outcome {
      machine.registers.copy_from(registers[first_register_slot..constant_slot])
      return Ending {
        outcome,
        unfinished: unfinished_instructions(executable, outcome, progress, stack),
        touched: notes.touched(executable, counters),
        end: progress.state,
      }
    }
  }
}

// Skips or makes the call that the run has paused at, or fails if the run ends there.
inline fn finish_call(
  bytes: [u8],
  limits: Limits,
  stubbing: Stubbing,
  edit progress: Progress,
  edit stack: List<Address>,
) fails Outcome {
  op = bytes[2 * progress.address..2 * progress.address + Opcode.call.size]
  progress.state = proof_only(resumed(progress.context.rules, progress.state))
  if stubbing.stubs.has(op.load_le32(ops.routine_at)) {
    skip_call(op, stubbing.is_reachable, edit progress)
  } else {
    make_call(op, limits.call_depth, edit progress, edit stack)
  }
}

// No run may reach a line that a summary calls unreachable, so a call before one halts.
inline fn skip_call(op: [u8], is_reachable: [Bool], edit progress: Progress) fails Outcome {
  if not is_reachable[Int(op.load_le32(ops.instruction_at)) + 1] { fail :halted }
  progress.fuel -= 1
  progress.address += Opcode.call.size / 2
}

// The stack grows only as calls need it to.
inline fn make_call(op: [u8], call_depth: Size, edit progress: Progress, edit stack: List<Address>)
    fails Outcome {
  if progress.depth >= call_depth { fail :too_deep }
  if progress.depth == stack.size { stack.grow_to(min(2 * stack.size, call_depth), 0) }
  stack[progress.depth] = Address(progress.address + Opcode.call.size / 2)
  progress.depth += 1
  progress.fuel -= 1
  progress.address = op.load_le32(ops.target_at)
}

// Goes back to the latest call that's waiting. If there is none, the run has returned.
inline fn finish_return(edit progress: Progress, stack: [Address]) fails Outcome {
  if progress.depth == 0 { fail :returned }
  progress.depth -= 1
  progress.address = stack[progress.depth]
  progress.state = proof_only(resumed(progress.context.rules, progress.state))
}

inline fn unfinished_instructions(
  executable: Executable,
  outcome: Outcome,
  progress: Progress,
  stack: [Address],
) -> List<u32> {
  var unfinished = stack[..progress.depth].map(after => executable.call_before(after))
  if outcome != :returned {
    unfinished.push(executable.instruction_with(Address(progress.address)))
  }

  unfinished
}

// Runs ops until one can't go on. The stack holds the addresses that calls will return to. It
// pauses at a call that finds the stack full, and at one that's stubbed.
fn interpret(
  bytes: [u8],
  stubs: Stubs,
  edit saved: Progress,
  edit registers: Registers,
  edit memory: [Int],
  edit stack: [Address],
  edit counters: [Count],
) -> Pause {
  require bytes.size >= window_size
  proved require registers[zero_slot] == 0

  // Whatever the bytes are, no op writes the slot that has to hold 0.
  claim registers[zero_slot] == 0

  spec was_right = is_on_track(old saved, old registers, old memory, old stack, old counters)
    and (old saved).state.outcome is none
    and (old saved).context.rules.bytes == bytes
    and (stack.size == 0 or catches_stubs(stubs, (old saved).context.rules))

  claim keeps_context(saved, old saved)
  claim if was_right {
    is_on_track(saved, registers, memory, stack, counters)
      and saved.state.outcome == result.in_state()
  }

  claim if was_right and stack.size == 0 { saved.state.waiting == (old saved).state.waiting }

  var progress = saved
  last_address = (bytes.size - window_size) >> 1
  {
    loop {
      invariant registers[zero_slot] == 0
      invariant if was_right {
        is_on_track(progress, registers, memory, stack, counters) and progress.state.outcome is none
      }

      invariant if was_right and stack.size == 0 {
        progress.state.waiting == (old saved).state.waiting
      }

      address = progress.address
      if address > last_address { panic("the linker pads the code") }
      window = bytes[2 * address..2 * address + window_size]
      run_handler(
        window,
        stubs,
        edit progress,
        edit registers,
        edit memory,
        edit stack,
        edit counters,
      )
    }
  } catch pause {
    saved = progress
    return pause
  }
}

// Runs the one or two ops at the start of the window.
inline fn run_handler(
  window: [u8],
  stubs: Stubs,
  edit progress: Progress,
  edit registers: Registers,
  edit memory: [Int],
  edit stack: [Address],
  edit counters: [Count],
) fails Pause {
  claim has_run(
    meaning.decode(window.le16(0) else 0),
    window,
    stubs,
    Snapshot {
      progress: old progress,
      registers: old registers,
      memory: old memory,
      stack: old stack,
      counters: old counters,
    },
    Snapshot { progress, registers, memory, stack, counters },
    if fails pause { pause.in_state() } else { none },
  )

  dispatch(window.load_le16(0), (first, last) => {
    prove meaning.decode(window.le16(0) else 0) == (first, last)
    run_ops(
      first,
      last,
      window,
      stubs,
      edit progress,
      edit registers,
      edit memory,
      edit stack,
      edit counters,
    )
  })
}

// This is proved once, for any opcodes, and not for each handler.
inline fn run_ops(
  first: Opcode?,
  last: Opcode,
  window: [u8],
  stubs: Stubs,
  edit progress: Progress,
  edit registers: Registers,
  edit memory: [Int],
  edit stack: [Address],
  edit counters: [Count],
) fails Pause {
  claim has_run(
    (first, last),
    window,
    stubs,
    Snapshot {
      progress: old progress,
      registers: old registers,
      memory: old memory,
      stack: old stack,
      counters: old counters,
    },
    Snapshot { progress, registers, memory, stack, counters },
    if fails pause { pause.in_state() } else { none },
  )

  proof reaches_the_next(progress.context.rules, progress.context.start, progress.state)
  proof reaches_the_next(
    progress.context.rules,
    progress.context.start,
    meaning.stepped(progress.context.rules, progress.state),
  )
  if first is some(opcode) {
    work(opcode, window, edit progress, edit registers, edit memory, edit counters)
  }

  op = window[(first?.size else 0)..]
  if last.action.can_steer() {
    steer(last, op, stubs, edit progress, registers, edit stack, edit counters)
  } else {
    work(last, op, edit progress, edit registers, edit memory, edit counters)
  }
}

// Runs an op that goes on to the next. If it faults, it leaves the address at the op.
inline fn work(
  opcode: Opcode,
  op: [u8],
  edit progress: Progress,
  edit registers: Registers,
  edit memory: [Int],
  edit counters: [Count],
) fails Pause {
  claim registers[zero_slot] == (old registers)[zero_slot]

  spec before = old progress
  spec was_right = has_values(before, old registers, old memory)
    and has_counts(before.context, before.state.hits, before.first_counter, old counters)

  claim keeps_context(progress, before) and progress.depth == before.depth
  claim progress.state == meaning.worked(opcode, op, before.state)
    and progress.state.waiting == before.state.waiting
  claim if succeeds { progress.address == before.address + opcode.size / 2 }
  claim if was_right { has_values(progress, registers, memory) }
  claim if was_right {
    has_counts(progress.context, progress.state.hits, progress.first_counter, counters)
  }

  claim if was_right {
    progress.state.outcome == if fails pause { pause.in_state() } else { none }
  }

  progress.state = proof_only(meaning.worked(opcode, op, progress.state))
  slot = data_slot(op)
  left = register_at(op, ops.left_at, registers)
  right = if opcode.has_constant {
    constant_at(op, ops.right_at)
  } else {
    register_at(op, ops.right_at, registers)
  }

  match opcode.action {
    :count => counters[counter_index(op, opcode.size, progress.first_counter)] += 1
    :store => {
      edit word = memory.get(left) else fail :stopped(:bad_address)
      word = registers[slot]
    }
    else => registers[slot] = match opcode.action {
      :set_wide => Int.wrap(op.load_le64(ops.right_at))
      :load => memory.get(left) else fail :stopped(:bad_address)
      :add => left +% right
      :subtract => left -% right
      :multiply => left *% right
      :divide | :remainder if right == 0 => fail :stopped(:divided_by_zero)
      :divide => if right == -1 { 0 -% left } else { left / right }
      :remainder => if right == -1 { 0 } else { left % right }
      :bit_and => left & right
      :bit_or => left | right
      :bit_xor => left ^ right
      :shift_left => left <<% (right & 63)
      :shift_right => left >> (right & 63)
      else => panic("this op is for steer")
    }
  }

  progress.address += opcode.size / 2
}

// Runs an op that decides where the run goes. If the run ends, it leaves the address at the op.
inline fn steer(
  opcode: Opcode,
  op: [u8],
  stubs: Stubs,
  edit progress: Progress,
  registers: Registers,
  edit stack: [Address],
  edit counters: [Count],
) fails Pause {
  spec before = old progress
  spec rules = before.context.rules
  spec stopped = meaning.steered(opcode, op, before.state)
  spec was_right = has_values(before, registers, before.state.storage.memory)
    and has_stack(before.context, before.state.waiting, before.depth, old stack)
    and has_counts(before.context, before.state.hits, before.first_counter, old counters)
    and op.le32(ops.target_at) == rules.bytes.le32(2 * before.address + ops.target_at)
    and (opcode.action != :call
      or stack.size == 0
      or not rules.is_stubbed(before.address)
      or stubs.routines.has(op.le32(ops.routine_at) else 0))

  claim keeps_context(progress, before) and (opcode.is_counted or counters == old counters)
  claim progress.state == if succeeds { resumed(rules, stopped) } else { stopped }
  claim if was_right { has_values(progress, registers, before.state.storage.memory) }
  claim if was_right {
    has_stack(progress.context, progress.state.waiting, progress.depth, stack)
  }

  claim if was_right {
    has_counts(progress.context, progress.state.hits, progress.first_counter, counters)
  }

  claim if was_right {
    progress.state.outcome == if fails pause { pause.in_state() } else { none }
  }

  progress.state = proof_only(stopped)
  action = opcode.action
  if action == :halt { fail :stopped(:halted) }
  if action == :leave {
    if opcode.is_counted {
      counters[counter_index(op, opcode.size, progress.first_counter)] += 1
    }

    progress.address = stack.get(progress.depth - 1) else fail :at_return
    progress.depth -= 1
    progress.state = proof_only(resumed(rules, stopped))
    return
  }

  if action == :call {
    if progress.fuel == 0 { fail :stopped(:out_of_fuel) }
    if stubs.has(op.load_le32(ops.routine_at)) { fail :at_call }
    edit return_address = stack.get(progress.depth) else fail :at_call
    return_address = Address(progress.address + opcode.size / 2)
    progress.depth += 1
  }

  tested = register_at(op, ops.tested_at, registers)
  other = if opcode.has_constant {
    constant_at(op, ops.bound_at)
  } else {
    register_at(op, ops.other_at, registers)
  }

  is_taken = match action {
    :if_equal => tested == other
    :if_unequal => tested != other
    :if_less => tested < other
    :if_at_least => tested >= other
    else => true
  }

  // Each way tests the fuel, which keeps this from compiling to a much slower conditional move.
  if is_taken {
    if progress.fuel == 0 { fail :stopped(:out_of_fuel) }
    if opcode.is_counted {
      counters[counter_index(op, opcode.size, progress.first_counter)] += 1
    }

    progress.address = op.load_le32(ops.target_at)
  } else {
    if progress.fuel == 0 { fail :stopped(:out_of_fuel) }
    progress.address += opcode.size / 2
  }

  progress.fuel -= 1
  progress.state = proof_only(resumed(rules, stopped))
}

// These aren't marked `inline`, which would take `dispatch` past the most that Stet will inline.
// They're small enough for the optimizer to do it later.
fn constant_at(op: [u8], at: Size) -> Int { i32.wrap(op.load_le32(at)) }

fn register_at(op: [u8], at: Size, registers: Registers) -> Int { registers[op[at]] }

fn data_slot(op: [u8]) -> Int { first_register_slot + Int(op[ops.data_at]) }

fn counter_index(op: [u8], op_size: Size, first_counter: u32) -> Int {
  Int(op.load_le32(op_size - 4)) - first_counter
}
