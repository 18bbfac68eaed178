// What linked code does, a step at a time. Only proofs use this, and the interpreter is proved to
// follow it. It has no counters to read and no stack to outgrow, so a run can't depend on what its
// counters held, or on whether its calls were being noted.
import ./handlers { handler_count, opcodes_of }
import ./interpreter { Limits, Machine, Outcome, Registers, slot_count }
import ./ops { Action, Executable, Opcode, first_register_slot, window_size }

pub data Storage { registers: Registers, memory: List<Int> }

// `waiting` has the addresses that calls will return to, and `hits` has a counter's number for each
// time that it was added to. Every call and return first stops the run, as `:too_deep` or
// `:returned`, and the next step resumes it if it can.
pub spec data State {
  address: Int,
  fuel: Int,
  storage: Storage,
  waiting: List<Int> = [],
  hits: List<Int> = [],
  outcome: Outcome? = none,
}

// `stubs` has the indexes of routines, and `is_reachable` is by instruction.
pub spec data Rules { bytes: List<u8>, call_depth: Int, stubs: List<u32>, is_reachable: List<Bool> }

pub spec fn rules_of(
  executable: Executable,
  limits: Limits,
  stubs: [u32],
  is_reachable: [Bool],
) -> Rules {
  Rules { bytes: executable.bytes, call_depth: limits.call_depth, stubs, is_reachable }
}

// Whether the call at this address is to a stubbed routine.
pub spec fn Rules.is_stubbed(self, address: Int) -> Bool {
  @bytes.le32(2 * address + ops.routine_at) is some(routine) and @stubs.has(routine)
}

// Whether a path leads to the instruction after the call at this address.
spec fn Rules.can_go_past(self, address: Int) -> Bool {
  @bytes.le32(2 * address + ops.instruction_at) is some(call)
    and @is_reachable.get(call + 1) == true
}

spec data Steps { count: Int }

// Whether a run of this routine ends in this state. At most one state does (`has_one_end`).
pub spec fn is_the_end(
  end: State,
  rules: Rules,
  executable: Executable,
  routine: Int,
  machine: Machine,
  limits: Limits,
) -> Bool {
  executable.routines.get(routine) is some(linked)
    and ends_in(rules, start_of(linked.entry, machine, limits), end)
}

pub spec fn start_of(address: Int, machine: Machine, limits: Limits) -> State {
  State {
    address,
    fuel: limits.fuel,
    storage: Storage { registers: slots_of(machine), memory: machine.memory },
  }
}

fn slots_of(machine: Machine) -> Registers {
  var registers: Registers = [0; slot_count]
  registers[first_register_slot..ops.constant_slot].copy_from(machine.registers)
  registers
}

pub spec fn State.leaves(self, machine: Machine) -> Bool {
  machine.registers[..] == @storage.registers[first_register_slot..ops.constant_slot]
    and machine.memory == @storage.memory
}

// The instructions are the calls that were waiting, and then the one that ended the run.
pub spec fn State.stopped_in(self, instructions: [u32], executable: Executable) -> Bool {
  instructions.size == @waiting.size + Int(@outcome != :returned)
    and (every i, address in @waiting {
      executable.bytes.le32(2 * address - Opcode.call.size + ops.instruction_at) == instructions[i]
    })
    and (@outcome == :returned
      or (0 <= @address <= u32.max_value()
        and instructions[@waiting.size] == executable.addresses.count_up_to(@address) - 1))
}

pub spec fn ends_in(rules: Rules, start: State, end: State) -> Bool {
  reaches(rules, start, end) and has_ended(rules, end)
}

spec fn has_ended(rules: Rules, state: State) -> Bool {
  state.outcome is not none and resumed(rules, state).outcome == state.outcome
}

pub spec fn reaches(rules: Rules, start: State, state: State) -> Bool {
  opaque

  any steps: Steps {
    steps.count >= 0 and after(rules, start, steps.count) == state
  }
}

spec fn after(rules: Rules, start: State, steps: Int) -> State {
  if steps <= 0 { start } else { stepped(rules, after(rules, start, steps - 1)) }
}

pub spec fn stepped(rules: Rules, state: State) -> State {
  opaque

  if state.outcome is not none { return resumed(rules, state) }
  if not 0 <= 2 * state.address <= rules.bytes.size - window_size { return state }
  window = rules.bytes[2 * state.address..2 * state.address + window_size]
  (first, last) = decode(window.le16(0) else 0) else return state
  handled(first, last, window, state)
}

const decoded: List<(Opcode?, Opcode)> =
  List.filled_by(handler_count, handler => opcodes_of(u16(handler)))

pub spec fn decode(handler: u16) -> (Opcode?, Opcode)? {
  if handler < handler_count { decoded[handler] } else { none }
}

pub spec fn handled(first: Opcode?, last: Opcode, window: [u8], state: State) -> State {
  opaque

  between = if first is some(opcode) { worked(opcode, window, state) } else { state }
  if between.outcome is not none or window.size != window_size { return between }
  op = window[(first?.size else 0)..]
  if last.action.can_steer() { steered(last, op, between) } else { worked(last, op, between) }
}

pub spec fn worked(opcode: Opcode, op: [u8], state: State) -> State {
  opaque

  slot = first_register_slot + (op.get(ops.data_at) else 0)
  registers = state.storage.registers
  left = registers[op.get(ops.left_at) else 0]
  right = if opcode.has_constant {
    Int(i32.wrap(op.le32(ops.right_at) else 0))
  } else {
    registers[op.get(ops.right_at) else 0]
  }

  if opcode.action is :load | :store and not 0 <= left < state.storage.memory.size {
    return State { ..state, outcome: :bad_address }
  }

  if opcode.action is :divide | :remainder and right == 0 {
    return State { ..state, outcome: :divided_by_zero }
  }

  var next = State { ..state, address: state.address + opcode.size / 2, outcome: none }
  match opcode.action {
    :count => next.hits = state.hits + [counter_in(opcode, op)]
    :store => next.storage.memory[left] = registers[slot]
    :load => next.storage.registers[slot] = state.storage.memory[left]
    :set_wide => next.storage.registers[slot] = Int.wrap(op.le64(ops.right_at) else 0)
    else => next.storage.registers[slot] = calculate(opcode.action, left, right)
  }

  next
}

fn calculate(action: Action, left: Int, right: Int) -> Int {
  match action {
    :add => left +% right
    :subtract => left -% right
    :multiply => left *% right
    :divide if right != 0 => if right == -1 { 0 -% left } else { left / right }
    :remainder if right != 0 => if right == -1 { 0 } else { left % right }
    :bit_and => left & right
    :bit_or => left | right
    :bit_xor => left ^ right
    :shift_left => left <<% (right & 63)
    :shift_right => left >> (right & 63)
    else => 0
  }
}

pub spec fn steered(opcode: Opcode, op: [u8], state: State) -> State {
  opaque

  hits = if opcode.is_counted { state.hits + [counter_in(opcode, op)] } else { state.hits }
  if opcode.action == :halt { return State { ..state, outcome: :halted } }
  if opcode.action == :leave { return State { ..state, hits, outcome: :returned } }
  if state.fuel == 0 { return State { ..state, outcome: :out_of_fuel } }
  if opcode.action == :call { return State { ..state, outcome: :too_deep } }

  tested = state.storage.registers[op.get(ops.tested_at) else 0]
  other = if opcode.has_constant {
    Int(i32.wrap(op.le32(ops.bound_at) else 0))
  } else {
    state.storage.registers[op.get(ops.other_at) else 0]
  }

  is_taken = match opcode.action {
    :if_equal => tested == other
    :if_unequal => tested != other
    :if_less => tested < other
    :if_at_least => tested >= other
    else => true
  }

  next = State { ..state, fuel: state.fuel - 1, outcome: none }
  if is_taken {
    State { ..next, address: op.le32(ops.target_at) else 0, hits }
  } else {
    State { ..next, address: state.address + opcode.size / 2 }
  }
}

spec fn counter_in(opcode: Opcode, op: [u8]) -> Int { op.le32(opcode.size - 4) else 0 }

pub spec fn resumed(rules: Rules, state: State) -> State {
  depth = state.waiting.size
  if state.outcome == :returned and depth > 0 {
    State {
      ..state,
      address: state.waiting[depth - 1],
      waiting: state.waiting[..depth - 1],
      outcome: none,
    }
  } else if state.outcome == :too_deep and rules.is_stubbed(state.address) {
    if rules.can_go_past(state.address) {
      State {
        ..state,
        address: state.address + Opcode.call.size / 2,
        fuel: state.fuel - 1,
        outcome: none,
      }
    } else {
      State { ..state, outcome: :halted }
    }
  } else if state.outcome == :too_deep and depth < rules.call_depth {
    State {
      ..state,
      address: rules.bytes.le32(2 * state.address + ops.target_at) else 0,
      fuel: state.fuel - 1,
      waiting: state.waiting + [state.address + Opcode.call.size / 2],
      outcome: none,
    }
  } else {
    state
  }
}

pub proof fn reaches_the_next(rules: Rules, start: State, state: State) {
  claim if reaches(rules, start, state) {
    reaches(rules, start, stepped(rules, state)) and reaches(rules, start, resumed(rules, state))
  }

  prove every steps: Steps {
    if steps.count >= 0 and after(rules, start, steps.count) == state {
      reaches(rules, start, stepped(rules, state))
    }
  } by {
    reaches_after(rules, start, Steps { count: steps.count + 1 })
  }
}

proof fn reaches_after(rules: Rules, start: State, steps: Steps) {
  require steps.count >= 0
  claim reaches(rules, start, after(rules, start, steps.count))
}

pub proof fn has_one_end(rules: Rules, start: State, one: State, other: State) {
  require ends_in(rules, start, one), ends_in(rules, start, other)

  claim one == other

  // Once a run has ended, more steps change nothing.
  prove every a: Steps {
    every b: Steps {
      if 0 <= a.count <= b.count and has_ended(rules, after(rules, start, a.count)) {
        after(rules, start, b.count) == after(rules, start, a.count)
      }
    }
  }
}

// At no point in a run is it inside a call to a stubbed routine, and no such call is too deep.
pub proof fn no_stub_is_entered(rules: Rules, start: State, state: State) {
  require start.waiting.size == 0, reaches(rules, start, state)
  claim is_in_no_stub(rules, state)
  claim if has_ended(rules, state) and state.outcome == :too_deep {
    not rules.is_stubbed(state.address)
  }

  prove every steps: Steps { is_in_no_stub(rules, after(rules, start, steps.count)) } by {
    stays_out_of_stubs(rules, start, steps.count)
  }
}

spec fn is_in_no_stub(rules: Rules, state: State) -> Bool {
  every address in state.waiting { not rules.is_stubbed(address - Opcode.call.size / 2) }
}

proof fn stays_out_of_stubs(rules: Rules, start: State, steps: Int) {
  require start.waiting.size == 0
  claim is_in_no_stub(rules, after(rules, start, steps))

  if steps > 0 { stays_out_of_stubs(rules, start, steps - 1) }
}
