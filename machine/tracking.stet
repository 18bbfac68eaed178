// How the interpreter's variables stand for a state of meaning.stet. None of this is compiled.
part of interpreter

// `first_counts` is what the counters held when the run began. While the interpreter is lent only
// some of the counters and of the stack, `hidden_counts` and `hidden_depth` stand for the rest.
spec data Context {
  rules: Rules,
  start: State,
  first_counts: List<Count>,
  hidden_counts: List<Count>,
  hidden_depth: Int = 0,
}

// The outcome that the state has during a pause. `resumed` takes the run on from there, if it can.
spec fn Pause.in_state(self) -> Outcome {
  match self {
    :at_call => :too_deep
    :at_return => :returned
    :stopped(reason) => reason
  }
}

spec fn is_on_track(
  progress: Progress,
  registers: Registers,
  memory: [Int],
  stack: [Address],
  counters: [Count],
) -> Bool {
  opaque

  reaches(progress.context.rules, progress.context.start, progress.state)
    and has_values(progress, registers, memory)
    and has_stack(progress.context, progress.state.waiting, progress.depth, stack)
    and has_counts(progress.context, progress.state.hits, progress.first_counter, counters)
}

spec fn has_values(progress: Progress, registers: Registers, memory: [Int]) -> Bool {
  progress.state.address == progress.address
    and progress.state.fuel == progress.fuel
    and progress.state.storage.registers == registers
    and progress.state.storage.memory == memory
}

spec fn has_stack(context: Context, waiting: [Int], depth: Int, stack: [Address]) -> Bool {
  0 <= depth <= stack.size
    and 0 <= context.hidden_depth <= context.rules.call_depth - stack.size
    and waiting.size == context.hidden_depth + depth
    and every i in 0..depth { waiting[context.hidden_depth + i] == stack[i] }
}

spec fn has_counts(context: Context, hits: [Int], first: Int, counters: [Count]) -> Bool {
  context.hidden_counts.size == context.first_counts.size
    and every i in 0..context.first_counts.size {
      context.first_counts[i] + hits.count_of(i)
        == (counters.get(i - first) else context.hidden_counts[i])
    }
}

// No call that the rules stub gets past these stubs.
spec fn catches_stubs(stubs: Stubs, rules: Rules) -> Bool {
  every routine in rules.stubs { stubs.routines.has(routine) }
}

spec fn hides_nothing(progress: Progress, counters: [Count]) -> Bool {
  progress.first_counter == 0
    and progress.context.hidden_depth == 0
    and progress.context.first_counts.size == counters.size
}

spec fn keeps_context(progress: Progress, before: Progress) -> Bool {
  identical(progress.context, before.context) and progress.first_counter == before.first_counter
}

spec data Snapshot {
  progress: Progress,
  registers: Registers,
  memory: List<Int>,
  stack: List<Address>,
  counters: List<Count>,
}

// All that a handler does. It's opaque so that the proof has little to do for each of the handlers.
spec fn has_run(
  opcodes: (Opcode?, Opcode)?,
  window: [u8],
  stubs: Stubs,
  before: Snapshot,
  after: Snapshot,
  outcome: Outcome?,
) -> Bool {
  opaque

  bytes = before.progress.context.rules.bytes
  at = 2 * before.progress.address
  was_right = is_on_track(
    before.progress, before.registers, before.memory, before.stack, before.counters,
  )
    and before.progress.state.outcome is none
    and (before.stack.size == 0 or catches_stubs(stubs, before.progress.context.rules))
    and at + window_size <= bytes.size
    and window == bytes[at..at + window_size]
    and opcodes == meaning.decode(window.le16(0) else 0)
  is_right = is_on_track(after.progress, after.registers, after.memory, after.stack, after.counters)
    and after.progress.state.outcome == outcome
    and (before.stack.size > 0 or after.progress.state.waiting == before.progress.state.waiting)
  after.registers[zero_slot] == before.registers[zero_slot]
    and keeps_context(after.progress, before.progress)
    and (is_right or not was_right)
}
