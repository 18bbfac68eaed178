// A short run notes each routine that it's in, so that it can list the counters that it touched,
// and a merge can skip the others. To be noted, each call and return has to pause the interpreter.
part of interpreter

// Noting a call takes about as long as merging this many counters.
pub const counters_per_call = 128

// Past this many calls, noting them would cost more than the merge saves.
pub fn calls_worth_noting(counter_count: Size) -> Size { counter_count / counters_per_call }

// `routines` may have a routine more than once. The run gives up its notes when it has no calls
// left.
data Notes { routines: List<u32> = [], calls_left: Size }

fn Notes.are_kept(self) -> Bool { @calls_left > 0 }

fn Notes.count_call(edit self) {
  if @are_kept() { @calls_left -= 1 }
}

// The counters that the run added to, unless it has given up its notes.
inline fn Notes.touched(take self, executable: Executable, counters: [Count]) -> List<u32>? {
  if not @are_kept() { return none }
  touched = nonzero_counters(executable.routines, take @routines, counters)
  if touched.last() is some(last) and last >= counters.size {
    panic("there's a place for each of the code's counters")
  }

  touched
}

// The routine that the latest waiting call entered, or else the one that the run began in.
inline fn running_routine(executable: Executable, first: Size, waiting: [Address]) -> u32 {
  if waiting.last() is some(after) { executable.callee_before(after) } else { u32(first) }
}

// Runs one routine's ops, up to a call or a return, since the interpreter is given no stack. It's
// given only that routine's counters too, so it can't change any others.
fn interpret_within(
  routine: LinkedRoutine,
  bytes: [u8],
  edit progress: Progress,
  edit registers: Registers,
  edit memory: [Int],
  stack: ProofOnly<List<Address>>,
  edit counters: [Count],
) -> Pause {
  proved require is_on_track(progress, registers, memory, stack, counters),
    hides_nothing(progress, counters)
  proved require progress.state.outcome is none, progress.context.rules.bytes == bytes
  proved require registers[zero_slot] == 0
  claim registers[zero_slot] == 0
  claim every index in 0..counters.size {
    counters[index] == (old counters)[index] or has_counter(routine, index)
  }

  claim is_on_track(progress, registers, memory, stack, counters)
  claim keeps_context(progress, old progress) and progress.state.outcome == result.in_state()

  if routine.entry_counter is some(counter) {
    count_entry(counter, bytes, edit progress, edit counters)
  }

  var no_stack = List<Address>()
  var within = Progress {
    ..progress,
    depth: 0,
    first_counter: routine.first_counter,
    context: proof_only(
      Context { ..progress.context, hidden_counts: counters, hidden_depth: progress.depth }
    ),
  }

  pause = interpret(
    bytes,
    no_stubs,
    edit within,
    edit registers,
    edit memory,
    edit no_stack,
    edit counters[routine.first_counter..routine.end_counter],
  )

  (progress.address, progress.fuel) = (within.address, within.fuel)
  progress.state = within.state
  pause
}

// The counter on the way into a routine lies apart from its others. If its op is next, this runs
// it.
fn count_entry(counter: u32, bytes: [u8], edit progress: Progress, edit counters: [Count]) {
  spec before = old progress

  proved require progress.context.rules.bytes == bytes, progress.first_counter == 0
  proved require progress.state.outcome is none, progress.state.address == progress.address
  proved require has_counts(progress.context, progress.state.hits, 0, counters)
  proved require reaches(progress.context.rules, progress.context.start, progress.state)
  claim keeps_context(progress, before)
    and progress.fuel == before.fuel
    and progress.depth == before.depth
  claim progress.state
    == State { ..before.state, address: progress.address, hits: progress.state.hits }
  claim has_counts(progress.context, progress.state.hits, 0, counters)
  claim reaches(progress.context.rules, progress.context.start, progress.state)
  claim every index in 0..counters.size {
    index == counter or counters[index] == (old counters)[index]
  }

  op = bytes[2 * progress.address..2 * progress.address + window_size]
  if op.load_le16(0) != handler_of(:count) or op.load_le32(Opcode.count.size - 4) != counter {
    return
  }

  proof reaches_the_next(progress.context.rules, progress.context.start, progress.state)
  progress.state = proof_only(meaning.worked(:count, op, progress.state))
  counters[counter] += 1
  progress.address += Opcode.count.size / 2
}
