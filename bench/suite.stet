// Times a large test suite that's run under coverage: a program of 10,000 routines gets 100,000
// short runs and 20 long ones, and then its counts are saved and reported. With the argument
// `merge`, each run makes its own counts and they're merged, in place of `run_into`.
import coverage { Counts, Machine, Program }
import io
import random { Rng }

const workloads: Str = embed "workloads.txt"
const routine_count = 10_000
const short_runs = 100_000
const memory_size = 64

// How many calls a short run makes, at most. Routines keep what's left of it in r15.
const call_budget = 9

// Each of these takes about 20 million instructions, given this number in r1.
const long_runs: List<(Text, Int)> = [
  ("sieve", 1_500_000),
  ("collatz", 30_000),
  ("sort", 3400),
  ("fibonacci", 31),
  ("busy", 140_000),
]

fn register(edit rng: Rng) -> Text { "r{2 + rng.below(7)}" }

fn add_arithmetic(edit source: Text, count: Int, edit rng: Rng) {
  for _ in 0..count {
    operation = match rng.below(12) {
      0..=2 => "+ {1 + rng.below(1000)}"
      3 | 4 => "+ {register(edit rng)}"
      5 => "- {register(edit rng)}"
      6 | 7 => "^ {register(edit rng)}"
      8 => "* {3 + 2 * rng.below(50)}"
      9 => ">> {1 + rng.below(4)}"
      10 => "& {(1 << (8 + rng.below(20))) - 1}"
      else => "% {100 + rng.below(9000)}"
    }

    source.add("  {register(edit rng)} = {register(edit rng)} {operation}\n")
  }
}

fn add_if(edit source: Text, label: Int, edit rng: Rng) {
  comparison = ["==", "!=", "<", ">="][rng.below(4)]
  source.add("  r9 = {register(edit rng)} & 7\n")
  source.add("  if r9 {comparison} {rng.below(8)} goto else{label}\n")
  add_arithmetic(edit source, 1 + rng.below(3), edit rng)
  source.add("  goto end{label}\nelse{label}:\n")
  add_arithmetic(edit source, 1 + rng.below(3), edit rng)
  source.add("end{label}:\n")
}

fn add_loop(edit source: Text, label: Int, edit rng: Rng) {
  start = rng.below(memory_size - 12)
  sum = register(edit rng)
  source.add("  r10 = {start}\nloop{label}:\n  r11 = [r10]\n  {sum} = {sum} + r11\n")
  if rng.chance(0.5) { source.add("  [r10] = {sum}\n") }
  source.add("  r10 = r10 + 1\n  if r10 < {start + 3 + rng.below(9)} goto loop{label}\n")
}

fn add_call(edit source: Text, label: Int, edit rng: Rng) {
  source.add("  if r15 <= 0 goto skip{label}\n  r15 = r15 - 1\n")
  source.add("  call f{rng.below(routine_count)}\nskip{label}:\n")
}

// r14 holds a run's own random number, so a routine halts in few of the runs that reach it.
fn add_halt(edit source: Text, edit rng: Rng) {
  source.add("  if r14 != {rng.below(250)} goto fine\n  halt\nfine:\n")
}

fn make_source(edit rng: Rng) -> Text {
  var source = ""
  for routine in 0..routine_count {
    source.add("routine f{routine}\n")
    var pieces = ['i', 'i', 'l', 'c', 'c', if rng.chance(0.25) { 'h' } else { 'l' }]
    rng.shuffle(edit pieces)
    for label, piece in pieces {
      match piece {
        'i' => add_if(edit source, label, edit rng)
        'l' => add_loop(edit source, label, edit rng)
        'c' => add_call(edit source, label, edit rng)
        else => add_halt(edit source, edit rng)
      }
    }

    add_arithmetic(edit source, rng.below(4), edit rng)
    source.add("  return\n")
  }

  source.add("routine busy\nagain:\n  r2 = r2 + r1\n")
  for label in 0..6 { add_if(edit source, label, edit rng) }
  for label in 6..9 { add_loop(edit source, label, edit rng) }
  source.add("  r1 = r1 - 1\n  if r1 > 0 goto again\n  return\n")
  source.add(workloads)
  source
}

// Returns whether the run halted.
fn run_test(
  program: Program,
  name: Str,
  edit machine: Machine,
  edit total: Counts,
  should_merge: Bool,
) -> Bool {
  if not should_merge {
    return program.run_into(name, edit machine, edit total).outcome == :halted
  }

  run = program.run(name, edit machine)
  total.merge(run.counts)
  run.outcome == :halted
}

fn main() {
  should_merge = Env.args().any(argument => argument == "merge")
  var rng = random.new(1)
  source = make_source(edit rng)
  names = List.filled_by(routine_count, routine => "f{routine}")
  words = List.filled_by(memory_size, _ => rng.below(1000))

  start = Clock.monotonic()
  program = Program(source)
  prepared = Clock.monotonic()

  var total = program.empty_counts(), halts = 0
  for index in 0..short_runs {
    var machine = Machine { memory: words }
    for at in 2..9 { machine.registers[at] = rng.below(1 << 20) }
    machine.registers[14] = rng.below(250)
    machine.registers[15] = call_budget
    name = names[index % routine_count]
    halts += Int(run_test(program, name, edit machine, edit total, should_merge))
  }

  ran_short = Clock.monotonic()
  var long_times = List<Duration>()
  for (name, input) in long_runs {
    before = Clock.monotonic()
    for _ in 0..4 {
      var machine = Machine { memory: List.filled(if name == "sieve" { input } else { 4000 }, 0) }
      machine.registers[1] = input
      _ = run_test(program, name, edit machine, edit total, should_merge)
    }

    long_times.push(Clock.monotonic() - before)
  }

  ran_long = Clock.monotonic()
  saved = total.to_bytes()
  report = program.report(Counts.from_bytes(saved))
  untaken = report.untaken_branches()
  end = Clock.monotonic()

  Console.print(
    "{report.lines.size} instructions, {program.counter_count()} counters, "
      + "{report.lines.sum(line => line.count)} executed, {halts} halts, "
      + "{untaken.size} untaken, checksum {saved.load_le32(saved.size - 4)}"
  )

  io.print_error(
    "{(end - start).ms()} ms: prepare {(prepared - start).ms()}, "
      + "short runs {(ran_short - prepared).ms()}, "
      + "long runs {(ran_long - ran_short).ms()} {long_times.map(time => time.ms())}, "
      + "save and report {(end - ran_long).ms()}\n"
  )
}
