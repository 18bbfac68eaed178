import random { Rng }
import ./tests/helpers { limits_of, machine_of, run_both_ways, with_padding }
import ./tests/model { Model, Tally }
import ./tests/plain_paths
import ./tests/plain_placement
import ./tests/samples
import ./tests/side_by_side { SideBySide }

const guarded_division = """
  routine main
    call divide
    r0 = r0 + 1
    return
  routine divide
    if r2 < 0 goto negative
    r3 = 1
    r0 = r1 / r2
    r3 = 2
    return
  negative:
    halt
  """

fn divide_by(program: Program, divisor: Int) -> Run {
  var machine = Machine {}
  machine.registers[2] = divisor
  program.run("main", edit machine)
}

test "a halt inside a call leaves the code after the call uncounted" {
  program = Program(guarded_division)
  run = divide_by(program, -1)
  expect run.outcome == :halted and run.stopped_at == [2, 12]

  found = program.report(run.counts)
  expect found.blocks.map(block => (block.first_line, block.last_line, block.count))
    == [(2, 2, 1), (3, 4, 0), (6, 6, 1), (7, 10, 0), (12, 12, 1)]

  expect found.untaken_branches() == [UntakenBranch { line: 6, direction: :fall_through }]
}

test "a fault in the middle of a block leaves the rest of its lines uncounted" {
  program = Program(guarded_division)
  var total = divide_by(program, 0).counts
  total.merge(divide_by(program, 5).counts)
  expect program.report(total).lines.map(each => (each.line, each.count))
    == [(2, 2), (3, 1), (4, 1), (6, 2), (7, 2), (8, 2), (9, 1), (10, 1), (12, 0)]
}

test "neither a call nor a branch to a halt needs a counter" {
  program = Program(guarded_division)
  expect program.edge_count() == 7 and program.counter_count() == 2
}

test "before any run, both ways of each branch are untaken" {
  program = Program(guarded_division)
  untaken = program.report(program.empty_counts()).untaken_branches()
  expect untaken.map(each => (each.line, each.direction)) == [(6, :jump), (6, :fall_through)]
}

test "a program can be empty, and only its own routines can be run" {
  program = Program("")
  var machine = Machine {}
  expect program.report(program.empty_counts()) == Report {}
  expect program.run("main", edit machine) fails UnknownRoutine { name: "main" }
}

test "counts from different code are refused, even if it has the same shape" {
  (from, to) =
    each(("r3 = 1", "r3 = 9"), ("r3 = 1", "r3 = r1"), ("<", "<="), ("/", "%"), ("divide", "ratio"))
  program = Program(guarded_division)
  foreign = divide_by(Program(guarded_division.replace(from, to)), 1).counts
  var total = program.empty_counts()
  expect program.report(foreign) fails :different_code
  expect total.merge(foreign) fails :different_code
}

test "new comments and label names don't make code different" {
  measured = divide_by(Program(guarded_division), 1).counts
  edited = Program("# Moved down a line.\n" + guarded_division.replace("negative", "refuse"))
  expect edited.report(measured).untaken_branches() == [UntakenBranch { line: 7, direction: :jump }]
}

test "counts that no runs could have made are refused" {
  program = Program(guarded_division + "\nr1 = 1\nreturn")
  past_the_end = u32(11)
  unreachable = u32(9)
  forged = counts_of_run(program.fingerprint, [0, 0], [each(past_the_end, unreachable)])
  expect program.report(forged) fails :damaged

  // This stops in a block that neither of the counted edges has led into.
  diamond = Program("routine f\nif r1 == 0 goto end\nr1 = 0\nend:\nr2 = [0]\nreturn")
  expect diamond.report(counts_of_run(diamond.fingerprint, [0, 0], [2])) fails :damaged
}

test "a worked-out count that doesn't fit is refused" {
  program = Program(guarded_division)
  most = Int.max_value()
  expect program.report(counts_of_run(program.fingerprint, [most, most], [8])) fails :too_large
}

test "real runs whose total is too large for just one block aren't called damaged" {
  program = Program("routine f\nagain:\nr1 = r1 + 1\nif r1 < 2 goto again\nreturn")
  var machine = Machine {}
  var total = program.run("f", edit machine).counts
  for _ in 0..61 { total.merge(copy total) }
  expect program.report(total).blocks.map(block => block.count) == [1 << 62, 1 << 61]

  total.merge(copy total)
  expect program.report(total) fails :too_large
}

fn forge(program: Program, edit rng: Rng) -> Counts {
  amounts = [0, 1, 2, 5, 1 << 62, Int.max_value()]
  choices = 1 + rng.below(amounts.size)
  counters = List<Count>.filled_by(program.counter_count(), _ => amounts[rng.below(choices)])
  stops = List.filled_by(rng.below(3), _ => u32(rng.below(program.lines.size() + 1)))
  Counts.from_bytes(counts_of_run(program.fingerprint, counters, stops).to_bytes())
}

test "forged counts are refused, or give a report in which the counts agree" (seed: u64) {
  var rng = random.new(seed)
  program = Program(samples.random_source(edit rng))
  for _ in 0..20 {
    forged = forge(program, edit rng)
    found = program.report(forged) catch error {
      expect error == :damaged or (error == :too_large and forged.counters.any(count => count > 5))
      continue
    }

    // Whatever reaches an `if` goes one way or the other, or stops there.
    for instruction, each in found.lines {
      branch = found.branches.first_where(other => other.line == each.line) else continue
      expect each.count - branch.jumped - branch.fell_through
        == (forged.stops.get(u32(instruction)) else 0)
    }
  }
}

test "a summary refuses counts in which an unreachable line ran, even if it's marked" {
  program = Program("routine f\ncall g\nreturn {each("", "# nocover")}\nroutine g\nhalt")
  forged = counts_of_run(program.fingerprint, [1], [])
  expect program.report(forged).lines.map(line => line.count) == [1, 1, 0]
  expect program.summary(forged) fails :damaged
}

fn summary_refusal(program: Program, measured: Counts) -> CountsError? {
  _ = program.summary(measured) catch error { return error }
  none
}

test "a summary refuses just the forged counts that a report does, or that ran dead code" (
  seed: u64,
) {
  var rng = random.new(seed)
  source = samples.random_source(edit rng)
  program = Program(source)
  reachable = plain_paths.reachable_lines(source)
  for _ in 0..20 {
    forged = forge(program, edit rng)
    found = program.report(forged) catch error {
      expect summary_refusal(program, forged) == error
      continue
    }

    if found.lines.any(each => each.count > 0 and not reachable.has(each.line)) {
      expect program.summary(forged) fails :damaged
    } else {
      expect program.summary(forged).lines.map(each => each.count)
        == found.lines.map(each => each.count)
    }
  }
}

test "recovered counts equal direct ones, however runs end and in any order of merging" (
  seed: u64,
) {
  var rng = random.new(seed)
  for _ in 0..5 {
    var both = SideBySide(samples.random_source(edit rng))
    var total = both.program.empty_counts(), runs = List<Counts>()
    for _ in 0..6 {
      measured = both.run(samples.random_routine(edit rng), samples.random_model(edit rng))
      total.merge(measured)
      runs.push(measured)
      both.expect_direct_counts(total)
    }

    expect merge_in_pairs(runs, edit rng) == total
  }
}

// This merges totals into totals, as well as changing the order.
fn merge_in_pairs(take runs: List<Counts>, edit rng: Rng) -> Counts {
  while runs.size > 1 {
    other = runs.swap_remove(rng.below(runs.size))
    runs[rng.below(runs.size)].merge(other)
  }

  runs[0]
}

test "short runs of a large program merge as their saved counts do" (seed: u64) {
  var rng = random.new(seed)
  var both = SideBySide(with_padding(samples.random_source(edit rng)))
  var total = both.program.empty_counts(), plain = both.program.empty_counts()
  for _ in 0..10 {
    measured = both.run(samples.random_routine(edit rng), samples.random_model(edit rng))
    total.merge(measured)
    plain.merge(Counts.from_bytes(measured.to_bytes()))
    expect total == plain
  }
}

test "running into a total is the same as running and merging" (seed: u64) {
  var rng = random.new(seed)
  program = Program(with_padding(samples.random_source(edit rng)))
  var first = Machine {}
  var merged = program.run("f0", edit first, Limits { fuel: 2 }).counts, total = copy merged
  for _ in 0..10 {
    model = samples.random_model(edit rng)
    routine = samples.random_routine(edit rng)
    var machine = machine_of(model), sum = program.empty_counts()
    run = run_both_ways(:plain(program), routine, edit machine, edit total, limits_of(model))
    merged.merge(run.counts)
    sum.merge(total)
    expect total == merged and sum == merged
  }
}

test "runs with any stubs give direct counts, whether or not their calls are noted" (seed: u64) {
  set_time_limit(120s)
  var rng = random.new(seed), runs = List<Counts>()
  source = samples.random_source(edit rng)
  var both = SideBySide(if rng.chance(0.5) { with_padding(source) } else { source })
  for _ in 0..10 {
    routine = samples.random_routine(edit rng)
    stubs = samples.random_stubs(edit rng)
    counts = both.run(routine, samples.random_model(edit rng), stubs)
    runs.push(counts)

    // Only being run by name can enter a stubbed routine.
    for each in both.program.report(counts).routines {
      if stubs.has(each.name) { expect each.count == Int(each.name == routine) }
    }
  }

  expect merge_in_pairs(runs, edit rng) == both.counted_into
  both.expect_direct_counts(both.counted_into)
}

test "routines that share a slot of the table with a stub are still called" {
  set_time_limit(120s)
  var rng = random.new(1)
  var both = SideBySide(samples.wide_source(edit rng, 200))
  for index in 0..200 {
    stubs = samples.random_stubs(edit rng, 200)
    _ = both.run("f{index}", samples.random_model(edit rng), stubs)
  }

  both.expect_direct_counts(both.counted_into)
}

test "a run into a total that's full or from different code leaves it as it was" {
  program = Program(guarded_division)
  most = Int.max_value()
  var machine = Machine {}, total = program.empty_counts()
  machine.registers[2] = 1
  _ = program.run_into("main", edit machine, edit total)
  total.merge(counts_of_run(program.fingerprint, [0, most - 2], []))
  expect program.run_into("main", edit machine, edit total).outcome == :returned
  expect total.counters == [2, most]

  full = copy total
  expect program.run_into("main", edit machine, edit total) fails :too_large
  expect program.run_into("other", edit machine, edit total) fails UnknownRoutine { .. }
  changed = Program(guarded_division.replace("r3 = 1", "r3 = 9"))
  expect changed.run_into("main", edit machine, edit total) fails :different_code
  expect total == full
}

test "a run into a total refuses an unknown routine first, and then different code" {
  program = Program("routine main\ncall f\nr1 = 7\nreturn\nroutine f\nreturn")
  stubbed = program.with_stubs(["f"])
  var machine = Machine {}, total = Program("routine other\nreturn").empty_counts()
  expect program.run_into("nope", edit machine, edit total) fails UnknownRoutine { name: "nope" }
  expect stubbed.run_into("nope", edit machine, edit total) fails UnknownRoutine { name: "nope" }
  expect program.run_into("main", edit machine, edit total) fails :different_code
  expect stubbed.run_into("main", edit machine, edit total) fails :different_code
}

test "a run into a total that's nearly full keeps its stubs" {
  program = Program(guarded_division)
  var machine = Machine {}, total = counts_of_run(program.fingerprint, [1 << 62, 1 << 62], [])
  expect program.with_stubs(["divide"]).run_into("main", edit machine, edit total).outcome
    == :returned
  expect total.counters == [(1 << 62) + 1, 1 << 62]
}

test "counts with the right fingerprint and another number of counters are refused" {
  program = Program(guarded_division)
  forged = counts_of_run(program.fingerprint, List.filled(each(0, 1, 3), 0), [])
  var machine = Machine {}, total = copy forged
  expect program.run_into("main", edit machine, edit total) fails :different_code
  expect total == forged and machine == Machine {}
  expect program.report(forged) fails :different_code
}

test "a run into a total whose stops are full is refused, though its counters have room" {
  program = Program("routine main\nhalt")
  var machine = Machine {}, total = program.empty_counts()
  for _ in 0..63 {
    total.merge(copy total)
    _ = program.run_into("main", edit machine, edit total)
  }

  expect total.stops.values() == [Int.max_value()]
  if each(false, true) { total = Counts.from_bytes(total.to_bytes()) }
  full = copy total
  expect program.run_into("main", edit machine, edit total) fails :too_large
  expect total == full
}

test "saved counts can be merged by a later Program of the same code, and of no other" {
  saved = divide_by(Program(guarded_division), -1).counts.to_bytes()
  later = Program(guarded_division)
  var total = divide_by(later, 1).counts
  total.merge(Counts.from_bytes(saved))
  expect later.report(total).untaken_branches().is_empty()

  changed = Program(guarded_division.replace("r3 = 1", "r3 = 9"))
  expect changed.report(Counts.from_bytes(saved)) fails :different_code
}

test "a busy loop pays one increment for each pass, however it branches" {
  program = Program("""
    routine main
    again:
      r2 = r1 & 1
      if r2 == 0 goto even
      call odd
    even:
      if r1 < 0 goto impossible
      r1 = r1 + 1
      if r1 < 1000 goto again
      return
    impossible:
      halt
    routine odd
      return
    """)

  // The other increments are for main's one run and for the 500 calls.
  var machine = Machine {}
  expect program.run("main", edit machine).counts.counters.sum() <= 1000 + 1 + 500
}

test "tasks can share a Program, and their counts add up" {
  program = Program(guarded_division)
  divisors = [-1, 0, 1, 2, -2, 0]
  var together = program.empty_counts(), in_turn = program.empty_counts()
  for run in parallel.map(divisors, divisor => divide_by(program, divisor)) {
    together.merge(run.counts)
  }

  for divisor in divisors { in_turn.merge(divide_by(program, divisor).counts) }
  expect together == in_turn and program.report(together).routines[0].count == 6
}

test "the random runs end in every way, and in the middle of calls" {
  var rng = random.new(1), seen = Set<Text>()
  for _ in 0..500 {
    var model = samples.random_model(edit rng), tally = Tally {}
    outcome = model.run(samples.random_source(edit rng), "f0", edit tally)
    if outcome == "returned" or model.waiting_lines.size > 1 { seen.add(outcome) }
  }

  expect seen == Set.of(Outcome.all.map(outcome => "{outcome.name}"))
}

expect Limits {} == Limits { fuel: Int.max_value(), call_depth: 1 << 20 }

expect "{UnknownRoutine { name: "f" }}" == "there's no routine f"

expect CountsError.all.map(error => "{error}") == [
  "these counts come from different code",
  "a count doesn't fit in 63 bits",
  "these counts are damaged",
]

test "counters go on the edges that the plain version chooses" (seed: u64) {
  var rng = random.new(seed)
  for _ in 0..20 {
    source = if rng.chance(0.5) {
      samples.random_source(edit rng)
    } else {
      samples.structured_source(edit rng)
    }

    program = Program(source)
    (counted, edge_count) = plain_placement.counted_edges(assembler.assemble(source))
    expect program.plan.counted_edges() == counted
    expect program.edge_count() == edge_count
  }
}

test "a program that's planned in several batches gets the plain counters, and direct counts" {
  set_time_limit(120s)
  var rng = random.new(1)
  var both = SideBySide(samples.structured_source(edit rng, 300))
  (counted, edge_count) = plain_placement.counted_edges(assembler.assemble(both.source))
  expect both.program.plan.counted_edges() == counted and both.program.edge_count() == edge_count

  model = Model { registers: List.filled(16, 0), memory: [], fuel: 50, call_depth: 3 }
  for routine in ["f0", "f127", "f128", "f256", "f299"] { _ = both.run(routine, model) }
  both.expect_direct_counts(both.counted_into)
}

test "short runs of scattered routines give direct counts, however they're added up" (seed: u64) {
  set_time_limit(120s)
  var rng = random.new(seed), runs = List<Counts>(), scattered_runs = 0
  var both = SideBySide(with_padding(samples.wide_source(edit rng, 200)))

  // A scattered run calls other routines, and is still short enough to list its counters.
  while scattered_runs < 10 {
    entered = both.tally.entered.values().sum()
    runs.push(both.run("f{rng.below(200)}", samples.random_model(edit rng)))
    calls = both.tally.entered.values().sum() - entered - 1
    scattered_runs += Int(0 < calls < calls_worth_noting(both.program.counter_count()))
  }

  rng.shuffle(edit runs)
  var merged = both.program.empty_counts()
  for run in runs { merged.merge(run) }
  both.expect_direct_counts(merged)
  expect both.counted_into == merged and merge_in_pairs(runs, edit rng) == merged
}

test "code that comes after 2^16 routines and counters is counted as it is alone" {
  set_time_limit(120s)
  var rng = random.new(1), padding = ""
  for index in 0..1 << 16 { padding.add("routine padding{index}\nreturn\n") }
  padding_lines = padding.count("\n")
  source = samples.wide_source(edit rng, 20)
  alone = Program(source)
  padded = Program(padding + source)

  var expected = alone.empty_counts(), total = padded.empty_counts()
  for _ in 0..200 {
    routine = "f{rng.below(20)}"
    model = samples.random_model(edit rng)
    limits = limits_of(model)
    var machine = machine_of(model)
    var same_machine = copy machine
    end = alone.run_into(routine, edit machine, edit expected, limits)
    run = padded.run(routine, edit same_machine, limits)
    total.merge(run.counts)
    expect run.outcome == end.outcome and same_machine == machine
    expect run.stopped_at == end.stopped_at.map(line => padding_lines + line)
  }

  expect padded.report(total).lines.filter(each => each.count > 0)
    == alone.report(expected).lines
      .filter(each => each.count > 0)
      .map(each => LineCount { ..each, line: padding_lines + each.line })
}

test "a negative count in any routine is reported before a count that's too large in another" {
  branching = "if r1 == 0 goto end\nr1 = 0\nend:\nr2 = [0]\nreturn"
  program = Program("routine f\n{branching}\nroutine g\n{branching}")
  most = Int.max_value()
  expect program.report(counts_of_run(program.fingerprint, [most, most, 0, 0], [])) fails :too_large
  expect program.report(counts_of_run(program.fingerprint, [most, most, 0, 0], [6])) fails :damaged
}
