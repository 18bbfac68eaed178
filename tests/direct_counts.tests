// Random runs of random programs, whose counts have to be those of counting directly.
import coverage { Counts, Limits, LineCount, Machine, Outcome, Program }
import random { Rng }
import ../machine/interpreter { calls_worth_noting }
import ./helpers { limits_of, machine_of, run_both_ways, with_padding }
import ./model { Tally }
import ./samples
import ./side_by_side { SideBySide }

test "the random runs end in every way, and in the middle of calls" {
  var rng = random.new(1), seen = Set<Text>()
  for _ in 0..500 {
    var model = samples.random_model(edit rng), tally = Tally {}
    outcome = model.run(samples.random_source(edit rng), "f0", edit tally)
    if outcome == "returned" or model.waiting_lines.size > 1 { seen.add(outcome) }
  }

  expect seen == Set.of(Outcome.all.map(outcome => "{outcome.name}"))
}

// This merges totals into totals, as well as changing the order.
fn merge_in_pairs(take runs: List<Counts>, edit rng: Rng) -> Counts {
  while runs.size > 1 {
    other = runs.swap_remove(rng.below(runs.size))
    runs[rng.below(runs.size)].merge(other)
  }

  runs[0]
}

test "recovered counts equal direct ones, however runs end and in any order of merging" (
  seed: u64,
) {
  var rng = random.new(seed)
  for _ in 0..5 {
    var both = SideBySide(samples.random_source(edit rng))
    var total = both.program.empty_counts(), runs = List<Counts>()
    for _ in 0..6 {
      measured = both.run(samples.random_routine(edit rng), samples.random_model(edit rng))
      total.merge(measured)
      runs.push(measured)
      both.expect_direct_counts(total)
    }

    expect merge_in_pairs(runs, edit rng) == total
  }
}

test "running into a total is the same as running and merging" (seed: u64) {
  var rng = random.new(seed)
  program = Program(with_padding(samples.random_source(edit rng)))
  var first = Machine {}
  var merged = program.run("f0", edit first, Limits { fuel: 2 }).counts, total = copy merged
  for _ in 0..10 {
    model = samples.random_model(edit rng)
    routine = samples.random_routine(edit rng)
    var machine = machine_of(model), sum = program.empty_counts()
    run = run_both_ways(:plain(program), routine, edit machine, edit total, limits_of(model))
    merged.merge(run.counts)
    sum.merge(total)
    expect total == merged and sum == merged
  }
}

test "short runs of a large program merge as their saved counts do" (seed: u64) {
  var rng = random.new(seed)
  var both = SideBySide(with_padding(samples.random_source(edit rng)))
  var total = both.program.empty_counts(), plain = both.program.empty_counts()
  for _ in 0..10 {
    measured = both.run(samples.random_routine(edit rng), samples.random_model(edit rng))
    total.merge(measured)
    plain.merge(Counts.from_bytes(measured.to_bytes()))
    expect total == plain
  }
}

test "short runs of scattered routines give direct counts, however they're added up" (seed: u64) {
  set_time_limit(120s)
  var rng = random.new(seed), runs = List<Counts>(), scattered_runs = 0
  var both = SideBySide(with_padding(samples.wide_source(edit rng, 200)))

  // A scattered run calls other routines, and is still short enough to list its counters.
  while scattered_runs < 10 {
    entered = both.tally.entered.values().sum()
    runs.push(both.run("f{rng.below(200)}", samples.random_model(edit rng)))
    calls = both.tally.entered.values().sum() - entered - 1
    scattered_runs += Int(0 < calls < calls_worth_noting(both.program.counter_count()))
  }

  rng.shuffle(edit runs)
  var merged = both.program.empty_counts()
  for run in runs { merged.merge(run) }
  both.expect_direct_counts(merged)
  expect both.counted_into == merged and merge_in_pairs(runs, edit rng) == merged
}

test "runs with any stubs give direct counts, whether or not their calls are noted" (seed: u64) {
  set_time_limit(120s)
  var rng = random.new(seed), runs = List<Counts>()
  source = samples.random_source(edit rng)
  var both = SideBySide(if rng.chance(0.5) { with_padding(source) } else { source })
  for _ in 0..10 {
    routine = samples.random_routine(edit rng)
    stubs = samples.random_stubs(edit rng)
    counts = both.run(routine, samples.random_model(edit rng), stubs)
    runs.push(counts)

    // Only being run by name can enter a stubbed routine.
    for each in both.program.report(counts).routines {
      if stubs.has(each.name) { expect each.count == Int(each.name == routine) }
    }
  }

  expect merge_in_pairs(runs, edit rng) == both.counted_into
  both.expect_direct_counts(both.counted_into)
}

test "routines that share a slot of the table with a stub are still called" {
  set_time_limit(120s)
  var rng = random.new(1)
  var both = SideBySide(samples.wide_source(edit rng, 200))
  for index in 0..200 {
    stubs = samples.random_stubs(edit rng, 200)
    _ = both.run("f{index}", samples.random_model(edit rng), stubs)
  }

  both.expect_direct_counts(both.counted_into)
}

test "code that comes after 2^16 routines and counters is counted as it is alone" {
  set_time_limit(120s)
  var rng = random.new(1), padding = ""
  for index in 0..1 << 16 { padding.add("routine padding{index}\nreturn\n") }
  padding_lines = padding.count("\n")
  source = samples.wide_source(edit rng, 20)
  alone = Program(source)
  padded = Program(padding + source)

  var expected = alone.empty_counts(), total = padded.empty_counts()
  for _ in 0..200 {
    routine = "f{rng.below(20)}"
    model = samples.random_model(edit rng)
    limits = limits_of(model)
    var machine = machine_of(model)
    var same_machine = copy machine
    end = alone.run_into(routine, edit machine, edit expected, limits)
    run = padded.run(routine, edit same_machine, limits)
    total.merge(run.counts)
    expect run.outcome == end.outcome and same_machine == machine
    expect run.stopped_at == end.stopped_at.map(line => padding_lines + line)
  }

  expect padded.report(total).lines.filter(each => each.count > 0)
    == alone.report(expected).lines
      .filter(each => each.count > 0)
      .map(each => LineCount { ..each, line: padding_lines + each.line })
}
