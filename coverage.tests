// Worked examples, and where the counters go. The tests of each larger subject are in tests/.
import random
import ./tests/division { divide_by, guarded_division }
import ./tests/model { Model }
import ./tests/plain_placement
import ./tests/samples
import ./tests/side_by_side { SideBySide }

test "a halt inside a call leaves the code after the call uncounted" {
  program = Program(guarded_division)
  run = divide_by(program, -1)
  expect run.outcome == :halted and run.stopped_at == [2, 12]

  found = program.report(run.counts)
  expect found.blocks.map(block => (block.first_line, block.last_line, block.count))
    == [(2, 2, 1), (3, 4, 0), (6, 6, 1), (7, 10, 0), (12, 12, 1)]

  expect found.untaken_branches() == [UntakenBranch { line: 6, direction: :fall_through }]
}

test "a fault in the middle of a block leaves the rest of its lines uncounted" {
  program = Program(guarded_division)
  var total = divide_by(program, 0).counts
  total.merge(divide_by(program, 5).counts)
  expect program.report(total).lines.map(each => (each.line, each.count))
    == [(2, 2), (3, 1), (4, 1), (6, 2), (7, 2), (8, 2), (9, 1), (10, 1), (12, 0)]
}

test "before any run, both ways of each branch are untaken" {
  program = Program(guarded_division)
  untaken = program.report(program.empty_counts()).untaken_branches()
  expect untaken.map(each => (each.line, each.direction)) == [(6, :jump), (6, :fall_through)]
}

test "a program can be empty, and only its own routines can be run" {
  program = Program("")
  var machine = Machine {}
  expect program.report(program.empty_counts()) == Report {}
  expect program.run("main", edit machine) fails UnknownRoutine { name: "main" }
}

test "tasks can share a Program, and their counts add up" {
  program = Program(guarded_division)
  divisors = [-1, 0, 1, 2, -2, 0]
  var together = program.empty_counts(), in_turn = program.empty_counts()
  for run in parallel.map(divisors, divisor => divide_by(program, divisor)) {
    together.merge(run.counts)
  }

  for divisor in divisors { in_turn.merge(divide_by(program, divisor).counts) }
  expect together == in_turn and program.report(together).routines[0].count == 6
}

expect Limits {} == Limits { fuel: Int.max_value(), call_depth: 1 << 20 }

expect "{UnknownRoutine { name: "f" }}" == "there's no routine f"

expect CountsError.all.map(error => "{error}") == [
  "these counts come from different code",
  "a count doesn't fit in 63 bits",
  "these counts are damaged",
]

test "neither a call nor a branch to a halt needs a counter" {
  program = Program(guarded_division)
  expect program.edge_count() == 7 and program.counter_count() == 2
}

test "a busy loop pays one increment for each pass, however it branches" {
  program = Program("""
    routine main
    again:
      r2 = r1 & 1
      if r2 == 0 goto even
      call odd
    even:
      if r1 < 0 goto impossible
      r1 = r1 + 1
      if r1 < 1000 goto again
      return
    impossible:
      halt
    routine odd
      return
    """)

  // The other increments are for main's one run and for the 500 calls.
  var machine = Machine {}
  expect program.run("main", edit machine).counts.counters.sum() <= 1000 + 1 + 500
}

test "counters go on the edges that the plain version chooses" (seed: u64) {
  var rng = random.new(seed)
  for _ in 0..20 {
    source = if rng.chance(0.5) {
      samples.random_source(edit rng)
    } else {
      samples.structured_source(edit rng)
    }

    program = Program(source)
    (counted, edge_count) = plain_placement.counted_edges(assembler.assemble(source))
    expect program.plan.counted_edges() == counted
    expect program.edge_count() == edge_count
  }
}

test "a program that's planned in several batches gets the plain counters, and direct counts" {
  set_time_limit(120s)
  var rng = random.new(1)
  var both = SideBySide(samples.structured_source(edit rng, 300))
  (counted, edge_count) = plain_placement.counted_edges(assembler.assemble(both.source))
  expect both.program.plan.counted_edges() == counted and both.program.edge_count() == edge_count

  model = Model { registers: List.filled(16, 0), memory: [], fuel: 50, call_depth: 3 }
  for routine in ["f0", "f127", "f128", "f256", "f299"] { _ = both.run(routine, model) }
  both.expect_direct_counts(both.counted_into)
}
