// Which counts are refused by a merge, a run into a total, a report and a summary.
import coverage { Count, Counts, CountsError, Machine, Program, UnknownRoutine, UntakenBranch }
import random { Rng }
import ../flow/counts { counts_of_run }
import ./division { divide_by, guarded_division }
import ./plain_paths
import ./samples

// Counts with this program's fingerprint. `stops` has the indexes of instructions.
fn made_up(program: Program, take counters: List<Count>, stops: [u32]) -> Counts {
  counts_of_run(program.empty_counts().fingerprint, counters, stops)
}

// Counts from different code.

test "counts from different code are refused, even if it has the same shape" {
  (from, to) =
    each(("r3 = 1", "r3 = 9"), ("r3 = 1", "r3 = r1"), ("<", "<="), ("/", "%"), ("divide", "ratio"))
  program = Program(guarded_division)
  foreign = divide_by(Program(guarded_division.replace(from, to)), 1).counts
  var total = program.empty_counts()
  expect program.report(foreign) fails :different_code
  expect total.merge(foreign) fails :different_code
}

test "new comments and label names don't make code different" {
  measured = divide_by(Program(guarded_division), 1).counts
  edited = Program("# Moved down a line.\n" + guarded_division.replace("negative", "refuse"))
  expect edited.report(measured).untaken_branches() == [UntakenBranch { line: 7, direction: :jump }]
}

test "saved counts can be merged by a later Program of the same code, and of no other" {
  saved = divide_by(Program(guarded_division), -1).counts.to_bytes()
  later = Program(guarded_division)
  var total = divide_by(later, 1).counts
  total.merge(Counts.from_bytes(saved))
  expect later.report(total).untaken_branches().is_empty()

  changed = Program(guarded_division.replace("r3 = 1", "r3 = 9"))
  expect changed.report(Counts.from_bytes(saved)) fails :different_code
}

test "a run into a total refuses an unknown routine first, and then different code" {
  program = Program("routine main\ncall f\nr1 = 7\nreturn\nroutine f\nreturn")
  stubbed = program.with_stubs(["f"])
  var machine = Machine {}, total = Program("routine other\nreturn").empty_counts()
  expect program.run_into("nope", edit machine, edit total) fails UnknownRoutine { name: "nope" }
  expect stubbed.run_into("nope", edit machine, edit total) fails UnknownRoutine { name: "nope" }
  expect program.run_into("main", edit machine, edit total) fails :different_code
  expect stubbed.run_into("main", edit machine, edit total) fails :different_code
}

test "counts with the right fingerprint and another number of counters are refused" {
  program = Program(guarded_division)
  forged = made_up(program, List.filled(each(0, 1, 3), 0), [])
  var machine = Machine {}, total = copy forged
  expect program.run_into("main", edit machine, edit total) fails :different_code
  expect total == forged and machine == Machine {}
  expect program.report(forged) fails :different_code
}

// Counts that are too large.

test "a worked-out count that doesn't fit is refused" {
  program = Program(guarded_division)
  most = Int.max_value()
  expect program.report(made_up(program, [most, most], [8])) fails :too_large
}

test "real runs whose total is too large for just one block aren't called damaged" {
  program = Program("routine f\nagain:\nr1 = r1 + 1\nif r1 < 2 goto again\nreturn")
  var machine = Machine {}
  var total = program.run("f", edit machine).counts
  for _ in 0..61 { total.merge(copy total) }
  expect program.report(total).blocks.map(block => block.count) == [1 << 62, 1 << 61]

  total.merge(copy total)
  expect program.report(total) fails :too_large
}

test "a run into a total that's full or from different code leaves it as it was" {
  program = Program(guarded_division)
  most = Int.max_value()
  var machine = Machine {}, total = program.empty_counts()
  machine.registers[2] = 1
  _ = program.run_into("main", edit machine, edit total)
  total.merge(made_up(program, [0, most - 2], []))
  expect program.run_into("main", edit machine, edit total).outcome == :returned
  expect total.counters == [2, most]

  full = copy total
  expect program.run_into("main", edit machine, edit total) fails :too_large
  expect program.run_into("other", edit machine, edit total) fails UnknownRoutine { .. }
  changed = Program(guarded_division.replace("r3 = 1", "r3 = 9"))
  expect changed.run_into("main", edit machine, edit total) fails :different_code
  expect total == full
}

test "a run into a total whose stops are full is refused, though its counters have room" {
  program = Program("routine main\nhalt")
  var machine = Machine {}, total = program.empty_counts()
  for _ in 0..63 {
    total.merge(copy total)
    _ = program.run_into("main", edit machine, edit total)
  }

  expect total.stops.values() == [Int.max_value()]
  if each(false, true) { total = Counts.from_bytes(total.to_bytes()) }
  full = copy total
  expect program.run_into("main", edit machine, edit total) fails :too_large
  expect total == full
}

test "a run into a total that's nearly full keeps its stubs" {
  program = Program(guarded_division)
  var machine = Machine {}, total = made_up(program, [1 << 62, 1 << 62], [])
  expect program.with_stubs(["divide"]).run_into("main", edit machine, edit total).outcome
    == :returned
  expect total.counters == [(1 << 62) + 1, 1 << 62]
}

// Counts that no runs made.

test "counts that no runs could have made are refused" {
  program = Program(guarded_division + "\nr1 = 1\nreturn")
  past_the_end = u32(11)
  unreachable = u32(9)
  forged = made_up(program, [0, 0], [each(past_the_end, unreachable)])
  expect program.report(forged) fails :damaged

  // This stops in a block that neither of the counted edges has led into.
  diamond = Program("routine f\nif r1 == 0 goto end\nr1 = 0\nend:\nr2 = [0]\nreturn")
  expect diamond.report(made_up(diamond, [0, 0], [2])) fails :damaged
}

test "a negative count in any routine is reported before a count that's too large in another" {
  branching = "if r1 == 0 goto end\nr1 = 0\nend:\nr2 = [0]\nreturn"
  program = Program("routine f\n{branching}\nroutine g\n{branching}")
  most = Int.max_value()
  expect program.report(made_up(program, [most, most, 0, 0], [])) fails :too_large
  expect program.report(made_up(program, [most, most, 0, 0], [6])) fails :damaged
}

test "a summary refuses counts in which an unreachable line ran, even if it's marked" {
  program = Program("routine f\ncall g\nreturn {each("", "# nocover")}\nroutine g\nhalt")
  forged = made_up(program, [1], [])
  expect program.report(forged).lines.map(line => line.count) == [1, 1, 0]
  expect program.summary(forged) fails :damaged
}

fn forge(program: Program, edit rng: Rng) -> Counts {
  amounts = [0, 1, 2, 5, 1 << 62, Int.max_value()]
  choices = 1 + rng.below(amounts.size)
  counters = List<Count>.filled_by(program.counter_count(), _ => amounts[rng.below(choices)])
  instruction_count = program.report(program.empty_counts()).lines.size
  stops = List.filled_by(rng.below(3), _ => u32(rng.below(instruction_count + 1)))
  Counts.from_bytes(made_up(program, counters, stops).to_bytes())
}

test "forged counts are refused, or give a report in which the counts agree" (seed: u64) {
  var rng = random.new(seed)
  program = Program(samples.random_source(edit rng))
  for _ in 0..20 {
    forged = forge(program, edit rng)
    found = program.report(forged) catch error {
      expect error == :damaged or (error == :too_large and forged.counters.any(count => count > 5))
      continue
    }

    // Whatever reaches an `if` goes one way or the other, or stops there.
    for instruction, each in found.lines {
      branch = found.branches.first_where(other => other.line == each.line) else continue
      expect each.count - branch.jumped - branch.fell_through
        == (forged.stops.get(u32(instruction)) else 0)
    }
  }
}

fn summary_refusal(program: Program, measured: Counts) -> CountsError? {
  _ = program.summary(measured) catch error { return error }
  none
}

test "a summary refuses just the forged counts that a report does, or that ran dead code" (
  seed: u64,
) {
  var rng = random.new(seed)
  source = samples.random_source(edit rng)
  program = Program(source)
  reachable = plain_paths.reachable_lines(source)
  for _ in 0..20 {
    forged = forge(program, edit rng)
    found = program.report(forged) catch error {
      expect summary_refusal(program, forged) == error
      continue
    }

    if found.lines.any(each => each.count > 0 and not reachable.has(each.line)) {
      expect program.summary(forged) fails :damaged
    } else {
      expect program.summary(forged).lines.map(each => each.count)
        == found.lines.map(each => each.count)
    }
  }
}
