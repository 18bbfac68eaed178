// Gives the same runs to the package and to the plain machine, and compares them.
import coverage { BranchCount, Counts, LineCount, Program, Report, RoutineCount, UntakenBranch }
import ./helpers { Runner, limits_of, machine_of, run_both_ways }
import ./model { Model, Tally }

// `tally` has the plain machine's counts so far, and `counted_into` has those from `run_into`.
pub data SideBySide { source: Text, program: Program, tally: Tally, counted_into: Counts }

pub fn SideBySide.new(take source: Text) -> SideBySide {
  program = Program(source)
  counted_into = program.empty_counts()
  SideBySide { source, program, tally: Tally {}, counted_into }
}

// Runs a routine on the model, and from the same start with `run` and with `run_into`. Expects all
// three to end alike, and returns `run`'s counts. With a list of stubs, even an empty one, it runs
// a StubbedProgram.
pub fn SideBySide.run(
  edit self,
  routine: Str,
  take model: Model,
  stubs: List<Text>? = none,
) -> Counts {
  var machine = machine_of(model)
  runner: Runner = match stubs {
    some(names) => :stubbed(@program.with_stubs(names))
    none => :plain(@program)
  }

  run = run_both_ways(runner, routine, edit machine, edit @counted_into, limits_of(model))
  model.stubs = stubs else []
  expect run.outcome.name == model.run(@source, routine, edit @tally)
  expect run.stopped_at == model.waiting_lines
  expect machine.registers[..] == model.registers and machine.memory == model.memory
  run.counts
}

// Expects a report of `total` to have the plain machine's counts for all the runs so far.
pub fn SideBySide.expect_direct_counts(self, total: Counts) {
  found = @program.report(total)
  var direct = Report {}, untaken = List<UntakenBranch>()
  for index, text in @source.lines() {
    line = index + 1
    if text.strip_prefix("routine ") is some(name) {
      direct.routines.push(RoutineCount { name, count: @tally.entered.get(name) else 0 })
    } else if not text.ends_with(":") {
      direct.lines.push(LineCount { line, count: @tally.reached.get(line) else 0 })
    }

    if not text.starts_with("if") { continue }
    direct.branches.push(BranchCount {
      line,
      jumped: @tally.jumped.get(line) else 0,
      fell_through: @tally.fell_through.get(line) else 0,
    })

    if not @tally.jumped.has(line) { untaken.push(UntakenBranch { line, direction: :jump }) }
    if not @tally.fell_through.has(line) {
      untaken.push(UntakenBranch { line, direction: :fall_through })
    }
  }

  expect Report { ..found, blocks: [] } == direct and found.untaken_branches() == untaken
  expect found.blocks.all(block => block.count == (@tally.reached.get(block.first_line) else 0))

  var blocks_at = Map<Int, Int>()
  for block in found.blocks {
    for line in block.first_line..=block.last_line { blocks_at.increment(line) }
  }

  expect direct.lines.all(each => blocks_at.get(each.line) == 1)
}
