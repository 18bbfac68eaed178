// Helpers that several files of tests use.
import coverage { Counts, Figures, Limits, Machine, Program, Run, RunEnd, StubbedProgram }
import ../machine/interpreter { counters_per_call }
import ./model { Model }

// No case comes near this. Stet also tries altered sources, which may loop for ever.
pub const bounded = Limits { fuel: 1000 }

pub fn written(figures: Figures) -> Text {
  "{figures.ran}/{figures.missed}/{figures.unreachable}/{figures.excluded}, {figures.score()}"
}

// These two give the package's machine what the plain one has. They aren't in model.tests, which
// uses nothing of the package's.
pub fn machine_of(model: Model) -> Machine {
  var machine = Machine { memory: model.memory }
  machine.registers.copy_from(model.registers)
  machine
}

pub fn limits_of(model: Model) -> Limits {
  Limits { fuel: model.fuel, call_depth: model.call_depth }
}

// Each of the two types has its own `run` and `run_into`.
pub type Runner = plain(read Program) | stubbed(StubbedProgram)

// Runs a routine with `run`, and expects `run_into` to do the same and add those counts to `total`.
pub fn run_both_ways(
  runner: Runner,
  routine: Str,
  edit machine: Machine,
  edit total: Counts,
  limits: Limits = bounded,
) -> Run {
  var same_machine = copy machine, merged = copy total
  (run, end) = match runner {
    :plain(program) => (
      program.run(routine, edit machine, limits),
      program.run_into(routine, edit same_machine, edit total, limits),
    )
    :stubbed(program) => (
      program.run(routine, edit machine, limits),
      program.run_into(routine, edit same_machine, edit total, limits),
    )
  }

  merged.merge(run.counts)
  expect end == RunEnd { outcome: run.outcome, stopped_at: run.stopped_at }
  expect same_machine == machine and total == merged
  run
}

// Gives a program so many counters that its runs note this many calls. It adds a routine at the
// end, so the other lines keep their numbers.
pub fn with_padding(source: Str, calls: Size = 4) -> Text {
  source.trim_end()
    + "\nroutine padding\n"
    + "if r0 == 0 goto end\n".repeat(calls * counters_per_call)
    + "end:\nreturn"
}
