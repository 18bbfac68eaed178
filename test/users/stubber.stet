// A user's test with stubs, whose own claim rests on the package's.
import coverage { Counts, Machine, Outcome, Program }

fn add_stubbed_run(program: Program, edit total: Counts) -> Outcome {
  claim if fails { identical(total, old total) }

  var machine = Machine {}
  program.with_stubs(["fetch"]).run_into("main", edit machine, edit total).outcome
}

fn main() {
  program = Program("routine main\ncall fetch\nreturn\nroutine fetch\nr0 = [0]\nreturn")
  var total = program.empty_counts()
  if add_stubbed_run(program, edit total) != :returned { panic("the call is stubbed") }
  Console.print("{program.summary(total).line_figures.missed} missed")
}
