// A user's program whose own claims rest on the package's, for running, merging and reporting.
import coverage { Counts, Machine, Program, Report }

fn add_run(program: Program, edit total: Counts) {
  claim if fails { identical(total, old total) }

  var machine = Machine {}
  _ = program.run_into("main", edit machine, edit total)
}

fn merge_run(program: Program, edit total: Counts) {
  claim if fails { identical(total, old total) }

  var machine = Machine {}
  total.merge(program.run("main", edit machine).counts)
}

fn report_run(program: Program) -> Report {
  claim never fails coverage.CountsError.different_code

  var machine = Machine {}
  program.report(program.run("main", edit machine).counts)
}

fn main() {
  program = Program("routine main\nreturn")
  var total = program.empty_counts()
  add_run(program, edit total)
  merge_run(program, edit total)
  Console.print("{report_run(program).untaken_branches().size} untaken")
}
