// A user's build step that holds only a StubbedProgram, and whose own claims rest on the package's
// for the methods that don't run anything.
import coverage { Counts, CountsError, Program, Report, StubbedProgram, Summary }

fn nothing_counted(stubbed: StubbedProgram) -> Counts {
  claim every count in result.counters { count == 0 }

  stubbed.empty_counts()
}

fn report_before_any_run(stubbed: StubbedProgram) -> Report {
  claim never fails CountsError.different_code

  stubbed.report(stubbed.empty_counts())
}

fn summary_without_stubs(stubbed: StubbedProgram) -> Summary {
  claim never fails coverage.UnknownRoutine
  claim never fails CountsError.different_code

  stubbed.with_stubs([]).summary(stubbed.empty_counts())
}

fn main() {
  program = Program("routine main\ncall fetch\nreturn\nroutine fetch\nreturn")
  stubbed = program.with_stubs(["fetch"])
  if nothing_counted(stubbed) != program.empty_counts() { panic("nothing has run") }
  lines = report_before_any_run(stubbed).lines.size
  Console.print("{summary_without_stubs(stubbed).line_figures.missed} of {lines} missed")
}
