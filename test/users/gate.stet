// A user's build step, whose own claims rest on the package's for summaries, minimums and LCOV.
import coverage { Counts, Minimums, Program, Summary }

fn is_fully_covered(summary: Summary) -> Bool {
  claim never panics
  claim if result { summary.lines.all(line => line.standing != :missed) }

  summary.shortfalls(Minimums { lines: 1000, ways: 1000 }).is_empty()
}

fn lcov_before_any_run(program: Program) -> Text {
  claim never fails coverage.CountsError.different_code

  program.summary(program.empty_counts()).lcov("main.src")
}

fn main() {
  program = Program("routine main\nreturn")
  summary = program.summary(Counts.from_bytes(program.empty_counts().to_bytes()))
  if is_fully_covered(summary) { panic("nothing has run") }
  Console.print(lcov_before_any_run(program))
}
