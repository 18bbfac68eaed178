// Prepares what steps.stet needs. Preparing a program can panic, so that's outside it.
import local/coverage { Program }
import ./steps

fn main() {
  program = Program("routine main\nreturn")
  counts = program.empty_counts()
  var total = program.empty_counts()
  Console.print(steps.describe(edit total, counts, program.report(counts), program.summary(counts)))
}
