// Saves a run's counts twice for merge_files.stet, or with an argument prints the lines of their
// total.
import local/coverage { Counts, Machine, Program }
import io

fn main() {
  program = Program("routine main\nr0 = 7\nreturn")
  if Env.args().is_empty() {
    var machine = Machine {}
    saved = program.run("main", edit machine).counts.to_bytes()
    io.save("first.counts", saved)
    io.save("second.counts", saved)
  } else {
    report = program.report(Counts.from_bytes(io.read("total.counts")))
    Console.print("{report.lines.map(each => (each.line, each.count))}")
  }
}
