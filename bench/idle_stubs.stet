// Times runs that do little but make calls, with stubs that they never call and without.
import coverage { Counts, Machine, Program, StubbedProgram }

// Short batches of each kind take turns, and only the quickest counts, in case the machine is busy.
const batch_count = 2000
const batch_size = 50

const stub_lists: List<List<Text>> = [[], ["f63"], ["f64"], ["f128"], ["f64", "f4096", "f65536"]]

fn time_batch(program: StubbedProgram, edit total: Counts) -> Duration {
  start = Clock.monotonic()
  for _ in 0..batch_size {
    var machine = Machine {}
    end = program.run_into("main", edit machine, edit total)
    if end.outcome != :returned or machine.registers[0] != 100 { panic("the run went wrong") }
  }

  Clock.monotonic() - start
}

fn main() {
  var source = ""
  for n in 0..100_000 { source.add("routine f{n}\nr0 = r0 + 1\nreturn\n") }
  program = Program(source + "routine main\nagain:\ncall f0\nif r0 < 100 goto again\nreturn")

  var totals = List.filled(stub_lists.size, program.empty_counts())
  var quickest = List.filled(stub_lists.size, 1h)
  for _ in 0..batch_count {
    for at, names in stub_lists {
      quickest[at] = min(quickest[at], time_batch(program.with_stubs(names), edit totals[at]))
    }
  }

  for at, names in stub_lists {
    Console.print("{names}: {quickest[at] * batch_count}")
    if program.report(totals[at]).routines[0].count != 10_000_000 { panic("the count is wrong") }
    if quickest[at] * 2 > quickest[0] * 3 { panic("that's half as long again as with no stubs") }
  }
}
