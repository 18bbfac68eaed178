// Makes 100,000 short runs of a program of a million instructions: without stubs, with stubs that
// are given once, and with stubs that are given for each run. An argument sets another size.
import coverage { Counts, Machine, Program }

const run_count = 100_000
const helpers: [Str] = ["fetch", "log", "wait"]

// How many times a run calls each helper.
const passes = 10

type Way = no_stubs | once | with_each_run

// The helpers are tiny, so skipping them saves next to nothing.
fn source_of(routine_count: Size) -> Text {
  var source = ""
  for index in 0..routine_count {
    source.add("routine f{index}\nagain:\n")
    for name in helpers {
      source.add("call {name}\nr2 = r2 + r1\nr3 = r3 ^ r2\nr2 = r3 >> 1\n")
    }

    source.add("r1 = r1 + 1\nif r1 < {passes} goto again\nreturn\n")
  }

  for name in helpers { source.add("routine {name}\nr0 = r0 + 1\nreturn\n") }
  source
}

fn run_all(program: Program, names: [Text], way: Way) -> Counts {
  stubbed = program.with_stubs(helpers)
  var total = program.empty_counts()
  for index in 0..run_count {
    var machine = Machine {}
    name = names[index % names.size]
    _ = match way {
      :no_stubs => program.run_into(name, edit machine, edit total)
      :once => stubbed.run_into(name, edit machine, edit total)
      :with_each_run => program.with_stubs(helpers).run_into(name, edit machine, edit total)
    }
  }

  total
}

fn main() {
  argument = Env.args().first() else "1000000"
  instructions = argument.to_int() else panic("the argument is a number of instructions")
  names = List.filled_by(instructions / 15, index => "f{index}")
  program = Program(source_of(names.size))
  for way in Way.all {
    start = Clock.monotonic()
    total = run_all(program, names, way)
    time = Clock.monotonic() - start

    routines = program.report(total).routines
    calls = if way == :no_stubs { passes * run_count } else { 0 }
    if routines[..names.size].sum(each => each.count) != run_count
        or routines[names.size..].any(each => each.count != calls) {
      panic("{way.name}: the counts are wrong")
    }

    // This is far more than it needs, and less than copying the code for each run would take.
    if time > 10s { panic("{way.name}: it took {time}") }
    Console.print("{way.name}: {time}")
  }
}
