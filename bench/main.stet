// Times four routines with no counters, with the package's counters, and with one on every edge.
// It imports private modules, since the package only offers the second of those.
import extra/timing
import ../flow/plan { few_counters, make_plan }
import ../machine/assembler { assemble }
import ../machine/interpreter { Count, Limits, Machine, run }
import ../machine/linker { link }
import ../machine/ops { Executable }

const source: Str = embed "workloads.txt"

fn run_with(executable: Executable, routine: Size, input: Size) -> List<Count> {
  var machine = Machine { memory: List.filled(input, 0) }
  machine.registers[1] = input
  var counters = List<Count>.filled(executable.counter_count, 0)
  _ = run(executable, routine, edit machine, Limits {}, edit counters)
  counters
}

fn main() {
  code = assemble(source)
  versions = [
    ("no counters", link(code, make_plan(code, flow => flow.edges.map(_ => false)))),
    ("few counters", link(code, make_plan(code, few_counters))),
    ("every edge", link(code, make_plan(code, flow => flow.edges.map(_ => true)))),
  ]

  for (name, input) in [("sieve", 100_000), ("collatz", 3000), ("sort", 1000), ("fibonacci", 25)] {
    routine = code.routine_indexes.get(name) else panic("workloads.txt has this routine")
    inputs = timing.inputs([input])
    times = timing.run((edit bench) => {
      for (label, executable) in versions {
        bench.time(label, inputs, each => run_with(executable, routine, each).size)
      }
    })

    increments = versions.map(((_, executable)) => run_with(executable, routine, input).sum())
    Console.print("{name}: {increments[1]} increments in place of {increments[2]}")
    Console.print(times.comparison_text("no counters"))
  }
}
