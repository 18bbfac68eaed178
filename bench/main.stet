// Times four routines with no counters, with the package's counters, and with one on every edge.
// It imports private modules, since the package only offers the second of those.
import extra/timing
import ../flow/plan { Plan, few_counters, make_plan }
import ../machine/assembler { assemble }
import ../machine/code { Code }
import ../machine/interpreter { Count, Limits, Machine, run }
import ../machine/linker { link }
import ../machine/ops { Executable }

const source: Str = embed "workloads.txt"

// The code, with one choice of counters.
data Version { label: Text, executable: Executable, counter_count: Size }

fn version_of(take label: Text, code: Code, plan: Plan) -> Version {
  Version { label, executable: link(code, plan), counter_count: plan.counter_count }
}

fn run_with(version: Version, routine: Size, input: Size) -> List<Count> {
  var machine = Machine { memory: List.filled(input, 0) }
  machine.registers[1] = input
  var counters = List<Count>.filled(version.counter_count, 0)
  _ = run(version.executable, routine, edit machine, Limits {}, edit counters)
  counters
}

fn main() {
  code = assemble(source)
  versions = [
    version_of("no counters", code, make_plan(code, flow => flow.edges.map(_ => false))),
    version_of("few counters", code, make_plan(code, few_counters)),
    version_of("every edge", code, make_plan(code, flow => flow.edges.map(_ => true))),
  ]

  for (name, input) in [("sieve", 100_000), ("collatz", 3000), ("sort", 1000), ("fibonacci", 25)] {
    routine = code.routine_indexes.get(name) else panic("workloads.txt has this routine")
    inputs = timing.inputs([input])
    times = timing.run((edit bench) => {
      for version in versions {
        bench.time(version.label, inputs, each => run_with(version, routine, each).size)
      }
    })

    increments = versions.map(version => run_with(version, routine, input).sum())
    Console.print("{name}: {increments[1]} increments in place of {increments[2]}")
    Console.print(times.comparison_text("no counters"))
  }
}
