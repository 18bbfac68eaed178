import random
import ../machine/assembler { assemble }
import ../machine/code { Code }
import ../machine/interpreter { Limits, Machine, run }
import ../machine/linker { link }
import ../tests/samples
import ./blocks { FlowGraph, split }
import ./plan { Plan, make_plan }
import ./tree { outside_heaviest_tree, tree_of }

fn outside_any_tree(flow: FlowGraph, seed: u64) -> List<Bool> {
  var rng = random.new(seed ^ u64(flow.blocks[0].end))
  outside_heaviest_tree(flow, flow.edges.map(_ => u32(rng.below(100))))
}

// Returns each routine's counters, and the instructions that were left unfinished.
fn run_with(code: Code, plan: Plan, limits: Limits) -> (List<List<Count>>, List<u32>) {
  executable = link(code, plan)
  var machine = Machine { memory: [1, 2, 3, 4] }
  var counters = List<Count>.filled(plan.counter_count, 0)
  ending = run(executable, 0, edit machine, limits, edit counters)
  by_routine = List.filled_by(code.routines.size, routine => {
    executable.routines[routine].counters().map(index => counters[index])
  })

  (by_routine, ending.unfinished)
}

test "any tree recovers what a counter on every edge would say" (seed: u64) {
  set_time_limit(120s)  // A thorough run also evaluates the solver's claims, which is slow.
  var rng = random.new(seed)
  for _ in 0..20 {
    code = assemble(samples.random_source(edit rng))
    limits = Limits { fuel: rng.below(200), call_depth: rng.below(8) }
    (few, unfinished) =
      run_with(code, make_plan(code, flow => outside_any_tree(flow, seed)), limits)
    (direct, _) = run_with(code, make_plan(code, flow => flow.edges.map(_ => true)), limits)
    for index, routine in code.routines {
      flow = split(code, routine)
      var stopped = List.filled(flow.node_count(), i128(0))
      for instruction in unfinished.filter(each => routine.start <= each < routine.end) {
        stopped[flow.blocks.count(block => block.end <= instruction)] += 1
      }

      tree = tree_of(flow.edges, flow.outside(), outside_any_tree(flow, seed))
      expect solve(flow.edges, tree, few[index], stopped) == direct[index].map(count => i128(count))
    }
  }
}
