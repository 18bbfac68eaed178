import random
import ../machine/assembler { assemble }
import ../machine/interpreter { Limits, Machine, run }
import ../machine/linker { link }
import ../tests/samples
import ./blocks { split }
import ./tree { heaviest_tree }

test "any tree recovers what a counter on every edge would say" (seed: u64) {
  set_time_limit(120s)  // A thorough run also evaluates the solver's claims, which is slow.
  var rng = random.new(seed)
  for _ in 0..20 {
    code = assemble(samples.random_source(edit rng))
    flow = split(code)
    tree = heaviest_tree(flow, flow.edges.map(_ => u32(rng.below(100))))
    limits = Limits { fuel: rng.below(200), call_depth: rng.below(8) }
    var machine = Machine { memory: [1, 2, 3, 4] }, same_machine = copy machine
    var few = List<Count>.filled(tree.counted.size, 0)
    ending = run(link(code, flow, tree.counted), 0, edit machine, limits, edit few)
    all_edges = List.filled_by(flow.edges.size, index => u32(index))
    var direct = List<Count>.filled(all_edges.size, 0)
    _ = run(link(code, flow, all_edges), 0, edit same_machine, limits, edit direct)

    var stopped = List.filled(flow.node_count(), i128(0))
    for instruction in ending.unfinished { stopped[flow.block_of(instruction)] += 1 }
    expect solve(flow.edges, tree, few, stopped) == direct.map(count => i128(count))
  }
}
