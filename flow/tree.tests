import random
import ../machine/assembler { assemble }
import ../tests/samples
import ./blocks { split }
import ./solver { is_leaves_first }

// The nodes that the given edges join to `start`, whichever way they point.
fn joined(flow: FlowGraph, edges: [u32], start: Int) -> Set<Int> {
  var nodes = Set.of([start])
  loop {
    size = nodes.size
    for index in edges {
      edge = flow.edges[index]
      if nodes.has(edge.from) or nodes.has(edge.to) { nodes.extend([Int(edge.from), Int(edge.to)]) }
    }

    if nodes.size == size { return nodes }
  }
}

test "the edges without counters are a heaviest spanning tree" (seed: u64) {
  var rng = random.new(seed)
  code = assemble(samples.random_source(edit rng))
  flow = split(code, code.routines[each(0..3)])
  weights = flow.edges.map(_ => u32(rng.below(5)))
  tree = tree_of(flow.edges, flow.outside(), outside_heaviest_tree(flow, weights))
  all_edges = List.filled_by(flow.edges.size, index => u32(index))
  free = tree.links.map(link => link.edge)
  expect (free + tree.counted).sorted() == all_edges
  expect is_leaves_first(flow.edges, tree)

  nodes = joined(flow, all_edges, flow.outside())
  expect joined(flow, free, flow.outside()) == nodes and free.size == nodes.size - 1

  // No counted edge could take the place of a lighter one.
  for index in tree.counted {
    edge = flow.edges[index]
    expect joined(flow, free.filter(each => weights[each] >= weights[index]), edge.from)
      .has(edge.to)
  }
}
