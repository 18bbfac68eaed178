// Rebuilds one routine's graph and tree from the plan, since a Program doesn't keep them.
//
// How the plan was made isn't proved, so all that a report needs of it is checked here. Nothing in
// this file's code is given any counts, so no counts can make it panic.
import ../machine/ops { LinkedRoutine }
import ./blocks { Edge, edges_of }
import ./plan { Plan }
import ./solver { is_leaves_first, max_edges }
import ./tree { SpanningTree, tree_of }

// Node n is block `first_block + n` of the plan, and node `block_count` is the outside. `counters`
// has the number of the counter on each of the tree's `counted` edges.
pub type RoutineGraph {
  pub readonly first_block: u32,
  pub readonly block_count: u32,
  pub readonly edges: List<Edge>,
  pub readonly tree: SpanningTree,
  pub readonly counters: List<u32>,
}
  // The tree is one that the solver's proof covers.
  claim is_leaves_first(@edges, @tree)
  claim every link in @tree.links { link.node < @block_count }
  claim 0 < @edges.size <= max_edges and @counters.size == @tree.counted.size <= max_edges
  claim every edge in @edges { edge.from <= @block_count and edge.to <= @block_count }

pub fn rebuild(
  plan: Plan,
  linked: [LinkedRoutine],
  instruction_count: Size,
  routine: Size,
) -> RoutineGraph {
  claim result.is_part_of(plan, instruction_count)
  claim result.first_block == plan.blocks_before(routine)
  claim result.first_block + result.block_count == plan.blocks_before(routine + 1)

  blocks = plan.blocks_of(routine)
  first_block = plan.first_block(routine)
  edges = edges_of(blocks)
  tree = tree_of(edges, blocks.size, edges.map(edge => blocks[edge.owner()].counts(edge.kind)))
  counters = linked[routine].counters()
  if not is_solvable(edges, tree, blocks.size) {
    panic("the edges without counters are a spanning tree")
  }

  if not 0 < edges.size <= max_edges or counters.size > max_edges {
    panic("the assembler limits the code's size")
  }

  if counters.size != tree.counted.size or counters.any(counter => counter >= plan.counter_count) {
    panic("the linker numbers the plan's counters")
  }

  for block in first_block..first_block + blocks.size {
    if not plan.start_of(block) < plan.blocks[block].end <= instruction_count {
      panic("the blocks lie end to end in the code")
    }
  }

  RoutineGraph { first_block, block_count: u32(blocks.size), edges, tree, counters }
}

// Tests `is_leaves_first` in one pass.
fn is_solvable(edges: [Edge], tree: SpanningTree, root: Size) -> Bool {
  claim if result { is_leaves_first(edges, tree) }
  claim if result {
    every link in tree.links { link.node < root }
  }

  claim if result {
    every edge in edges { edge.from <= root and edge.to <= root }
  }

  if edges.any(edge => edge.from > root or edge.to > root) { return false }
  var is_used = List.filled(edges.size, false), is_removed = List.filled(root + 1, false)
  for done, edge in tree.counted {
    invariant every i in 0..done {
      tree.counted[i] < edges.size and every j in 0..i { tree.counted[j] != tree.counted[i] }
    }

    if edge >= edges.size or is_used[edge] { return false }
    is_used[edge] = true
  }

  for done, link in tree.links {
    invariant every e in 0..edges.size {
      is_used[e]
        == (tree.counted.any(each => each == e) or tree.links[..done].any(each => each.edge == e))
    }

    invariant every i in 0..done { tree.links[i].node < root and is_removed[tree.links[i].node] }
    invariant every i in 0..done { not tree.counted.any(each => each == tree.links[i].edge) }
    invariant every i in 0..done {
      edges.get(tree.links[i].edge) is some(each)
        and (each.from == tree.links[i].node) != (each.to == tree.links[i].node)
        and every j in 0..i {
          each.from != tree.links[j].node and each.to != tree.links[j].node
        }
    }

    edge = edges.get(link.edge) else return false
    if link.node >= root or (edge.from == link.node) == (edge.to == link.node) { return false }
    if is_used[link.edge] or is_removed[edge.from] or is_removed[edge.to] { return false }
    is_used[link.edge] = true
    is_removed[link.node] = true
  }

  is_used.all(each => each)
}

pub spec fn RoutineGraph.is_part_of(self, plan: Plan, instruction_count: Int) -> Bool {
  @first_block + @block_count <= plan.blocks.size
    and (every counter in @counters { counter < plan.counter_count })
    and every block in @first_block..@first_block + @block_count {
      plan.start_of(block) < plan.blocks[block].end <= instruction_count
    }
}
