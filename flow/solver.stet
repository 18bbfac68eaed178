// Works out the counts of a spanning tree's edges, from the rule that whatever enters a block
// either leaves it or stops in it.
import ../machine/interpreter { Count }
import ./blocks { Edge }
import ./tree { SpanningTree }

// Returns how often each edge was taken. `stopped` says, for each node, how many times a routine
// was in it when a run ended. The numbers are wide so that no counts can overflow them.
pub fn solve(edges: [Edge], tree: SpanningTree, counters: [Count], stopped: [i128]) -> List<i128> {
  require counters.size == tree.counted.size

  // What has left each node or stopped there, less what has entered it, by the edges known so far.
  var deficits = copy stopped
  var flows = List.filled(edges.size, i128(0))
  for index, edge in tree.counted {
    add_flow(edges, edge, counters[index], edit flows, edit deficits)
  }

  // Once a node's children are done, the edge to its parent is the only one that's still unknown.
  for link in tree.links {
    deficit = deficits[link.node]
    amount = if edges[link.edge].to == link.node { deficit } else { -deficit }
    add_flow(edges, link.edge, amount, edit flows, edit deficits)
  }

  flows
}

fn add_flow(edges: [Edge], index: u32, amount: i128, edit flows: [i128], edit deficits: [i128]) {
  flows[index] += amount
  deficits[edges[index].from] += amount
  deficits[edges[index].to] -= amount
}
