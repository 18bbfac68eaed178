// Works out the counts of a spanning tree's edges, from the rule that whatever enters a block
// either leaves it or stops in it.
import ../machine/interpreter { Count }
import ./blocks { Edge }
import ./tree { SpanningTree }

// With no more edges than this in a routine, sums of their flows fit in an i128.
pub const max_edges = 1 << 30

// No flow is more than all the stops and twice all the counters.
pub const max_flow = i128(1) << 96

// Returns how often each edge was taken. `stopped` says, for each node, how many times a routine
// was in it when a run ended. The numbers are wide so that no counts can overflow them.
pub fn solve(edges: [Edge], tree: SpanningTree, counters: [Count], stopped: [i128]) -> List<i128> {
  require counters.size == tree.counted.size

  spec is_sound = is_leaves_first(edges, tree)
  spec is_safe = is_sound and is_in_bounds(edges, counters, stopped)

  claim if is_sound { explains(result, edges, tree, counters, stopped) }
  claim if is_safe {
    every amount in result { magnitude(amount) <= max_flow }
  }

  // What has left each node or stopped there, less what has entered it, by the edges known so far.
  var deficits = copy stopped
  var flows = List.filled(edges.size, i128(0))
  for index, edge in tree.counted {
    invariant tracks(deficits, flows, edges, stopped)
    invariant if is_sound {
      every i in 0..counters.size {
        flows[tree.counted[i]] == if i < index { counters[i] } else { 0 }
      }
    }

    invariant if is_safe { total_magnitude(deficits) <= (1 << 95) + index * (1 << 64) }
    invariant if is_safe {
      every amount in flows { magnitude(amount) <= max_flow }
    }

    invariant if is_safe {
      every link in tree.links { flows[link.edge] == 0 }
    }

    add_flow(edges, edge, counters[index], edit flows, edit deficits)
  }

  // Once a node's children are done, the edge to its parent is the only one that's still unknown.
  for done, link in tree.links {
    invariant tracks(deficits, flows, edges, stopped)
    invariant if is_sound {
      every i in 0..counters.size { flows[tree.counted[i]] == counters[i] }
    }

    invariant if is_sound {
      every i in 0..done { deficits.get(tree.links[i].node) == 0 }
    }

    invariant if is_safe { total_magnitude(deficits) <= max_flow }
    invariant if is_safe {
      every each in flows { magnitude(each) <= max_flow }
    }

    invariant if is_safe {
      every i in done..tree.links.size { flows[tree.links[i].edge] == 0 }
    }

    proof each_is_within_total(deficits)
    deficit = deficits[link.node]
    amount = if edges[link.edge].to == link.node { deficit } else { -deficit }
    add_flow(edges, link.edge, amount, edit flows, edit deficits)
  }

  flows
}

fn add_flow(edges: [Edge], index: u32, amount: i128, edit flows: [i128], edit deficits: [i128]) {
  claim every node: Int {
    net_outflow(flows, edges, node)
      == net_outflow(old flows, edges, node) + outflow(edges[index], amount, node)
  } by {
    sum_differs_at(
      range_list(0, edges.size),
      index,
      e => outflow_at(flows, edges, e, node),
      e => outflow_at(old flows, edges, e, node),
    )
  }

  spec edge = edges[index]
  claim total_magnitude(deficits) <= total_magnitude(old deficits) + 2 * magnitude(amount)

  // Moving a node's whole deficit to its neighbor can only cancel some of that one's.
  claim if edge.from != edge.to and (deficits[edge.from] == 0 or deficits[edge.to] == 0) {
    total_magnitude(deficits) <= total_magnitude(old deficits)
  }

  proof each_is_within_total(deficits)
  flows[index] += amount
  deficits[edges[index].from] += amount
  deficits[edges[index].to] -= amount
}

spec fn is_in_bounds(edges: [Edge], counters: [Count], stopped: [i128]) -> Bool {
  counters.size <= max_edges
    and total_magnitude(stopped) <= 1 << 95
    and every edge in edges { edge.from < stopped.size and edge.to < stopped.size }
}

pub spec fn magnitude(amount: Int) -> Int { max(amount, -amount) }

pub spec fn total_magnitude(amounts: [i128]) -> Int { amounts.sum(amount => magnitude(amount)) }

proof fn each_is_within_total(amounts: [i128]) {
  claim every amount in amounts { magnitude(amount) <= total_magnitude(amounts) }
}

spec fn outflow(edge: Edge, amount: Int, node: Int) -> Int {
  (if edge.from == node { amount } else { 0 }) - (if edge.to == node { amount } else { 0 })
}

spec fn outflow_at(flows: [i128], edges: [Edge], index: Int, node: Int) -> Int {
  if edges.get(index) is some(edge) and flows.get(index) is some(amount) {
    outflow(edge, amount, node)
  } else {
    0
  }
}

pub spec fn net_outflow(flows: [i128], edges: [Edge], node: Int) -> Int {
  range_list(0, edges.size).sum(e => outflow_at(flows, edges, e, node))
}

spec fn tracks(deficits: [i128], flows: [i128], edges: [Edge], stopped: [i128]) -> Bool {
  flows.size == edges.size and deficits.size == stopped.size and every node in 0..stopped.size {
    deficits[node] == stopped[node] + net_outflow(flows, edges, node)
  }
}

// The flows agree with the counters, and what enters each of the tree's blocks leaves it or stops.
pub spec fn explains(
  flows: [i128],
  edges: [Edge],
  tree: SpanningTree,
  counters: [Count],
  stopped: [i128],
) -> Bool {
  flows.size == edges.size
    and counters.size == tree.counted.size
    and (every i, edge in tree.counted { edge < flows.size and flows[edge] == counters[i] })
    and every link in tree.links {
      link.node < stopped.size and stopped[link.node] + net_outflow(flows, edges, link.node) == 0
    }
}

// What the proofs need of a tree: each edge is either counted once or a link, and no later link
// touches a link's node. It's slow, and is ordinary code only so that tests can ask it of real
// trees.
pub fn is_leaves_first(edges: [Edge], tree: SpanningTree) -> Bool {
  (every i, edge in tree.counted {
    edge < edges.size and every j in 0..i { tree.counted[j] != edge }
  })
    and (every e in 0..edges.size {
      tree.counted.any(edge => edge == e) != tree.links.any(link => link.edge == e)
    })
    and every i, link in tree.links {
      edges.get(link.edge) is some(edge)
        and (edge.from == link.node) != (edge.to == link.node)
        and every j in 0..i {
          edge.from != tree.links[j].node and edge.to != tree.links[j].node
        }
    }
}

// Only one set of flows explains the counters, so the one that solve finds is the one that
// happened.
pub proof fn solution_is_exact(
  actual: [i128],
  edges: [Edge],
  tree: SpanningTree,
  counters: [Count],
  stopped: [i128],
) {
  require is_leaves_first(edges, tree), explains(actual, edges, tree, counters, stopped)
  require stopped.size <= Size.max_items()  // As any list that `solve` is given.
  claim if solve(edges, tree, counters, stopped) returns flows { flows == actual }

  if solve(edges, tree, counters, stopped) returns flows {
    links_agree(flows, actual, edges, tree, counters, stopped, tree.links.size)
  }
}

proof fn links_agree(
  a: [i128],
  b: [i128],
  edges: [Edge],
  tree: SpanningTree,
  counters: [Count],
  stopped: [i128],
  done: Int,
) {
  require is_leaves_first(edges, tree), 0 <= done <= tree.links.size
  require explains(a, edges, tree, counters, stopped), explains(b, edges, tree, counters, stopped)
  claim every i in 0..done { a[tree.links[i].edge] == b[tree.links[i].edge] }

  if done == 0 { return }
  links_agree(a, b, edges, tree, counters, stopped, done - 1)
  link = tree.links[done - 1]
  sum_differs_at(
    range_list(0, edges.size),
    link.edge,
    e => outflow_at(a, edges, e, link.node),
    e => outflow_at(b, edges, e, link.node),
  )
}
