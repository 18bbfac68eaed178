// Picks the spanning tree whose edges go without counters.
import ./blocks { Edge, FlowGraph }

// A node, and the edge that joins it to its parent in the tree.
pub data Link { node: u32, edge: u32 }

// `counted` has the edges outside the tree, in rising order. In `links`, a node comes before its
// parent. The root is the outside, which has no link.
pub data SpanningTree { counted: List<u32>, links: List<Link> }

// Says of each edge whether it's outside a tree of the greatest total weight, by Kruskal's
// algorithm. Which way an edge points doesn't matter, and of two that weigh the same, the earlier
// is tried first.
pub fn outside_heaviest_tree(flow: FlowGraph, weights: [u32]) -> List<Bool> {
  var order = List.filled_by(weights.size, index => (u64(~weights[index]) << 32) | u64(index))
  order.sort()
  var parents = List.filled_by(flow.node_count(), node => u32(node))
  var is_counted = List.filled(flow.edges.size, false)
  for key in order {
    index = u32.wrap(key)
    from = root_of(edit parents, flow.edges[index].from)
    to = root_of(edit parents, flow.edges[index].to)
    is_counted[index] = from == to
    parents[max(from, to)] = min(from, to)
  }

  is_counted
}

// Halves the path as it goes, so that the next search is shorter.
fn root_of(edit parents: [u32], start: u32) -> u32 {
  var node = start
  while parents[node] != node {
    parents[node] = parents[parents[node]]
    node = parents[node]
  }

  node
}

// How many of the tree's edges a node still has, and their indexes combined by exclusive or. Once
// it has just one, that's its index.
data Branches { count: u32 = 0, indexes: u32 = 0 }

// Links the edges that aren't counted, by taking leaves off the tree until just the root is left.
pub fn tree_of(edges: [Edge], root: Size, is_counted: [Bool]) -> SpanningTree {
  var counted = List<u32>(), links = List<Link>(), nodes = List.filled(root + 1, Branches {})
  counted.reserve(edges.size)
  links.reserve(root)
  for index, edge in edges {
    if is_counted[index] {
      counted.push(u32(index))
      continue
    }

    for end in [edge.from, edge.to] {
      nodes[end].count += 1
      nodes[end].indexes ^= u32(index)
    }
  }

  for start in 0..root {
    var node = u32(start)
    while node != root and nodes[node].count == 1 {
      index = nodes[node].indexes
      links.push(Link { node, edge: index })
      nodes[node].count = 0
      node ^= edges[index].from ^ edges[index].to
      nodes[node].count -= 1
      nodes[node].indexes ^= index
    }
  }

  SpanningTree { counted, links }
}
