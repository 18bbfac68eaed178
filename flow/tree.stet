// Picks the spanning tree whose edges go without counters.
import graph { Network }
import ./blocks { FlowGraph }

// A node, and the edge that joins it to its parent in the tree.
pub data Link { node: u32, edge: u32 }

// `counted` has the edges outside the tree, in rising order. In `links`, a node comes before its
// parent. The root is the outside, which has no link.
pub data SpanningTree { counted: List<u32>, links: List<Link> }

// Returns a tree of the greatest total weight, given a weight for each edge. Which way an edge
// points doesn't matter.
pub fn heaviest_tree(flow: FlowGraph, weights: [u32]) -> SpanningTree {
  network = Network.undirected(flow.node_count(), flow.pairs())
    else panic("the assembler limits the code's size")

  var is_in_tree = List.filled(flow.edges.size, false)
  for edge in network.minimum_spanning_tree(weights.map(weight => u32.max_value() - weight)) {
    is_in_tree[edge] = true
  }

  var counted = List<u32>()
  for edge, is_free in is_in_tree {
    if not is_free { counted.push(u32(edge)) }
  }

  SpanningTree { counted, links: link_children_first(network, flow.outside(), is_in_tree) }
}

// Searches the tree breadth first, and takes out each edge as it's crossed so as not to go back.
fn link_children_first(network: Network, root: Size, take is_in_tree: List<Bool>) -> List<Link> {
  var links = List<Link>(), parent = root, visited = 0
  loop {
    children = network.successors(parent)
    for index, edge in network.out_edges(parent) {
      if replace(edit is_in_tree[edge], false) { links.push(Link { node: children[index], edge }) }
    }

    parent = (links.get(visited) else break).node
    visited += 1
  }

  links.reverse()
  links
}
