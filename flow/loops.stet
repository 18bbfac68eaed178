// Finds a flow graph's loops, and how they nest.
import graph { Graph }
import ./blocks { Edge, FlowGraph }

// A loop is named by its header, which is the one block that it can be entered at. A cycle with
// several ways in isn't a loop. The outside stands for the code that's in no loop.
pub type Loops { nodes: List<Node> }

// While the loops are being found, `merged_into` leads to the header of the largest one so far that
// has the node, and `last_edge_in` starts a chain of the edges that lead to it.
data Node { is_header: Bool = false, enclosing: u32, merged_into: u32, last_edge_in: u32 = no_edge }

// Edge 0 is the way into the routine, which is part of no loop.
const no_edge = 0

pub fn Loops.is_header(self, node: u32) -> Bool { @nodes[node].is_header }

// The innermost loop that has this node, which for a header is its own.
pub fn Loops.innermost(self, node: u32) -> u32 {
  if @nodes[node].is_header { node } else { @nodes[node].enclosing }
}

// Whether an edge leaves the innermost loop of the node that it comes from.
pub fn Loops.is_exit(self, from: u32, to: u32) -> Bool {
  (to != @innermost(from)) & (@nodes[to].enclosing != @innermost(from))
}

// In most code, every cycle has just one way in, so the depth-first search shows which edges close
// loops. Only the rest needs dominators.
pub fn find_loops(flow: FlowGraph) -> Loops {
  if gather(flow, edge => flow.descends_from(edge.from, edge.to)) is some(loops) { return loops }

  pairs = flow.edges.map(edge => (Int(edge.from), Int(edge.to)))
  directed =
    Graph.from_edges(flow.node_count(), pairs) else panic("the assembler limits the code's size")
  dominators = directed.dominators(flow.outside())
  gather(flow, edge => dominators.dominates(edge.to, edge.from))
    else panic("a header dominates its loop")
}

// Takes the blocks in postorder, where an inner loop's header comes before an outer one's. Each
// loop is merged into one node once it's found, so deep nesting takes no extra time. It returns
// none if an edge that's said to close a loop closes a cycle with another way in.
fn gather(flow: FlowGraph, closes_loop: fn(Edge) -> Bool) -> Loops? {
  outside = u32(flow.outside())
  var nodes =
    List.filled_by(flow.node_count(), node => Node { enclosing: outside, merged_into: u32(node) })
  var earlier_edge_in = List.filled(flow.edges.size, u32(no_edge))
  for index in 1..flow.edges.size {
    edge = flow.edges[index]
    earlier_edge_in[index] = replace(edit nodes[edge.to].last_edge_in, u32(index))
    if edge.kind != :leave and closes_loop(edge) { nodes[edge.to].is_header = true }
  }

  var pending = List<u32>()
  for header in flow.postorder {
    if not nodes[header].is_header { continue }

    // The loop has all that leads back to its header without passing through it.
    pending.push(header)
    while pending.pop() is some(node) {
      var index = nodes[node].last_edge_in
      while index != no_edge {
        edge = flow.edges[index]
        index = earlier_edge_in[index]
        if node == header and not closes_loop(edge) { continue }
        member = outermost(edit nodes, edge.from)
        if member == header { continue }
        if not flow.descends_from(member, header) { return none }
        nodes[member].enclosing = header
        nodes[member].merged_into = header
        pending.push(member)
      }
    }
  }

  Loops { nodes }
}

// Halves the path as it goes, so that the next search is shorter.
fn outermost(edit nodes: [Node], start: u32) -> u32 {
  var node = start
  while nodes[node].merged_into != node {
    nodes[node].merged_into = nodes[nodes[node].merged_into].merged_into
    node = nodes[node].merged_into
  }

  node
}
