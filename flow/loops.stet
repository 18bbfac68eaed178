// Finds a flow graph's loops, and how they nest.
import graph { Graph, UnionFind }

// A loop is named by its header, which is the one block that it can be entered at. A cycle with
// several ways in isn't a loop. The root stands for the code that's in no loop.
pub type Loops { is_header: List<Bool>, enclosing: List<Size> }

pub fn Loops.is_header(self, node: Size) -> Bool { @is_header[node] }

// The innermost loop that has this node, which for a header is its own.
pub fn Loops.innermost(self, node: Size) -> Size {
  if @is_header[node] { node } else { @enclosing[node] }
}

// Whether an edge leaves the innermost loop of the node that it comes from.
pub fn Loops.is_exit(self, from: Size, to: Size) -> Bool {
  to != @innermost(from) and @enclosing[to] != @innermost(from)
}

// Takes the nodes in depth-first postorder, where an inner loop's header comes before an outer
// one's. Each loop is merged into one node once it's found, so deep nesting takes no extra time.
pub fn find_loops(directed: Graph, root: Size, postorder: [u32]) -> Loops {
  size = directed.node_count
  dominators = directed.dominators(root)
  predecessors = directed.reversed()
  var loops = Loops { is_header: List.filled(size, false), enclosing: List.filled(size, root) }
  var merged = UnionFind.new(), header_of_set = List<Size>.filled_by(size, node => node)
  var pending = List<u32>()
  for header in postorder {
    if header == root { continue }
    for from in predecessors.successors(header) {
      if dominators.dominates(header, from) { pending.push(from) }
    }

    // The loop has all that leads back to its header without passing through it.
    loops.is_header[header] = not pending.is_empty()
    while pending.pop() is some(node) {
      member = header_of_set[merged.find(node)]
      if not merged.union(header, member) { continue }
      header_of_set[merged.find(header)] = header
      loops.enclosing[member] = header
      pending.extend(predecessors.successors(member))
    }
  }

  loops
}
