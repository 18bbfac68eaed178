// Guesses how busy each edge will be, much as in Ball and Larus, "Optimally Profiling and Tracing
// Programs". A bad guess makes a run slower, and never makes a count wrong.
import graph { Network }
import ./blocks { FlowGraph }
import ./loops { find_loops }

const passes_per_loop = 10.0

// The chance that a branch goes straight to a halt.
const halt_chance = 0.01

// Deeper loops are all guessed to be this busy, so that the guesses stay finite.
const max_frequency = 1e30

// Returns a weight for each edge. Only their order means anything.
pub fn guess_weights(flow: FlowGraph) -> List<u32> {
  // The bits of floats that aren't negative are in the same order as the floats.
  guess_frequencies(flow).map(frequency => F32(frequency).bits())
}

// Guesses how often each edge is taken in one call of its routine. A loop's exits share the times
// that it's entered, and any other branch is taken half of the time.
fn guess_frequencies(flow: FlowGraph) -> List<F64> {
  network = flow.directed()
  postorder = network.graph.postorder([flow.outside()])
  loops = find_loops(network.graph, flow.outside(), postorder)
  var exit_counts = List.filled(flow.node_count(), 0)
  for edge in flow.edges {
    if loops.is_exit(edge.from, edge.to) and not halts(network, edge.to) {
      exit_counts[loops.innermost(edge.from)] += 1
    }
  }

  // In this order a block comes after all that lead to it, apart from those that close a cycle.
  var arrivals = List.filled(flow.node_count(), 0.0)
  var frequencies = List.filled(flow.edges.size, 0.0)
  var is_done = List.filled(flow.node_count(), false)
  for node in reverse postorder {
    is_done[node] = true
    edges = network.out_edges(node)
    targets = network.successors(node)
    passes = if loops.is_header(node) { passes_per_loop } else { 1.0 }
    total = if node == flow.outside() { 1.0 } else { min(arrivals[node] * passes, max_frequency) }
    for edge in edges { frequencies[edge] = total }

    if node != flow.outside() and targets.size == 2 {
      header = loops.innermost(node)
      (rare, frequency) = if targets.find_where(to => halts(network, to)) is some(way) {
        (way, total * halt_chance)
      } else if targets.find_where(to => loops.is_exit(node, to)) is some(way) {
        (way, min(arrivals[header] / F64(exit_counts[header]), total / 2.0))
      } else {
        (0, total / 2.0)
      }

      frequencies[edges[rare]] = frequency
      frequencies[edges[1 - rare]] = total - frequency
    }

    for way, to in targets {
      if not is_done[to] { arrivals[to] += frequencies[edges[way]] }
    }
  }

  frequencies
}

fn halts(network: Network, node: Size) -> Bool { network.successors(node).is_empty() }
