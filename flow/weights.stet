// Guesses how busy each edge will be, much as in Ball and Larus, "Optimally Profiling and Tracing
// Programs". A bad guess makes a run slower, and never makes a count wrong.
import ./blocks { FlowGraph }
import ./loops { find_loops }

const passes_per_loop = 10.0

// The chance that a branch goes straight to a halt.
const halt_chance = 0.01

// Deeper loops are all guessed to be this busy, so that the guesses stay finite.
const max_frequency = 1e30

// Returns a weight for each edge. Only their order means anything.
pub fn guess_weights(flow: FlowGraph) -> List<u32> {
  // The bits of floats that aren't negative are in the same order as the floats.
  guess_frequencies(flow).map(frequency => F32(frequency).bits())
}

// Guesses how often each edge is taken in one call of its routine. A loop's exits share the times
// that it's entered, and any other branch is taken half of the time.
fn guess_frequencies(flow: FlowGraph) -> List<F64> {
  loops = find_loops(flow)
  var nodes = List.filled(flow.node_count(), Node {})
  for index in reverse 1..flow.edges.size {
    edge = flow.edges[index]
    nodes[edge.from].first_edge = u32(index)
    if loops.is_exit(edge.from, edge.to) and not halts(flow, edge.to) {
      nodes[loops.innermost(edge.from)].exit_count += 1
    }
  }

  var frequencies = List.filled(flow.edges.size, 1.0)
  nodes[0].arrivals = 1.0

  // In this order a block comes after all that lead to it, apart from those that close a cycle.
  for node in reverse flow.postorder {
    nodes[node].is_done = true
    block = flow.blocks[node]
    if block.exit == :halt { continue }
    passes = if loops.is_header(node) { passes_per_loop } else { 1.0 }
    total = min(nodes[node].arrivals * passes, max_frequency)
    first = nodes[node].first_edge
    if block.exit != :branch {
      frequencies[first] = total
      nodes[flow.edges[first].to].arrive(total)
      continue
    }

    targets = [block.target, node + 1]
    (rare, frequency) = if targets.find_where(to => halts(flow, to)) is some(way) {
      (way, total * halt_chance)
    } else if targets.find_where(to => loops.is_exit(node, to)) is some(way) {
      header = nodes[loops.innermost(node)]
      (way, min(header.arrivals / F64(header.exit_count), total / 2.0))
    } else {
      (0, total / 2.0)
    }

    frequencies[first + rare] = frequency
    frequencies[first + 1 - rare] = total - frequency
    for way, to in targets { nodes[to].arrive(frequencies[first + way]) }
  }

  frequencies
}

// `exit_count` is for the loop that the node heads.
data Node { arrivals: F64 = 0.0, first_edge: u32 = 0, exit_count: u32 = 0, is_done: Bool = false }

fn Node.arrive(edit self, frequency: F64) {
  if not @is_done { @arrivals += frequency }
}

fn halts(flow: FlowGraph, node: u32) -> Bool { flow.blocks.get(node)?.exit == :halt }
