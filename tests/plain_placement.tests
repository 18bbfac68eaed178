// The first version's choice of counters, which works on one graph of the whole program with the
// graph library. Saved counts depend on the choice, so the fast version has to make the same one.
import graph { Graph, Network, UnionFind }
import ../flow/blocks { Edge }
import ../machine/code { Code }

// The edges that get counters, in the order of their counters, and how many edges there are.
pub fn counted_edges(code: Code) -> (List<Edge>, Size) {
  flow = split(code)
  network = Network.undirected(flow.node_count(), flow.pairs()) else panic("the code is small")
  costs = guess_weights(flow).map(weight => u32.max_value() - weight)
  tree = Set.of(network.minimum_spanning_tree(costs))
  var counted = List<Edge>()
  for index, edge in flow.edges {
    if not tree.has(u32(index)) { counted.push(edge) }
  }

  (counted, flow.edges.size)
}

data Block { start: Size, end: Size }

data FlowGraph { blocks: List<Block>, edges: List<Edge> }

fn FlowGraph.outside(self) -> Size { @blocks.size }

fn FlowGraph.node_count(self) -> Size { @blocks.size + 1 }

fn FlowGraph.pairs(self) -> List<(Int, Int)> { @edges.map(edge => (Int(edge.from), Int(edge.to))) }

fn FlowGraph.directed(self) -> Network {
  Network.from_edges(@node_count(), @pairs()) else panic("the assembler limits the code's size")
}

fn split(code: Code) -> FlowGraph {
  starts_block = find_block_starts(code)
  var blocks = List<Block>(), block_at = List<u32>(), start = 0
  for index in 0..code.instructions.size {
    block_at.push(u32(blocks.size))
    if starts_block[index + 1] {
      blocks.push(Block { start, end: index + 1 })
      start = index + 1
    }
  }

  edges = connect(code, blocks, block_at)
  var flow = FlowGraph { blocks, edges }
  is_reachable = flow.directed().graph.reached([flow.outside()])
  flow.edges.retain(edge => is_reachable[edge.from])
  flow
}

fn find_block_starts(code: Code) -> List<Bool> {
  var starts_block = List.filled(code.instructions.size + 1, false)
  for index, instruction in code.instructions {
    match instruction {
      :jump(target) | :branch(_, _, _, target) => {
        starts_block[target] = true
        starts_block[index + 1] = true
      }
      :call(_) | :leave | :halt => starts_block[index + 1] = true
      :set(..) | :compute(..) | :load(..) | :store(..) => {}
    }
  }

  starts_block
}

fn connect(code: Code, blocks: [Block], block_at: [u32]) -> List<Edge> {
  outside = u32(blocks.size)
  var edges =
    code.routines.map(routine => Edge { from: outside, to: block_at[routine.start], kind: :enter })
  for index, block in blocks {
    from = u32(index)
    last = code.instructions[block.end - 1]
    if last is :jump(target) | :branch(_, _, _, target) {
      edges.push(Edge { from, to: block_at[target], kind: :jump })
    }

    if last is :leave { edges.push(Edge { from, to: outside, kind: :leave }) }
    if last.can_fall_through() { edges.push(Edge { from, to: from + 1, kind: :fall_through }) }
  }

  edges
}

type Loops { is_header: List<Bool>, enclosing: List<Size> }

fn Loops.is_header(self, node: Size) -> Bool { @is_header[node] }

fn Loops.innermost(self, node: Size) -> Size {
  if @is_header[node] { node } else { @enclosing[node] }
}

fn Loops.is_exit(self, from: Size, to: Size) -> Bool {
  to != @innermost(from) and @enclosing[to] != @innermost(from)
}

fn find_loops(directed: Graph, root: Size, postorder: [u32]) -> Loops {
  size = directed.node_count
  dominators = directed.dominators(root)
  predecessors = directed.reversed()
  var loops = Loops { is_header: List.filled(size, false), enclosing: List.filled(size, root) }
  var merged = UnionFind.new(), header_of_set = List<Size>.filled_by(size, node => node)
  var pending = List<u32>()
  for header in postorder {
    if header == root { continue }
    for from in predecessors.successors(header) {
      if dominators.dominates(header, from) { pending.push(from) }
    }

    loops.is_header[header] = not pending.is_empty()
    while pending.pop() is some(node) {
      member = header_of_set[merged.find(node)]
      if not merged.union(header, member) { continue }
      header_of_set[merged.find(header)] = header
      loops.enclosing[member] = header
      pending.extend(predecessors.successors(member))
    }
  }

  loops
}

const passes_per_loop = 10.0

const halt_chance = 0.01

const max_frequency = 1e30

fn guess_weights(flow: FlowGraph) -> List<u32> {
  guess_frequencies(flow).map(frequency => F32(frequency).bits())
}

fn guess_frequencies(flow: FlowGraph) -> List<F64> {
  network = flow.directed()
  postorder = network.graph.postorder([flow.outside()])
  loops = find_loops(network.graph, flow.outside(), postorder)
  var exit_counts = List.filled(flow.node_count(), 0)
  for edge in flow.edges {
    if loops.is_exit(edge.from, edge.to) and not halts(network, edge.to) {
      exit_counts[loops.innermost(edge.from)] += 1
    }
  }

  var arrivals = List.filled(flow.node_count(), 0.0)
  var frequencies = List.filled(flow.edges.size, 0.0)
  var is_done = List.filled(flow.node_count(), false)
  for node in reverse postorder {
    is_done[node] = true
    edges = network.out_edges(node)
    targets = network.successors(node)
    passes = if loops.is_header(node) { passes_per_loop } else { 1.0 }
    total = if node == flow.outside() { 1.0 } else { min(arrivals[node] * passes, max_frequency) }
    for edge in edges { frequencies[edge] = total }

    if node != flow.outside() and targets.size == 2 {
      header = loops.innermost(node)
      (rare, frequency) = if targets.find_where(to => halts(network, to)) is some(way) {
        (way, total * halt_chance)
      } else if targets.find_where(to => loops.is_exit(node, to)) is some(way) {
        (way, min(arrivals[header] / F64(exit_counts[header]), total / 2.0))
      } else {
        (0, total / 2.0)
      }

      frequencies[edges[rare]] = frequency
      frequencies[edges[1 - rare]] = total - frequency
    }

    for way, to in targets {
      if not is_done[to] { arrivals[to] += frequencies[edges[way]] }
    }
  }

  frequencies
}

fn halts(network: Network, node: Size) -> Bool { network.successors(node).is_empty() }
