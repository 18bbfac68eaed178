// Decides which edges get counters, one routine at a time.
import parallel
import ../machine/code { Code, Routine }
import ./blocks { Block, Edge, FlowGraph, edges_of, split }
import ./tree { outside_heaviest_tree }
import ./weights { guess_weights }

// Every routine's blocks, end to end, and where each routine's end. The counters on the ways into
// routines are numbered first, and then the others, all in the order of their edges.
pub data Plan {
  blocks: List<Block> = [],
  routine_ends: List<u32> = [],
  edge_count: Size = 0,
  counter_count: Size = 0,
  entry_counter_count: Size = 0,
}

// This many routines are enough work to be worth giving to another core.
const batch_size = 128

// Counts just the edges outside a tree of those that are likely to be busiest.
pub fn few_counters(flow: FlowGraph) -> List<Bool> {
  outside_heaviest_tree(flow, guess_weights(flow))
}

// `choose` says of each of a routine's edges whether it gets a counter.
pub fn make_plan(code: Code, choose: pure fn(FlowGraph) -> List<Bool>) -> Plan {
  parts = parallel.map(code.routines.chunks(batch_size).list(), routines => {
    var part = Plan {}
    for routine in routines {
      flow = split(code, routine)
      part.add_routine(flow, choose(flow))
    }

    part
  })

  var plan = Plan {}
  plan.blocks.reserve_exact(parts.sum(part => part.blocks.size))
  for part in take parts {
    for end in part.routine_ends { plan.routine_ends.push(u32(plan.blocks.size + end)) }
    plan.blocks.extend(part.blocks)
    plan.edge_count += part.edge_count
    plan.counter_count += part.counter_count
    plan.entry_counter_count += part.entry_counter_count
  }

  plan
}

fn Plan.add_routine(edit self, flow: FlowGraph, is_counted: [Bool]) {
  start = @blocks.size
  @blocks.extend(flow.blocks)
  @routine_ends.push(u32(@blocks.size))
  for index, edge in flow.edges {
    if is_counted[index] { @blocks[start + edge.owner()].add_counter(edge.kind) }
  }

  @edge_count += flow.edges.size
  @counter_count += is_counted.count(each => each)
  @entry_counter_count += Int(is_counted[0])
}

pub fn Plan.first_block(self, routine: Size) -> u32 {
  if routine == 0 { 0 } else { @routine_ends[routine - 1] }
}

pub spec fn Plan.blocks_before(self, routine: Int) -> Int { @routine_ends.get(routine - 1) else 0 }

// A block's first instruction.
pub fn Plan.start_of(self, block: Size) -> u32 { @blocks.get(block - 1)?.end else 0 }

pub fn Plan.blocks_of(self, routine: Size) -> [Block] {
  @blocks[@first_block(routine)..@routine_ends[routine]]
}

// The edge of each counter, in one graph of the whole program, where node n is `blocks[n]`.
pub fn Plan.counted_edges(self) -> List<Edge> {
  outside = u32(@blocks.size)
  var entries = List<Edge>(), others = List<Edge>()
  for routine in 0..@routine_ends.size {
    first = @first_block(routine)
    for index, block in @blocks_of(routine) {
      from = first + u32(index)
      if block.counted == 0 { continue }
      if block.counts(:enter) { entries.push(Edge { from: outside, to: from, kind: :enter }) }
      if block.counts(:jump) {
        others.push(Edge { from, to: first + block.target, kind: :jump })
      }

      if block.counts(:leave) { others.push(Edge { from, to: outside, kind: :leave }) }
      if block.counts(:fall_through) {
        others.push(Edge { from, to: from + 1, kind: :fall_through })
      }
    }
  }

  entries.append(others)
  entries
}
