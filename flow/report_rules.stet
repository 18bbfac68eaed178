// What it means for a report to be right. None of this is compiled.
part of report

// Whichever counts of a routine's edges these counters and stops came from, the report shows those.
pub spec fn is_exact_for(
  report: Report,
  routine: Int,
  graph: RoutineGraph,
  plan: Plan,
  counts: Counts,
) -> Bool {
  opaque

  every actual: List<i128> {
    if could_give(actual, graph, plan, counts) {
      report.shows(routine, graph, plan, actual, counts)
    }
  }
}

// Each counter holds its edge's count, and whatever enters a block leaves it or stops in it.
spec fn could_give(flows: [i128], graph: RoutineGraph, plan: Plan, counts: Counts) -> Bool {
  flows.size == graph.edges.size
    and (every i, edge in graph.tree.counted {
      graph.counters.get(i) is some(counter)
        and counts.counters.get(counter) is some(count)
        and flows.get(edge) is some(amount)
        and amount == count
    })
    and every node in 0..graph.block_count {
      stops_in(counts, plan, graph.first_block + node) + net_outflow(flows, graph.edges, node) == 0
    }
}

// Some counts of the routine's edges give these counters and stops, and fit in a report.
pub spec fn is_possible(graph: RoutineGraph, plan: Plan, counts: Counts) -> Bool {
  opaque

  any actual: List<i128> {
    could_give(actual, graph, plan, counts) and can_be_shown(actual, graph)
  }
}

spec fn can_be_shown(flows: [i128], graph: RoutineGraph) -> Bool {
  (every amount in flows { 0 <= amount <= Int.max_value() })
    and every node in 0..graph.block_count {
      flow_into(graph.edges, flows, flows.size, node) <= Int.max_value()
    }
}

// Edge 0 is the way into the routine.
spec fn Report.shows(
  self,
  routine: Int,
  graph: RoutineGraph,
  plan: Plan,
  flows: [i128],
  counts: Counts,
) -> Bool {
  @routines.get(routine) is some(shown)
    and flows.size > 0
    and shown.count == flows[0]
    and every node in 0..graph.block_count {
      @shows_block(
        graph.first_block + node,
        flow_into(graph.edges, flows, flows.size, node),
        flow_from(graph.edges, flows, flows.size, node, :jump),
        flow_from(graph.edges, flows, flows.size, node, :fall_through),
        plan,
        counts,
      )
    }
}

// A line is reached by all that enters its block, less what stops on the lines before it.
spec fn Report.shows_block(
  self,
  block: Int,
  arrived: Int,
  jumped: Int,
  fell_through: Int,
  plan: Plan,
  counts: Counts,
) -> Bool {
  start = instructions_before(plan, block)
  (@blocks.get(block) is some(shown) and shown.count == arrived)
    and (every instruction in start..instructions_before(plan, block + 1) {
      @lines.get(instruction) is some(line)
        and line.count == arrived - stops_between(counts, start, instruction)
    })
    and if plan.blocks.get(block)?.exit == :branch {
      @branches.get(branches_before(plan, block)) is some(branch)
        and branch.jumped == jumped
        and branch.fell_through == fell_through
    } else {
      true
    }
}

// The report has just an entry for each of the first routines, and for their blocks, lines and ifs.
pub spec fn covers(report: Report, routine_count: Int, plan: Plan) -> Bool {
  report.routines.size == routine_count
    and report.ends_before(plan.blocks_before(routine_count), plan)
}

spec fn Report.ends_before(self, block: Int, plan: Plan) -> Bool {
  @blocks.size == block
    and @lines.size == instructions_before(plan, block)
    and @branches.size == branches_before(plan, block)
}

pub spec fn instructions_before(plan: Plan, block: Int) -> Int {
  plan.blocks.get(block - 1)?.end else 0
}

pub spec fn branches_before(plan: Plan, block: Int) -> Int {
  if 0 <= block <= plan.blocks.size {
    plan.blocks[..block].count(each => each.exit == :branch)
  } else {
    0
  }
}

// These two add up the first `size` edges.
spec fn flow_into(edges: [Edge], flows: [i128], size: Int, node: Int) -> Int {
  range_list(0, size)
    .sum(e => if edges.get(e) is some(edge) and edge.to == node { flows.get(e) else 0 } else { 0 })
}

spec fn flow_from(edges: [Edge], flows: [i128], size: Int, node: Int, kind: EdgeKind) -> Int {
  range_list(0, size)
    .sum(e => if edges.get(e) is some(edge) and edge.from == node and edge.kind == kind {
      flows.get(e) else 0
    } else {
      0
    })
}

spec fn stops_in(counts: Counts, plan: Plan, block: Int) -> Int {
  stops_between(counts, instructions_before(plan, block), instructions_before(plan, block + 1))
}

spec fn stops_between(counts: Counts, start: Int, end: Int) -> Int {
  decreases end - start
  claim 0 <= result <= max(end - start, 0) * (1 << 63)

  if end <= start {
    0
  } else {
    stops_between(counts, start, end - 1) + stops_on(counts, end - 1)
  }
}

spec fn stops_on(counts: Counts, instruction: Int) -> Int {
  if 0 <= instruction <= u32.max_value() { counts.stops_at(u32(instruction)) } else { 0 }
}

// The rest is only for the steps of the proof.

spec fn marks_stops(marks: [Bool], counts: Counts) -> Bool {
  every instruction in 0..marks.size { marks[instruction] == (stops_on(counts, instruction) > 0) }
}

spec fn sums_stops(stopped: [i128], graph: RoutineGraph, plan: Plan, counts: Counts) -> Bool {
  stopped.size == graph.block_count + 1
    and total_magnitude(stopped) <= 1 << 95
    and every node in 0..graph.block_count {
      stopped[node] == stops_in(counts, plan, graph.first_block + node)
    }
}

spec fn adds_up(traffic: [Traffic], graph: RoutineGraph, flows: [i128], size: Int) -> Bool {
  traffic.size == graph.block_count + 1 and every node in 0..traffic.size {
    traffic[node].arrived == flow_into(graph.edges, flows, size, node)
      and traffic[node].jumped == flow_from(graph.edges, flows, size, node, :jump)
      and traffic[node].fell_through == flow_from(graph.edges, flows, size, node, :fall_through)
  }
}

spec fn Traffic.is_within(self, most: Int) -> Bool {
  0 <= @arrived <= most and 0 <= @jumped <= most and 0 <= @fell_through <= most
}

spec fn Traffic.can_be_shown(self, block: Int, plan: Plan, counts: Counts) -> Bool {
  @is_within(Int.max_value()) and stops_in(counts, plan, block) <= @arrived
}

spec fn Traffic.fits(self) -> Bool {
  @arrived <= Int.max_value() and @jumped <= Int.max_value() and @fell_through <= Int.max_value()
}

spec fn Report.shows_traffic(
  self,
  block: Int,
  traffic: Traffic,
  plan: Plan,
  counts: Counts,
) -> Bool {
  @shows_block(block, traffic.arrived, traffic.jumped, traffic.fell_through, plan, counts)
}

spec fn Report.extends(self, before: Report) -> Bool {
  before.routines.is_prefix_of(@routines)
    and before.blocks.is_prefix_of(@blocks)
    and before.lines.is_prefix_of(@lines)
    and before.branches.is_prefix_of(@branches)
}

proof fn part_of_outflow(edges: [Edge], flows: [i128], node: Int, kind: EdgeKind) {
  require flows.size == edges.size, every amount in flows { amount >= 0 }
  claim 0
    <= flow_from(edges, flows, flows.size, node, kind)
    <= net_outflow(flows, edges, node) + flow_into(edges, flows, flows.size, node)
}
