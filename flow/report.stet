// Turns a few counters into the count of every routine, block, line and branch.
part report_rules

import ../machine/interpreter { Count }
import ../machine/ops { LinkedRoutine }
import ../machine/rising { Rising }
import ./blocks { Edge, EdgeKind }
import ./counts { Counts, CountsError }
import ./plan { Plan }
import ./routine_graph { RoutineGraph, rebuild }
import ./solver { max_flow, net_outflow, solution_is_exact, solve, total_magnitude }

// How many times a routine was called or run.
pub data RoutineCount { name: Text, count: Count }

// How many times a block was entered. A run may have stopped before the block's last line.
pub data BlockCount { first_line: Int, last_line: Int, count: Count }

// How many times an instruction was reached, even if the run stopped on it.
pub data LineCount { line: Int, count: Count }

// How many times an `if` went each way.
pub data BranchCount { line: Int, jumped: Count, fell_through: Count }

pub type Direction = jump | fall_through
pub data UntakenBranch { line: Int, direction: Direction }

// Each list is in the order of the source, and has the code that never ran too.
pub data Report {
  routines: List<RoutineCount> = [],
  blocks: List<BlockCount> = [],
  lines: List<LineCount> = [],
  branches: List<BranchCount> = [],
}

// The ways that no run went. An `if` that was never reached is here twice.
pub fn Report.untaken_branches(self) -> List<UntakenBranch> {
  claim never panics
  claim every way: UntakenBranch {
    result.has(way) == any branch in @branches {
      branch.line == way.line
        and (if way.direction == :jump { branch.jumped } else { branch.fell_through }) == 0
    }
  }

  var untaken = List<UntakenBranch>()
  for branch in @branches {
    if branch.jumped == 0 {
      untaken.push(UntakenBranch { line: branch.line, direction: :jump })
    }

    if branch.fell_through == 0 {
      untaken.push(UntakenBranch { line: branch.line, direction: :fall_through })
    }
  }

  untaken
}

// The flow through one node.
data Traffic { arrived: i128 = 0, jumped: i128 = 0, fell_through: i128 = 0 }

// Each routine is solved by itself, since its graph only touches the others at the outside.
pub fn make_report(
  names: [Text],
  lines: Rising,
  plan: Plan,
  linked: [LinkedRoutine],
  counts: Counts,
) -> Report fails CountsError {
  require counts.counters.size == plan.counter_count
  claim never fails :different_code
  claim if succeeds { covers(result, names.size, plan) }
  claim if succeeds {
    every routine in 0..names.size {
      if rebuild(plan, linked, lines.size(), routine) returns graph {
        is_exact_for(result, routine, graph, plan, counts)
      }
    }
  }

  spec is_real = (every instruction, _ in counts.stops { instruction < lines.size() })
    and every routine in 0..names.size {
      if rebuild(plan, linked, lines.size(), routine) returns graph {
        is_possible(graph, plan, counts)
      }
    }

  claim if is_real { succeeds }

  marks = mark_stops(counts, lines.size())
  var report = Report {}
  report.routines.reserve_exact(names.size)
  report.blocks.reserve_exact(plan.blocks.size)
  report.lines.reserve_exact(lines.size())
  report.branches.reserve_exact(plan.blocks.count(block => block.exit == :branch))

  // This waits until every routine is solved, since a negative flow in any is reported before it.
  var problem: CountsError? = none
  for index, name in names {
    invariant problem != :different_code
    invariant if is_real { problem is none }
    invariant if problem is none { covers(report, index, plan) }
    invariant if problem is none {
      every routine in 0..index {
        if rebuild(plan, linked, lines.size(), routine) returns done {
          is_exact_for(report, routine, done, plan, counts)
        }
      }
    }

    graph = rebuild(plan, linked, lines.size(), index)
    stopped = stops_by_node(graph, plan, marks, counts)
    flows = flows_of(graph, proof_only(plan), counts, stopped)
    prove if is_real {
      could_give(flows, graph, plan, counts) and can_be_shown(flows, graph)
    }

    // What stops in a block, or leaves it in either way, is part of what entered it.
    prove every node in 0..graph.block_count {
      if is_real {
        stopped[node] <= flow_into(graph.edges, flows, flows.size, node)
          and flow_from(graph.edges, flows, flows.size, node, :jump) <= Int.max_value()
          and flow_from(graph.edges, flows, flows.size, node, :fall_through) <= Int.max_value()
      }
    } by {
      part_of_outflow(graph.edges, flows, node, :jump)
      part_of_outflow(graph.edges, flows, node, :fall_through)  // The same goes for the other way.
    }

    traffic = add_up(graph, flows)
    if flows[0] > Int.max_value() { problem = :too_large }
    if problem is none {
      problem = first_problem(traffic[..graph.block_count], stopped)
    }

    if problem is not none { continue }

    report.routines.push(RoutineCount { name, count: Count(flows[0]) })
    report.add_blocks(graph, plan, lines, traffic, marks, counts)
    prove report.shows(index, graph, plan, flows, counts)
  }

  if problem is some(error) { fail error }
  report
}

// Says of each instruction whether a run left it unfinished. Few were, so this saves most lookups.
fn mark_stops(counts: Counts, instruction_count: Size) -> List<Bool> fails CountsError {
  claim (fails :damaged) == any instruction, _ in counts.stops { instruction >= instruction_count }
  claim fails :damaged
    or (succeeds and result.size == instruction_count and marks_stops(result, counts))

  var marks = List.filled(instruction_count, false)
  for instruction, _ in counts.stops {
    // Just the stops that have been visited are marked.
    invariant every each in 0..marks.size {
      marks[each] == (stops_on(counts, each) > 0 and not _rest.has(u32(each)))
    }

    if instruction >= instruction_count { fail :damaged }
    marks[instruction] = true
  }

  marks
}

fn stops_by_node(graph: RoutineGraph, plan: Plan, marks: [Bool], counts: Counts) -> List<i128> {
  proved require graph.is_part_of(plan, marks.size), marks_stops(marks, counts)
  claim never panics
  claim sums_stops(result, graph, plan, counts)

  var stopped = List.filled(Int(graph.block_count) + 1, i128(0))
  for node in 0..graph.block_count {
    invariant total_magnitude(stopped)
      <= instructions_before(plan, graph.first_block + node) * (1 << 63)

    block = Int(graph.first_block) + node
    stopped[node] = add_stops(marks, plan.start_of(block), plan.blocks[block].end, counts)
  }

  stopped
}

inline fn add_stops(marks: [Bool], start: u32, end: u32, counts: Counts) -> i128 {
  proved require start <= end <= marks.size, marks_stops(marks, counts)
  claim result == stops_between(counts, start, end)

  var total = i128(0)
  for instruction in start..end {
    if marks[instruction] { total += counts.stops[u32(instruction)] }
  }

  total
}

fn flows_of(
  graph: RoutineGraph,
  plan: ProofOnly<Plan>,
  counts: Counts,
  stopped: [i128],
) -> List<i128> {
  proved require sums_stops(stopped, graph, plan, counts)
  proved require every counter in graph.counters { counter < counts.counters.size }
  claim never panics
  claim result.size == graph.edges.size and every amount in result { amount <= max_flow }
  claim every actual: List<i128> {
    if could_give(actual, graph, plan, counts) { result == actual }
  }

  counters = graph.counters.map(counter => counts.counters[counter])
  flows = solve(graph.edges, graph.tree, counters, stopped)
  prove every actual: List<i128> {
    if could_give(actual, graph, plan, counts) { flows == actual }
  } by {
    solution_is_exact(actual, graph.edges, graph.tree, counters, stopped)
  }

  flows
}

fn add_up(graph: RoutineGraph, flows: [i128]) -> List<Traffic> fails CountsError {
  proved require flows.size == graph.edges.size, every amount in flows { amount <= max_flow }
  claim never panics
  claim if succeeds {
    every each in result { each.is_within(graph.edges.size * max_flow) }
  }

  claim (fails :damaged) == flows.any(amount => amount < 0)
  claim fails :damaged or (succeeds and adds_up(result, graph, flows, flows.size))

  var traffic = List.filled(Int(graph.block_count) + 1, Traffic {})
  for index, edge in graph.edges {
    invariant adds_up(traffic, graph, flows, index)
    invariant every each in traffic { each.is_within(index * max_flow) }

    amount = flows[index]
    if amount < 0 { fail :damaged }
    traffic[edge.to].arrived += amount
    if edge.kind == :jump { traffic[edge.from].jumped += amount }
    if edge.kind == :fall_through { traffic[edge.from].fell_through += amount }
  }

  traffic
}

fn first_problem(traffic: [Traffic], stopped: [i128]) -> CountsError? {
  proved require traffic.size <= stopped.size
  claim result != :different_code
  claim (result is none)
    == every node, each in traffic { each.fits() and stopped[node] <= each.arrived }

  for node, each in traffic {
    if each.arrived > Int.max_value() { return :too_large }
    if each.arrived < stopped[node] { return :damaged }
    if max(each.jumped, each.fell_through) > Int.max_value() { return :too_large }
  }

  none
}

fn Report.add_blocks(
  edit self,
  graph: RoutineGraph,
  plan: Plan,
  lines: Rising,
  traffic: [Traffic],
  marks: [Bool],
  counts: Counts,
) {
  proved require graph.is_part_of(plan, marks.size), marks_stops(marks, counts)
  proved require @ends_before(graph.first_block, plan), graph.block_count <= traffic.size
  proved require marks.size == lines.size()
  proved require every node in 0..graph.block_count {
    traffic[node].can_be_shown(graph.first_block + node, plan, counts)
  }

  claim never panics
  claim @extends(old self) and @routines == old @routines
  claim @ends_before(graph.first_block + graph.block_count, plan)
  claim every node in 0..graph.block_count {
    @shows_traffic(graph.first_block + node, traffic[node], plan, counts)
  }

  for node in 0..graph.block_count {
    @add_block(Int(graph.first_block) + node, plan, lines, traffic[node], marks, counts)
  }
}

inline fn Report.add_block(
  edit self,
  block: Size,
  plan: Plan,
  lines: Rising,
  traffic: Traffic,
  marks: [Bool],
  counts: Counts,
) {
  proved require block < plan.blocks.size,
    plan.start_of(block) < plan.blocks[block].end <= marks.size
  proved require @ends_before(block, plan), marks_stops(marks, counts), marks.size == lines.size()
  proved require traffic.can_be_shown(block, plan, counts)
  claim never panics
  claim @extends(old self) and @routines == old @routines
  claim @ends_before(block + 1, plan)
  claim @shows_traffic(block, traffic, plan, counts)

  start = plan.start_of(block)
  end = plan.blocks[block].end
  last_line = lines.at(end - 1)
  var count = Count(traffic.arrived)
  @blocks.push(BlockCount { first_line: lines.at(start), last_line, count })
  for instruction in start..end {
    invariant @lines.size == instruction and (old @lines).is_prefix_of(@lines)
    invariant count == traffic.arrived - stops_between(counts, start, instruction)
    invariant every done in start..instruction {
      @lines[done].count == traffic.arrived - stops_between(counts, start, done)
    }

    @lines.push(LineCount { line: lines.at(instruction), count })
    if marks[instruction] { count -= counts.stops[u32(instruction)] }
  }

  if plan.blocks[block].exit == :branch {
    @branches.push(BranchCount {
      line: last_line,
      jumped: Count(traffic.jumped),
      fell_through: Count(traffic.fell_through),
    })
  }
}
