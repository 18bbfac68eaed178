// Turns a few counters into the count of every routine, block, line and branch.
import ../machine/interpreter { Count }
import ../machine/ops { LinkedRoutine }
import ../machine/rising { Rising }
import ./blocks { Block, Edge }
import ./counts { Counts, CountsError, Positive }
import ./plan { Plan }
import ./routine_graph { rebuild }
import ./solver { solve }

// How many times a routine was called or run.
pub data RoutineCount { name: Text, count: Count }

// How many times a block was entered. A run may have stopped before the block's last line.
pub data BlockCount { first_line: Int, last_line: Int, count: Count }

// How many times an instruction was reached, even if the run stopped on it.
pub data LineCount { line: Int, count: Count }

// How many times an `if` went each way.
pub data BranchCount { line: Int, jumped: Count, fell_through: Count }

pub type Direction = jump | fall_through
pub data UntakenBranch { line: Int, direction: Direction }

// Each list is in the order of the source, and has the code that never ran too.
pub data Report {
  routines: List<RoutineCount> = [],
  blocks: List<BlockCount> = [],
  lines: List<LineCount> = [],
  branches: List<BranchCount> = [],
}

// The ways that no run went. An `if` that was never reached is here twice.
pub fn Report.untaken_branches(self) -> List<UntakenBranch> {
  var untaken = List<UntakenBranch>()
  for branch in @branches {
    if branch.jumped == 0 {
      untaken.push(UntakenBranch { line: branch.line, direction: :jump })
    }

    if branch.fell_through == 0 {
      untaken.push(UntakenBranch { line: branch.line, direction: :fall_through })
    }
  }

  untaken
}

// The flow through one node.
data Traffic { arrived: i128 = 0, jumped: i128 = 0, fell_through: i128 = 0 }

// Each routine is solved by itself, since its graph only touches the others at the outside.
// `routines` has their indexes, in rising order.
pub fn make_report(
  routines: Map<Text, Size>,
  lines: Rising,
  plan: Plan,
  linked: [LinkedRoutine],
  counts: Counts,
) -> Report {
  stops = counts.stops.entry_list().sorted_by(entry => entry.key)
  if stops.any(entry => entry.key >= lines.size()) { fail CountsError.damaged }

  var report = Report {}, problems = Problems {}
  report.routines.reserve_exact(routines.size)
  report.blocks.reserve_exact(plan.blocks.size)
  report.lines.reserve_exact(lines.size())
  report.branches.reserve_exact(plan.blocks.count(block => block.exit == :branch))
  var later_stops = stops[..]
  for name, index in routines {
    blocks = plan.blocks_of(index)
    graph = rebuild(plan, linked, lines.size(), index)
    counters = graph.counters.map(counter => counts.counters[counter])
    end = blocks[blocks.size - 1].end
    stop_count = later_stops.find_where(entry => entry.key >= end) else later_stops.size
    own_stops = later_stops[..stop_count]
    later_stops = later_stops[stop_count..]

    stopped = stops_by_node(blocks, own_stops)
    flows = solve(graph.edges, graph.tree, counters, stopped)
    traffic = add_up(graph.edges, flows, blocks.size + 1)
    if flows[0] > Int.max_value() { problems.has_huge_routine = true }
    report.routines.push(RoutineCount { name, count: problems.to_count(flows[0]) })
    report.add_blocks(lines, blocks, traffic, stopped, own_stops, edit problems)
  }

  if problems.has_huge_routine { fail CountsError.too_large }
  if problems.first is some(problem) { fail problem }
  report
}

// These wait until every routine is solved, since a negative flow in any is reported before them.
data Problems { has_huge_routine: Bool = false, first: CountsError? = none }

fn Problems.add(edit self, problem: CountsError) {
  if @first is none { @first = problem }
}

// After a problem the report is thrown away, so its counts don't matter.
fn Problems.to_count(edit self, amount: i128) -> Count {
  Count.of(amount) else {
    @add(:too_large)
    return 0
  }
}

// How often runs left an instruction unfinished.
type Stops = MapEntry<u32, Positive>

fn stops_by_node(blocks: [Block], stops: [Stops]) -> List<i128> {
  var stopped = List.filled(blocks.size + 1, i128(0))
  for entry in stops {
    stopped[blocks.partition_point(block => block.end <= entry.key)] += entry.value
  }

  stopped
}

fn add_up(edges: [Edge], flows: [i128], node_count: Size) -> List<Traffic> {
  var traffic = List.filled(node_count, Traffic {})
  for index, edge in edges {
    amount = flows[index]
    if amount < 0 { fail CountsError.damaged }
    traffic[edge.to].arrived += amount
    if edge.kind == :jump { traffic[edge.from].jumped = amount }
    if edge.kind == :fall_through { traffic[edge.from].fell_through = amount }
  }

  traffic
}

fn Report.add_blocks(
  edit self,
  lines: Rising,
  blocks: [Block],
  traffic: [Traffic],
  stopped: [i128],
  stops: [Stops],
  edit problems: Problems,
) {
  var next_stop = 0
  for index, block in blocks {
    start = @lines.size
    last_line = lines.at(block.end - 1)
    var count = problems.to_count(traffic[index].arrived)
    if count < stopped[index] { problems.add(:damaged) }
    if problems.first is not none { return }
    @blocks.push(BlockCount { first_line: lines.at(start), last_line, count })
    for instruction in start..block.end {
      @lines.push(LineCount { line: lines.at(instruction), count })
      if stops.get(next_stop) is some(entry) and entry.key == instruction {
        count -= entry.value
        next_stop += 1
      }
    }

    if block.exit == :branch {
      @branches.push(BranchCount {
        line: last_line,
        jumped: problems.to_count(traffic[index].jumped),
        fell_through: problems.to_count(traffic[index].fell_through),
      })
    }
  }
}
