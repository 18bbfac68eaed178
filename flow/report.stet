// Turns a few counters into the count of every routine, block, line and branch.
import ../machine/code { Code }
import ../machine/interpreter { Count }
import ./blocks { FlowGraph }
import ./counts { Counts, CountsError }
import ./solver { solve }
import ./tree { SpanningTree }

// How many times a routine was called or run.
pub data RoutineCount { name: Text, count: Count }

// How many times a block was entered. A run may have stopped before the block's last line.
pub data BlockCount { first_line: Int, last_line: Int, count: Count }

// How many times an instruction was reached, even if the run stopped on it.
pub data LineCount { line: Int, count: Count }

// How many times an `if` went each way.
pub data BranchCount { line: Int, jumped: Count, fell_through: Count }

pub type Direction = jump | fall_through
pub data UntakenBranch { line: Int, direction: Direction }

// Each list is in the order of the source, and has the code that never ran too.
pub data Report {
  routines: List<RoutineCount> = [],
  blocks: List<BlockCount> = [],
  lines: List<LineCount> = [],
  branches: List<BranchCount> = [],
}

// The ways that no run went. An `if` that was never reached is here twice.
pub fn Report.untaken_branches(self) -> List<UntakenBranch> {
  var untaken = List<UntakenBranch>()
  for branch in @branches {
    if branch.jumped == 0 {
      untaken.push(UntakenBranch { line: branch.line, direction: :jump })
    }

    if branch.fell_through == 0 {
      untaken.push(UntakenBranch { line: branch.line, direction: :fall_through })
    }
  }

  untaken
}

// The flow through one node. `entered` is just the part of `arrived` that came from outside.
data Traffic { arrived: i128 = 0, entered: i128 = 0, jumped: i128 = 0, fell_through: i128 = 0 }

pub fn make_report(code: Code, flow: FlowGraph, tree: SpanningTree, counts: Counts) -> Report {
  stopped = stops_by_node(code, flow, counts)
  traffic = add_up(flow, solve(flow.edges, tree, counts.counters, stopped))
  var report = Report {}
  for routine in code.routines {
    count = to_count(traffic[flow.block_of(routine.start)].entered)
    report.routines.push(RoutineCount { name: routine.name, count })
  }

  for index, block in flow.blocks {
    last_line = code.lines[block.end - 1]
    var count = to_count(traffic[index].arrived)
    if count < stopped[index] { fail CountsError.damaged }
    report.blocks.push(BlockCount { first_line: code.lines[block.start], last_line, count })
    for instruction in block.start..block.end {
      report.lines.push(LineCount { line: code.lines[instruction], count })
      if stopped[index] > 0 and counts.stops.get(u32(instruction)) is some(stops) { count -= stops }
    }

    if code.instructions[block.end - 1] is :branch(..) {
      report.branches.push(BranchCount {
        line: last_line,
        jumped: to_count(traffic[index].jumped),
        fell_through: to_count(traffic[index].fell_through),
      })
    }
  }

  report
}

fn stops_by_node(code: Code, flow: FlowGraph, counts: Counts) -> List<i128> {
  var stopped = List.filled(flow.node_count(), i128(0))
  for instruction, count in counts.stops {
    if instruction >= code.instructions.size { fail CountsError.damaged }
    stopped[flow.block_of(instruction)] += count
  }

  stopped
}

fn add_up(flow: FlowGraph, flows: [i128]) -> List<Traffic> {
  var traffic = List.filled(flow.node_count(), Traffic {})
  for index, edge in flow.edges {
    amount = flows[index]
    if amount < 0 { fail CountsError.damaged }
    traffic[edge.to].arrived += amount
    match edge.kind {
      :enter => traffic[edge.to].entered = amount
      :jump => traffic[edge.from].jumped = amount
      :fall_through => traffic[edge.from].fell_through = amount
      :leave => {}
    }
  }

  traffic
}

fn to_count(amount: i128) -> Count {
  require amount >= 0

  Count.of(amount) else fail CountsError.too_large
}
