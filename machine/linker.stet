// Lays code out as ops, with a counter on each of the given edges. The other edges cost nothing.
import ../flow/blocks { FlowGraph }
import ./code { Code }
import ./ops { Executable, Op, lower }

// The counters on the ways into and out of one block.
data BlockCounters {
  enter: u32? = none,
  jump: u32? = none,
  fall_through: u32? = none,
  leave: u32? = none,
}

// Counter n counts the edge whose index is counted_edges[n].
pub fn link(code: Code, flow: FlowGraph, counted_edges: [u32]) -> Executable {
  counters = counters_by_block(flow, counted_edges)
  var executable = Executable {
    ops: [],
    origins: [],
    entries: [],
    counter_count: counted_edges.size,
  }

  // A call goes through its routine's entry counter, and a jump to the same instruction doesn't.
  var addresses = List<u32>()
  for index, block in flow.blocks {
    if code.routines.get(executable.entries.size)?.start == block.start {
      executable.entries.push(u32(executable.ops.size))
    }

    add_count(edit executable, counters[index].enter, block.start)
    for instruction in block.start..block.end {
      addresses.push(u32(executable.ops.size))
      if instruction == block.end - 1 {
        add_count(edit executable, counters[index].leave, instruction)
      }

      executable.add(lower(code.instructions[instruction]), instruction)
    }

    add_count(edit executable, counters[index].fall_through, block.end - 1)
  }

  for index, block in flow.blocks {
    set_target(edit executable, code, addresses, block.end - 1, counters[index].jump)
  }

  executable
}

fn counters_by_block(flow: FlowGraph, counted_edges: [u32]) -> List<BlockCounters> {
  var counters = List.filled(flow.blocks.size, BlockCounters {})
  for index, edge_index in counted_edges {
    edge = flow.edges[edge_index]
    counter = u32(index)
    match edge.kind {
      :enter => counters[edge.to].enter = counter
      :jump => counters[edge.from].jump = counter
      :fall_through => counters[edge.from].fall_through = counter
      :leave => counters[edge.from].leave = counter
    }
  }

  counters
}

fn add_count(edit executable: Executable, counter: u32?, origin: Size) {
  if counter is some(constant) { executable.add(Op { opcode: :count, constant }, origin) }
}

// Tells a call, a jump or a branch where it goes, and gives the jump its counter if it has one.
fn set_target(
  edit executable: Executable,
  code: Code,
  addresses: [u32],
  instruction: Size,
  counter: u32?,
) {
  at = addresses[instruction]
  match (code.instructions[instruction], counter) {
    (:call(routine), _) => executable.ops[at].target = executable.entries[routine]
    (:jump(to), some(constant)) => {
      executable.ops[at] = Op { opcode: :counted_jump, target: addresses[to], constant }
    }
    (:branch(_, _, _, to), some(constant)) => {
      executable.ops[at].target = u32(executable.ops.size)
      executable.add(Op { opcode: :detour, target: addresses[to], constant }, instruction)
    }
    (:jump(to) | :branch(_, _, _, to), none) => executable.ops[at].target = addresses[to]
    else => {}
  }
}
