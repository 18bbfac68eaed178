// Lays code out as ops, with a counter on each of the given edges. The other edges cost nothing.
import ../flow/blocks { FlowGraph }
import ./code { Code }
import ./ops { Address, Executable, LinkedRoutine, target_at, window_size }
import ./writer { Writer }

// The counters on the ways into and out of one block.
data BlockCounters {
  enter: u32? = none,
  jump: u32? = none,
  fall_through: u32? = none,
  leave: u32? = none,
}

// Counter n counts the edge whose index is counted_edges[n]. Those are in rising order.
pub fn link(code: Code, flow: FlowGraph, counted_edges: [u32]) -> Executable {
  counters = counters_by_block(flow, counted_edges)
  var output = Writer.new(), routines = List<LinkedRoutine>(), addresses = List<Address>()
  var jumps = List<Size>(), calls = List<Size>()
  var next_counter = u32(counted_edges.count(edge => flow.edges[edge].kind == :enter))
  for index, block in flow.blocks {
    // A call goes through its routine's entry counter, and a jump to the same instruction doesn't.
    if code.routines.get(routines.size)?.start == block.start {
      routines.push(LinkedRoutine {
        entry: output.address(),
        entry_counter: counters[index].enter,
        first_counter: next_counter,
        end_counter: next_counter,
      })
    }

    if counters[index].enter is some(counter) { output.add_count(counter) }
    exit_counter = counters[index].jump else counters[index].leave
    for instruction in block.start..block.end {
      addresses.push(output.address())
      output.add(
        code.instructions[instruction],
        if instruction == block.end - 1 { exit_counter } else { none },
      )
    }

    match code.instructions[block.end - 1] {
      :jump(_) | :branch(..) => jumps.push(output.last_at)
      :call(_) => calls.push(output.last_at)
      else => {}
    }

    if counters[index].fall_through is some(counter) { output.add_count(counter) }
    next_counter += u32(exit_counter is not none) + u32(counters[index].fall_through is not none)
    routines[routines.size - 1].end_counter = next_counter
  }

  var bytes = take output.bytes
  set_targets(edit bytes, jumps, addresses)
  set_targets(edit bytes, calls, routines.map(routine => routine.entry))
  bytes.grow_by(window_size, 0)
  Executable { bytes, addresses, routines, counter_count: counted_edges.size }
}

fn counters_by_block(flow: FlowGraph, counted_edges: [u32]) -> List<BlockCounters> {
  var counters = List.filled(flow.blocks.size, BlockCounters {})
  for index, edge_index in counted_edges {
    edge = flow.edges[edge_index]
    counter = u32(index)
    match edge.kind {
      :enter => counters[edge.to].enter = counter
      :jump => counters[edge.from].jump = counter
      :fall_through => counters[edge.from].fall_through = counter
      :leave => counters[edge.from].leave = counter
    }
  }

  counters
}

// Each of these ops has an index where its target belongs, and gets the address at that index.
fn set_targets(edit bytes: [u8], op_starts: [Size], addresses: [Address]) {
  for start in op_starts {
    bytes.store_le32(start + target_at, addresses[bytes.load_le32(start + target_at)])
  }
}
