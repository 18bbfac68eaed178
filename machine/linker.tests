import random
import ../flow/blocks { Edge, split }
import ../tests/model { Tally }
import ../tests/samples
import ./assembler { assemble }
import ./handlers { dispatch }
import ./interpreter { Limits, Machine, run }
import ./ops { Opcode }

fn opcodes(executable: Executable) -> List<Opcode> {
  var found = List<Opcode>(), at = 0
  while at < executable.bytes.size - window_size {
    dispatch(executable.bytes.load_le16(at), opcode => {
      found.push(opcode)
      at += opcode.size
    })
  }

  found
}

test "only the counted edges add to the work of a run" {
  assembled = assemble("routine f\nagain:\nif r1 < 5 goto again\nreturn")
  flow = split(assembled)
  expect flow.edges.map(edge => edge.kind) == [:enter, :jump, :fall_through, :leave]
  expect opcodes(link(assembled, flow, [])) == [:if_less_constant, :leave]
  expect opcodes(link(assembled, flow, [1, 3])) == [:counted_if_less_constant, :counted_leave]
  expect opcodes(link(assembled, flow, [0, 2])) == [:count, :if_less_constant, :count, :leave]
}

// How often the plain machine took an edge, given the lines that it never finished.
fn times_taken(
  edge: Edge,
  assembled: Code,
  flow: FlowGraph,
  tally: Tally,
  unfinished: [Int],
) -> Int {
  if edge.kind == :enter {
    start = flow.blocks[edge.to].start
    return assembled.routines
      .filter(routine => routine.start == start)
      .sum(routine => tally.entered.get(routine.name) else 0)
  }

  last = flow.blocks[edge.from].end - 1
  line = assembled.lines[last]
  if assembled.instructions[last] is :branch(..) {
    return (if edge.kind == :jump { tally.jumped.get(line) } else { tally.fell_through.get(line) })
      else 0
  }

  (tally.reached.get(line) else 0) - unfinished.count(each => each == line)
}

test "a counter on any edge counts it, and changes nothing else" (seed: u64) {
  var rng = random.new(seed)
  for _ in 0..20 {
    source = samples.random_source(edit rng)
    assembled = assemble(source)
    flow = split(assembled)
    all_edges = List.filled_by(flow.edges.size, index => u32(index))
    counted = rng.sample(all_edges, rng.below(all_edges.size + 1))

    var model = samples.random_model(edit rng), tally = Tally {}
    var machine = Machine { memory: model.memory }
    machine.registers.copy_from(model.registers)
    limits = Limits { fuel: model.fuel, call_depth: model.call_depth }
    ending = run(link(assembled, flow, counted), 0, edit machine, limits)

    expect ending.outcome.name == model.run(source, "f0", edit tally)
    expect machine.registers[..] == model.registers and machine.memory == model.memory
    expect ending.unfinished.map(instruction => assembled.lines[instruction]) == model.waiting_lines
    for counter, edge in counted {
      expect ending.counters[counter]
        == times_taken(flow.edges[edge], assembled, flow, tally, model.waiting_lines)
    }
  }
}
