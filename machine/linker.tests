import random
import ../flow/blocks { Edge, split }
import ../flow/plan { make_plan }
import ../tests/helpers { limits_of, machine_of }
import ../tests/model { Model, Tally }
import ../tests/samples
import ./assembler { assemble }
import ./code { Comparison, Operator }
import ./handlers { opcodes_of }
import ./interpreter { Count, run }
import ./ops { Opcode }

fn opcodes(executable: Executable) -> List<Opcode> {
  var found = List<Opcode>(), at = 0
  while at < executable.bytes.size - window_size {
    (first, last) = opcodes_of(executable.bytes.load_le16(at))
    opcode = first else last
    found.push(opcode)
    at += opcode.size
  }

  found
}

test "only the counted edges add to the work of a run" {
  assembled = assemble("routine f\nagain:\nif r1 < 5 goto again\nreturn")
  expect split(assembled, assembled.routines[0]).edges.map(edge => edge.kind)
    == [:enter, :jump, :fall_through, :leave]

  (is_counted, expected) = each<(List<Bool>, List<Opcode>)>(
    ([false, false, false, false], [:if_less_constant, :leave]),
    ([false, true, false, true], [:counted_if_less_constant, :counted_leave]),
    ([true, false, true, false], [:count, :if_less_constant, :count, :leave]),
  )

  expect opcodes(link(assembled, make_plan(assembled, _ => copy is_counted))) == expected
}

// How often the plain machine took an edge, given the lines that it never finished.
fn times_taken(edge: Edge, assembled: Code, plan: Plan, tally: Tally, unfinished: [Int]) -> Int {
  if edge.kind == :enter {
    start = Int(plan.blocks.get(Int(edge.to) - 1)?.end else 0)
    return assembled.routines
      .filter(routine => routine.start == start)
      .sum(routine => tally.entered.get(routine.name) else 0)
  }

  last = plan.blocks[edge.from].end - 1
  line = assembled.lines.at(last)
  if assembled.instructions[last] is :branch(..) {
    return (if edge.kind == :jump { tally.jumped.get(line) } else { tally.fell_through.get(line) })
      else 0
  }

  (tally.reached.get(line) else 0) - unfinished.count(each => each == line)
}

// Gives each edge this chance of having a counter, and expects a run to do what the plain machine
// does.
fn expect_direct_counts(
  source: Str,
  chance: F64,
  seed: u64,
  take model: Model,
  calls_to_note: Size = 0,
) {
  assembled = assemble(source)
  plan = make_plan(assembled, flow => {
    var rng = random.new(seed ^ u64(flow.blocks[0].end))
    flow.edges.map(_ => rng.chance(chance))
  })

  var machine = machine_of(model), tally = Tally {}
  limits = limits_of(model)
  var counters = List<Count>.filled(plan.counter_count, 0)
  ending =
    run(link(assembled, plan), 0, edit machine, limits, edit counters, calls_to_note: calls_to_note)

  expect ending.outcome.name == model.run(source, "f0", edit tally)
  expect machine.registers[..] == model.registers and machine.memory == model.memory
  expect ending.unfinished.map(instruction => assembled.lines.at(instruction))
    == model.waiting_lines
  for counter, edge in plan.counted_edges() {
    expect counters[counter] == times_taken(edge, assembled, plan, tally, model.waiting_lines)
  }

  calls = tally.entered.values().sum() - 1
  expect (ending.touched is not none) == (calls < calls_to_note)
  if ending.touched is some(touched) {
    // With any others in the list, a merge's work would grow with code that the run skipped.
    expect touched == List.filled_by(counters.size, at => u32(at)).filter(at => counters[at] > 0)
  }
}

test "a counter on any edge counts it and changes nothing else, whether or not calls are noted" (
  seed: u64,
) {
  var rng = random.new(seed)
  for _ in 0..20 {
    source = samples.random_source(edit rng)
    expect_direct_counts(source, rng.float(), seed, samples.random_model(edit rng), rng.below(8))
  }
}

test "each of the sixteen registers keeps its own value" (seed: u64) {
  var rng = random.new(seed)
  for _ in 0..10 {
    source = samples.wide_source(edit rng, 6)
    expect_direct_counts(source, rng.float(), seed, samples.random_model(edit rng), rng.below(8))
  }
}

test "a short run lists just the counters that it added to, however large its routines are" (
  seed: u64,
) {
  var rng = random.new(seed)
  var source = ""
  for routine in 0..2 {
    size = 1 + rng.below(400)
    source.add("routine f{routine}\n")
    for at in 0..size {
      label = "at{at + 1 + rng.below(min(size - at, [1, 300][rng.below(2)]))}"
      source.add("at{at}:\nif r{rng.below(16)} < 3 goto {label}\n")
    }

    source.add("at{size}:\n{if routine == 0 { "call f1\n" } else { "" }}return\n")
  }

  expect_direct_counts(source, rng.float(), seed, samples.random_model(edit rng), 8)
}

// One line for each opcode. A label that's jumped to puts a count there, if edges are counted.
fn every_kind_of_line() -> List<Text> {
  var lines: List<Text> = ["r1 = 5000000000", "r1 = [r2]", "[r1] = r2", "middle:"]
  lines.extend(["goto end", "call f1", "return", "halt"])
  for right in ["r2", "3"] {
    for operator in Operator.all { lines.push("r1 = r1 {operator.symbol} {right}") }
    for comparison in Comparison.all { lines.push("if r1 {comparison.symbol} {right} goto end") }
  }

  lines
}

test "any op can follow any other, with or without counters" {
  set_time_limit(120s)
  var rng = random.new(1)
  first = each(every_kind_of_line())
  for second in every_kind_of_line() {
    source = "routine f0\n{first.replace("middle", "start")}\n{second}\nr3 = 1\nend:\nreturn\n"
      + (if first == "middle:" { "goto start\n" } else { "" })
      + (if second == "middle:" { "goto middle\n" } else { "" })
      + "routine f1\nreturn"
    for chance in [0.0, 1.0] {
      expect_direct_counts(source, chance, 1, samples.random_model(edit rng))
    }
  }
}
