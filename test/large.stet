// Takes programs of a million instructions, in the shapes most likely to be slow, through each
// step. An argument sets another size. Each shape adds 1 to r0 in some lines, which checks their
// counts.
import coverage { Counts, Limits, Machine, Outcome, Program }

const add_one = "r0 = r0 + 1"

type Shape = diamonds | nested_loops | one_target | call_chain | recursion

fn source_of(shape: Shape, instructions: Size) -> Text {
  n = instructions / 2
  var source = "routine f0\n"
  for i in 0..n {
    match shape {
      :diamonds => source.add("if r1 > {i} goto a{i}\n{add_one}\na{i}:\n")
      :nested_loops => if i % 2 == 0 { source.add("a{i}:\n{add_one}\na{i + 1}:\n{add_one}\n") }
      :one_target => source.add("a{i}:\n{add_one}\nif r0 == {i / 2} goto a0\n")
      :call_chain => if i % 3 != 0 { source.add("{add_one}\ncall f{i}\nreturn\nroutine f{i}\n") }
      :recursion => if i == 0 {
        source.add("{add_one}\ncall f0\n")
      } else {
        source.add("{add_one}\n{add_one}\n")
      }
    }
  }

  if shape == :nested_loops {
    for i in reverse 0..n { source.add("if r0 < {n + 1000 * (n - i)} goto a{i}\n") }
  }

  source + "halt\n"
}

fn try_shape(shape: Shape, instructions: Size) {
  source = source_of(shape, instructions)
  start = Clock.monotonic()
  program = Program(source)
  built = Clock.monotonic()

  var machine = Machine {}
  machine.registers[1] = instructions / 4
  run = program.run("f0", edit machine, Limits { fuel: 4 * instructions, call_depth: instructions })
  ran = Clock.monotonic()

  var total = Counts.from_bytes(run.counts.to_bytes())
  total.merge(run.counts)
  merged = Clock.monotonic()
  report = program.report(total)
  reported = Clock.monotonic()
  summary = program.summary(total)
  summarized = Clock.monotonic()

  lines = source.lines()
  additions = report.lines.sum(each => if lines[each.line - 1] == add_one { each.count } else { 0 })
  if additions != 2 * machine.registers[0] { panic("{shape.name}: the counts are wrong") }
  if summary.line_figures.ran != report.lines.count(each => each.count > 0) {
    panic("{shape.name}: the summary is wrong")
  }

  if run.outcome != outcome_of(shape) { panic("{shape.name}: the run ended in another way") }
  Console.print(
    "{shape.name}: {program.counter_count()} counters for {program.edge_count()} edges. "
      + "Built in {built - start}, ran in {ran - built}, saved and merged in {merged - ran}, "
      + "reported in {reported - merged}, summarized in {summarized - reported}"
  )
}

table outcome_of(shape: Shape) -> Outcome {
  :nested_loops => :out_of_fuel
  :recursion    => :too_deep
  else          => :halted
}

fn main() {
  argument = Env.args().first() else "1000000"
  instructions = argument.to_int() else panic("the argument is a number of instructions")
  for shape in Shape.all { try_shape(shape, instructions) }
}
