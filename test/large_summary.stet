// Summarizes programs of a million instructions, whose calls are chained in the ways most likely to
// be slow. An argument sets another size.
import coverage { Limits, Machine, Minimums, Program }

// Each has a routine `main`, `size` routines of three instructions, and a routine `last`.
type Shape = forward_chain | backward_chain | halting_chain | ring | one_caller | one_callee

fn source_of(shape: Shape, size: Size) -> Text {
  var source = "routine main\n"
  match shape {
    :one_caller => for i in 0..size { source.add("call f{i}\n") }
    :backward_chain => source.add("call f{size - 1}\n")
    else => source.add("call f0\n")
  }

  source.add("return\n")
  for i in 0..size {
    callee: Text = match shape {
      :forward_chain | :halting_chain if i < size - 1 => "f{i + 1}"
      :backward_chain if i > 0 => "f{i - 1}"
      :ring => "f{(i + 1) % size}"
      else => "last"
    }

    source.add("routine f{i}\ncall {callee}\nif r0 == 0 goto end\nend:\nreturn\n")
  }

  source + "routine last  # nocover\n" + if shape == :halting_chain { "halt\n" } else { "return\n" }
}

// How many lines ran, were missed and are unreachable after one run, and how many routines missed a
// way.
fn expected_of(shape: Shape, size: Size) -> (Int, Int, Int, Int) {
  match shape {
    :forward_chain | :backward_chain => (3 * size + 2, 0, 0, size)
    :halting_chain | :ring => (size + 1, 0, 2 * size + 1, 0)
    :one_caller => (4 * size + 1, 0, 0, size)
    :one_callee => (5, 3 * size - 3, 0, size)
  }
}

fn try_shape(shape: Shape, size: Size) {
  program = Program(source_of(shape, size))
  var machine = Machine {}
  run = program.run("main", edit machine, Limits { call_depth: 2 * size })

  start = Clock.monotonic()
  summary = program.summary(run.counts)
  summarized = Clock.monotonic()
  shortfalls = summary.shortfalls(Minimums { routine_ways: 1000 })
  lcov = summary.lcov("large.src")
  end = Clock.monotonic()

  lines = summary.line_figures
  if (lines.ran, lines.missed, lines.unreachable, shortfalls.size) != expected_of(shape, size) {
    panic("{shape.name}: the summary is wrong")
  }

  if lcov.count("\nDA:") != lines.ran + lines.missed {
    panic("{shape.name}: the LCOV text is wrong")
  }

  // This is far more than it needs, and far less than a pass for each routine would take.
  if end - start > 30s { panic("{shape.name}: it took {end - start}") }
  Console.print(
    "{shape.name}: summarized in {summarized - start}, and shortfalls and LCOV in {end - summarized}"
  )
}

fn main() {
  argument = Env.args().first() else "1000000"
  instructions = argument.to_int() else panic("the argument is a number of instructions")
  for shape in Shape.all { try_shape(shape, instructions / 3) }
}
