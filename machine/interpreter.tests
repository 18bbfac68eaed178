import random
import ../flow/plan { make_plan }
import ../tests/helpers { limits_of, machine_of }
import ../tests/model { Model, Tally }
import ../tests/samples
import ./assembler { assemble }
import ./code { Comparison }
import ./linker { link }

fn run_source(source: Str, edit machine: Machine, limits: Limits = Limits {}) -> Ending {
  code = assemble(source)
  var counters = List<Count>()
  run(
    link(code, make_plan(code, flow => flow.edges.map(_ => false))),
    0,
    edit machine,
    limits,
    edit counters,
  )
}

fn compute(left: Int, symbol: Str, right: Int) -> Int {
  var machine = Machine {}
  _ = run_source("routine f\nr1 = {left}\nr0 = r1 {symbol} {right}\nreturn", edit machine)
  machine.registers[0]
}

test compute {
  Int.max_value(), "+", 1  => Int.min_value()
  2, "-", 5                => -3
  1 << 62, "*", 4          => 0
  -7, "/", 2               => -3
  -7, "%", 2               => -1
  Int.min_value(), "/", -1 => Int.min_value()
  Int.min_value(), "%", -1 => 0
  6, "&", 3                => 2
  6, "|", 3                => 7
  6, "^", 3                => 5
  3, "<<", 63              => Int.min_value()
  3, "<<", 65              => 6
  -8, ">>", 1              => -4
}

test "a loop adds up the memory" {
  var machine = Machine { memory: [3, 4, 5] }
  ending = run_source(
    """
      routine sum
      again:
        r2 = [r1]
        r0 = r0 + r2
        r1 = r1 + 1
        if r1 < 3 goto again
        [0] = r0
        return
      """,
    edit machine,
  )

  expect (ending.outcome, ending.unfinished, ending.touched) == (:returned, [], none)
  expect machine.memory == [12, 4, 5]
}

test "a run that stops names the calls that were waiting" {
  (line, outcome) = each(
    ("halt", Outcome.halted),
    ("r1 = r1 / 0", Outcome.divided_by_zero),
    ("r1 = r1 % r2", Outcome.divided_by_zero),
    ("r1 = [-1]", Outcome.bad_address),
    ("[1] = r1", Outcome.bad_address),
    ("goto here", Outcome.out_of_fuel),
  )

  var machine = Machine { memory: [0] }
  source = "routine f\ncall g\nreturn\nroutine g\nr1 = 1\nhere:\n{line}\nreturn"
  ending = run_source(source, edit machine, Limits { fuel: 9 })
  expect (ending.outcome, ending.unfinished, ending.touched) == (outcome, [0, 3], none)
}

test "recursion stops at the limit on depth" {
  var machine = Machine {}
  ending = run_source("routine f\ncall f\nreturn", edit machine, Limits { call_depth: 2 })
  expect (ending.outcome, ending.unfinished, ending.touched) == (:too_deep, [0, 0, 0], none)
}

test "random programs do what the plain machine does" (seed: u64) {
  var rng = random.new(seed)
  for _ in 0..20 {
    source = samples.random_source(edit rng)
    var model = samples.random_model(edit rng), tally = Tally {}
    var machine = machine_of(model)
    ending = run_source(source, edit machine, limits_of(model))

    expect ending.outcome.name == model.run(source, "f0", edit tally)
    expect machine.registers[..] == model.registers and machine.memory == model.memory
    lines = assemble(source).lines
    expect ending.unfinished.map(instruction => lines.at(instruction)) == model.waiting_lines
  }
}

// An op holds a constant of up to 32 bits, and some are rewritten as their negation or successor.
const edge_values: List<Int> =
  [0, 1, 31, 32, 63, 64, (1 << 31) - 1, 1 << 31, Int.max_value()].flat_map(n => [n, -n, -n - 1])

test "constants at the edges of what an op holds work as the plain machine's do" {
  symbol =
    each("+", "-", "*", "/", "%", "&", "|", "^", "<<", ">>", "==", "!=", "<", "<=", ">", ">=")
  is_comparison = Comparison.all.any(comparison => comparison.symbol == symbol)
  for right in edge_values {
    line: Text = if is_comparison {
      "if r1 {symbol} {right} goto end"
    } else {
      "r2 = r1 {symbol} {right}"
    }

    source = "routine f\n{line}\nr3 = {right}\nr4 = [{right}]\nend:\nreturn"
    for left in [right -% 1, right, right +% 1, -12_345_678_901] {
      var machine = Machine { memory: [7, 8] }, tally = Tally {}
      machine.registers[1] = left
      var model = Model { registers: machine.registers, memory: [7, 8], fuel: 9, call_depth: 0 }
      expect run_source(source, edit machine).outcome.name == model.run(source, "f", edit tally)
      expect machine.registers[..] == model.registers
    }
  }
}

test "the stack grows until it reaches the limit on depth" {
  call_depth = each(0, 31, 32, 33, 64, 99, 100, 101)
  var machine = Machine {}
  source = "routine f\nif r1 == 100 goto end\nr1 = r1 + 1\ncall f\nr2 = r2 + 1\nend:\nreturn"
  ending = run_source(source, edit machine, Limits { call_depth })
  if call_depth < 100 {
    expect ending.outcome == :too_deep and ending.unfinished == List.filled(call_depth + 1, u32(2))
  } else {
    expect ending.outcome == :returned and machine.registers[2] == 100
  }
}

test "no byte in an op makes it write the slot that holds 0" {
  code = assemble("routine f\nr1 = 7\nr2 = 5\nreturn")
  var executable = link(code, make_plan(code, flow => flow.edges.map(_ => false)))
  for byte in 0..256 {
    executable.bytes[ops.data_at] = u8(byte)
    var machine = Machine {}, counters = List<Count>()
    _ = run(executable, 0, edit machine, Limits {}, edit counters)

    // A register is set by adding its constant to that slot.
    expect machine.registers[2] == 5
  }
}
