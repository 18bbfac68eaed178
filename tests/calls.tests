// How calls meet the limits on fuel and depth, with stubs and without.
import coverage { Counts, Limits, Machine, Program }
import ./helpers { bounded, run_both_ways, with_padding }

// Each case is tried with none of its calls noted, with the first few, and with all of them.
fn prepare(source: Str) -> Program {
  calls = each(0, 2, 70)
  Program(if calls == 0 { source } else { with_padding(source, calls) })
}

fn counts_of_lines(program: Program, total: Counts, lines: [Int]) -> List<Int> {
  program.report(total).lines.filter(each => lines.has(each.line)).map(each => Int(each.count))
}

fn counts_of_routines(program: Program, total: Counts, names: [Str]) -> List<Int> {
  program.report(total).routines.filter(each => names.has(each.name)).map(each => Int(each.count))
}

test "a call needs fuel first, and then depth" {
  program = prepare("routine main\ncall f\nr1 = 7\nreturn\nroutine f\nreturn")
  var machine = Machine {}, total = program.empty_counts(), ends = List<Text>()
  for (fuel, call_depth) in [(0, 0), (1, 0), (1, 1)] {
    limits = Limits { fuel, call_depth }
    run = run_both_ways(:plain(program), "main", edit machine, edit total, limits)
    ends.push("{run.outcome.name} {run.stopped_at} {machine.registers[1]}")
  }

  expect ends == ["out_of_fuel [2] 0", "too_deep [2] 0", "returned [] 7"]
  expect counts_of_routines(program, total, ["main", "f"]) == [3, 1]
  expect counts_of_lines(program, total, [2, 3, 4, 6]) == [3, 1, 1, 1]
}

const countdown = """
  routine down
    call log
    if r0 == 0 goto end
    r0 = r0 - 1
    call down
  end:
    return
  routine log
    r1 = r1 + 1
    return
  """

const countdown_lines = [2, 3, 4, 5, 7, 9, 10]

test "a stubbed call comes back at the greatest depth that's allowed" {
  program = prepare(countdown)
  var machine = Machine {}, total = program.empty_counts()
  machine.registers[0] = 32
  limits = Limits { ..bounded, call_depth: 32 }
  run = run_both_ways(
    :stubbed(program.with_stubs(["log"])),
    "down",
    edit machine,
    edit total,
    limits,
  )

  expect run.outcome == :returned and machine.registers[..2] == [0, 0]
  expect counts_of_lines(program, total, countdown_lines) == [33, 33, 32, 32, 33, 0, 0]
}

test "in a run with stubs, a call to another routine can be too deep" {
  program = prepare(countdown)
  var machine = Machine {}, total = program.empty_counts()
  machine.registers[0] = 32
  limits = Limits { ..bounded, call_depth: 31 }
  run = run_both_ways(
    :stubbed(program.with_stubs(["log"])),
    "down",
    edit machine,
    edit total,
    limits,
  )

  expect run.outcome == :too_deep and run.stopped_at == List.filled(32, 5)
  expect counts_of_lines(program, total, countdown_lines) == [32, 32, 32, 32, 0, 0, 0]
}

test "without its stub, the deepest call is too deep" {
  program = prepare(countdown)
  var machine = Machine {}, total = program.empty_counts()
  machine.registers[0] = 32
  limits = Limits { ..bounded, call_depth: 32 }
  run = run_both_ways(:plain(program), "down", edit machine, edit total, limits)
  expect run.outcome == :too_deep and run.stopped_at == List.filled(32, 5) + [2]
  expect machine.registers[1] == 32
  expect counts_of_routines(program, total, ["down", "log"]) == [33, 32]
}

test "a stub can't come back if its routine needs a call that can't, even a stubbed one" {
  program = prepare(
    "routine main\ncall a\ncall b\nr1 = 1\nreturn\nroutine a\ncall b\nreturn\nroutine b\nhalt"
  )

  var machine = Machine {}, total = program.empty_counts()
  run = run_both_ways(:stubbed(program.with_stubs(["a", "b"])), "main", edit machine, edit total)
  expect run.outcome == :halted and run.stopped_at == [2]
  expect program.summary(total).lines.any(each => each.line == 3 and each.standing == :unreachable)
  expect counts_of_lines(program, total, [2, 3, 4, 5, 7, 8, 10]) == [1, 0, 0, 0, 0, 0, 0]
  expect counts_of_routines(program, total, ["main", "a", "b"]) == [1, 0, 0]
}

test "routines and labels can be named with the machine's own words" {
  program =
    prepare("routine call\ncall halt\ngoto goto\ngoto:\nreturn\nroutine halt\nr7 = 5\nreturn")

  var machine = Machine {}, total = program.empty_counts()
  expect run_both_ways(:plain(program), "call", edit machine, edit total).outcome == :returned
  expect machine.registers[7] == 5
  expect counts_of_lines(program, total, [2, 3, 5, 7, 8]) == [1, 1, 1, 1, 1]
}
