// Stubs, as a user gets them.
import coverage { Counts, Limits, Machine, Program, Report, RunEnd, StubbedProgram, UnknownRoutine }
import parallel
import ./helpers { bounded, run_both_ways, written }

const source = """
  routine sum
    r1 = 0
    call fetch
    r1 = r1 + r0
    call fetch
    r1 = r1 + r0
    return
  routine fetch
    r0 = [r2]
    r2 = r2 + 1
    return
  routine countdown
    if r0 == 0 goto done
    r0 = r0 - 1
    call countdown
  done:
    return
  routine main
    call sum
    call countdown
    return
  """

const returned = RunEnd { outcome: :returned, stopped_at: [] }
const bad_address = RunEnd { outcome: :bad_address, stopped_at: [3, 9] }

// `registers` has r0, r1 and r2.
data Ran { end: RunEnd, registers: List<Int>, counts: Counts }

fn run_once(program: StubbedProgram, routine: Str, r0: Int, limits: Limits = bounded) -> Ran {
  var machine = Machine {}, total = program.empty_counts()
  machine.registers[0] = r0
  run = run_both_ways(:stubbed(program), routine, edit machine, edit total, limits)
  expect total == run.counts
  Ran {
    end: RunEnd { outcome: run.outcome, stopped_at: run.stopped_at },
    registers: machine.registers[..3],
    counts: run.counts,
  }
}

fn routine_counts(report: Report) -> List<Int> { report.routines.map(each => Int(each.count)) }

// Each line, as many times as it was reached.
fn lines_reached(report: Report) -> List<Int> {
  report.lines.flat_map(each => List.filled(each.count, each.line))
}

test "a stubbed call comes straight back, and its routine gains nothing" {
  program = Program(source)
  ran = run_once(program.with_stubs(["fetch"]), "sum", 5)
  expect ran.end == returned and ran.registers == [5, 10, 0]

  report = program.report(ran.counts)
  expect routine_counts(report) == [1, 0, 0, 0] and lines_reached(report) == [2, 3, 4, 5, 6, 7]
  expect written(program.summary(ran.counts).line_figures) == "6/10/0/0, 375"

  var machine = Machine {}, total = program.empty_counts()
  run = program.run("sum", edit machine, bounded)
  expect RunEnd { outcome: run.outcome, stopped_at: run.stopped_at } == bad_address
  expect program.run_into("sum", edit machine, edit total, bounded) == bad_address
  expect total == run.counts and machine == Machine {}
}

test "runs with and without stubs go into one total, which a new program can read" {
  program = Program(source)
  stubbed = program.with_stubs(["fetch"])
  var total = program.empty_counts(), counted_into = stubbed.empty_counts()
  for is_stubbed in each([false, true], [true, false]) {
    var machine = Machine { memory: if is_stubbed { [] } else { [3, 4] } }
    if is_stubbed { machine.registers[0] = 5 }
    var same_machine = copy machine
    chosen = if is_stubbed { stubbed } else { program.with_stubs([]) }
    total.merge(chosen.run("sum", edit machine, bounded).counts)
    expect chosen.run_into("sum", edit same_machine, edit counted_into, bounded) == returned
    expect machine.registers[1] == (if is_stubbed { 10 } else { 7 }) and same_machine == machine
  }

  report = program.report(total)
  expect counted_into == total and routine_counts(report) == [2, 2, 0, 0]
  expect lines_reached(report) == [2, 3, 4, 5, 6, 7, 9, 10, 11].flat_map(line => [line, line])
  expect Program(source).report(Counts.from_bytes(total.to_bytes())) == report
  expect stubbed.report(total) == report and stubbed.summary(total) == program.summary(total)
  expect stubbed.counter_count() == program.counter_count()
  expect stubbed.edge_count() == program.edge_count()
}

test "a stubbed call uses one unit of fuel" {
  stubbed = Program(source).with_stubs(["fetch"])
  ran = run_once(stubbed, "sum", 5, Limits { fuel: 1 })
  expect ran.end == RunEnd { outcome: :out_of_fuel, stopped_at: [5] } and ran.registers[1] == 5
  expect lines_reached(stubbed.report(ran.counts)) == [2, 3, 4, 5]
  expect run_once(stubbed, "sum", 5, Limits { fuel: 2 }).end == returned
}

test "a stubbed call needs no depth" {
  stubbed = Program(source).with_stubs(["fetch"])
  expect run_once(stubbed, "sum", 5, Limits { ..bounded, call_depth: 0 })
    == run_once(stubbed, "sum", 5)
}

test "a call is stubbed inside other calls" {
  program = Program(source)
  ran = run_once(program.with_stubs(["fetch"]), "main", 2)
  expect ran.end == returned and ran.registers[..2] == [0, 4]

  report = program.report(ran.counts)
  expect routine_counts(report) == [1, 0, 3, 1]
  expect report.branches.map(each => (each.line, each.jumped, each.fell_through)) == [(13, 1, 2)]

  summary = program.summary(ran.counts)
  expect written(summary.line_figures) == "13/3/0/0, 812"
  expect written(summary.way_figures) == "2/0/0/0, 1000"
}

test "a stubbed routine can be run by name, and its calls to itself come straight back" {
  program = Program(source)
  ran = run_once(program.with_stubs(["countdown"]), "countdown", 3)
  expect ran.end == returned and ran.registers[0] == 2

  report = program.report(ran.counts)
  expect routine_counts(report) == [0, 0, 1, 0] and lines_reached(report) == [13, 14, 15, 17]
  expect report.branches.map(each => each.jumped) == [0]
}

// It's given no machine or total, so it can't change one.
test "the first name that isn't a routine is refused, before anything runs" {
  names: List<Text> = ["fetch", "fecth", "summ"]
  expect Program(source).with_stubs(names) fails UnknownRoutine { name: "fecth" }
}

test "naming a routine twice is the same as once, and an empty list stubs nothing" {
  program = Program(source)
  expect run_once(program.with_stubs(["fetch", "fetch"]), "sum", 5)
    == run_once(program.with_stubs(["fetch"]), "sum", 5)
  expect run_once(program.with_stubs([]), "sum", 5).end == bad_address
}

test "a program that's made from a stubbed one has only its own stubs" {
  stubbed = Program(source).with_stubs(["fetch"])
  expect run_once(stubbed.with_stubs(["countdown"]), "sum", 5).end == bad_address
  expect run_once(stubbed.with_stubs([]), "sum", 5).end == bad_address
  expect run_once(stubbed, "sum", 5).end == returned
}

test "stubs outlive their names, and a Program can be shared as any owned value is" {
  program = Frozen.of(Program(source))
  var names: List<Text> = ["fetch"]
  stubbed = program.with_stubs(names)
  names.clear()
  expect run_once(stubbed, "sum", 5).end == returned
}

fn run_main(program: Program, stubs: [Str]) -> Counts {
  var machine = Machine { memory: [3, 4] }
  program.with_stubs(stubs).run("main", edit machine, bounded).counts
}

test "tasks that share a Program each get just their own stubs" {
  program = Program(source)
  lists: List<List<Str>> = [["fetch"], [], ["sum"], ["countdown"], [], ["fetch", "countdown"]]
  together = parallel.map(lists, stubs => run_main(program, stubs))
  expect together.map(counts => routine_counts(program.report(counts)))
    == [[1, 0, 1, 1], [1, 2, 5, 1], [0, 0, 1, 1], [1, 2, 0, 1], [1, 2, 5, 1], [1, 0, 0, 1]]
}

const guarded = """
  routine main
    call check
    return
  routine check
    if r0 == 0 goto fine
    if r0 == 1 goto soft
    call die
    r1 = 1
  soft:
    call die
  unused:
  fine:
    return
  routine die
    halt
  """

test "a stubbed call halts if the line after it is unreachable, and still enters nothing" {
  program = Program(guarded.replace("halt", each("halt", "call die\nreturn", "x:\ngoto x")))
  ran = run_once(program.with_stubs(["die"]), "main", 2, Limits { ..bounded, call_depth: 1 })
  expect ran.end == RunEnd { outcome: :halted, stopped_at: [2, 7] } and ran.registers == [2, 0, 0]

  report = program.report(ran.counts)
  expect routine_counts(report) == [1, 1, 0] and lines_reached(report) == [2, 5, 6, 7]
  expect program.summary(ran.counts).lines
    .any(each => each.line == 8 and each.standing == :unreachable)
  expect run_once(program.with_stubs(["die"]), "main", 2, Limits { fuel: 3 }).end
    == RunEnd { outcome: :out_of_fuel, stopped_at: [2, 7] }
}

test "a routine that never returns is stubbed as any other is, where the next line is reachable" {
  stubbed = Program(guarded).with_stubs(["die"])
  expect run_once(stubbed, "main", 0).end == returned

  ran = run_once(stubbed, "main", 1)
  expect ran.end == returned and lines_reached(stubbed.report(ran.counts)) == [2, 3, 5, 6, 10, 13]
  expect written(stubbed.summary(ran.counts).line_figures) == "6/2/1/0, 750"
}

test "a placeholder needs a `return` for its stub to come back" {
  (last, end, r1) =
    each(("halt", RunEnd { outcome: :halted, stopped_at: [2] }, 0), ("return", returned, 7))

  program = Program("routine sum\ncall fetch\nr1 = 7\nreturn\nroutine fetch\n{last}")
  ran = run_once(program.with_stubs(["fetch"]), "sum", 0)
  expect ran.end == end and ran.registers[1] == r1
}

test "fuel ends a loop that a stub has made endless" {
  program = Program(
    "routine main\nagain:\ncall next\nif r0 < 3 goto again\nreturn\nroutine next\nr0 = r0 + 1\nreturn"
  )
  expect run_once(program.with_stubs([]), "main", 0).end == returned
  expect run_once(program.with_stubs(["next"]), "main", 0).end.outcome == :out_of_fuel
}
