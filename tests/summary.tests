// Summaries, as a user gets them.
import coverage {
  BadSourceName, Counts, Limits, Machine, Minimums, Program, Score, Shortfall, Standing, Summary,
}
import random { Rng }
import ./helpers { bounded, written }
import ./plain_summary
import ./samples
import ./side_by_side { SideBySide }

const guarded = """
  routine magnitude
    if r0 != 99 goto fine
    call die  # nocover can't happen
    r0 = 0
  fine:
    if r0 >= 0 goto done
    r0 = r0 * -1
  done:
    return
  routine die  # nocover
    halt
  routine sign
    if r0 < 0 goto minus
    return
  minus:  # nocover
    r0 = -1
    return
  """

const endless = """
  routine main
    if r0 == 0 goto out
    call ping
    if r1 == 0 goto out
    r1 = 1
  out:
    return
  routine ping
    call pong
    return
  routine pong
    call ping
    return
  """

// Each run is a routine, and what it gets in r0.
fn counts_of(program: Program, runs: [(Str, Int)], limits: Limits = bounded) -> Counts {
  var total = program.empty_counts()
  for (routine, input) in runs {
    var machine = Machine {}
    machine.registers[0] = input
    _ = program.run_into(routine, edit machine, edit total, limits)
  }

  total
}

fn summary_of(source: Str, runs: [(Str, Int)], limits: Limits = bounded) -> Summary {
  program = Program(source)
  program.summary(counts_of(program, runs, limits))
}

fn lines_with(summary: Summary, standing: Standing) -> List<Int> {
  summary.lines.filter(each => each.standing == standing).map(each => each.line)
}

fn ways_of(summary: Summary) -> List<Text> {
  summary.ways.map(way => "{way.line} {way.direction.name} {way.standing.name}")
}

fn whole(summary: Summary) -> Text {
  "{written(summary.line_figures)} and {written(summary.way_figures)}"
}

test "one run gives each line and each way its standing" {
  summary = summary_of(guarded, [("magnitude", 3)])
  expect lines_with(summary, :ran) == [2, 6, 9] and lines_with(summary, :missed) == [7, 13, 14]
  expect lines_with(summary, :unreachable) == [4]
  expect lines_with(summary, :excluded) == [3, 11, 16, 17]
  expect ways_of(summary) == [
    "2 jump ran",
    "2 fall_through excluded",
    "6 jump ran",
    "6 fall_through missed",
    "13 jump excluded",
    "13 fall_through missed",
  ]
}

test "the whole program and each routine have figures and scores" {
  summary = summary_of(guarded, [("magnitude", 3)])
  expect whole(summary) == "3/3/1/4, 500 and 2/2/0/2, 500"
  expect summary.routines.map(
    each => "{each.name}: {written(each.line_figures)} and {written(each.way_figures)}"
  )
    == [
      "magnitude: 3/1/1/1, 750 and 2/1/0/1, 666",
      "die: 0/0/0/1, 1000 and 0/0/0/0, 1000",
      "sign: 0/2/0/2, 0 and 0/1/0/1, 0",
    ]
}

test "marked lines are still excluded after they've run" {
  program = Program(guarded)
  total = counts_of(program, [("magnitude", 3), ("magnitude", -3), ("magnitude", 99), ("sign", 1)])
  summary = program.summary(total)
  expect whole(summary) == "6/0/1/4, 1000 and 4/0/0/2, 1000"
  expect lines_with(summary, :excluded) == [3, 11, 16, 17]
  expect program.report(total).lines.filter(each => each.line is 3 | 11).map(each => each.count)
    == [1, 1]
}

test "saved counts get the marks of the program that's asked, and other code refuses them" {
  saved = Counts.from_bytes(counts_of(Program(guarded), [("magnitude", 3)]).to_bytes())
  summary = Program(guarded.replace("nocover", "nocoverage")).summary(saved)
  expect whole(summary) == "3/7/1/0, 300 and 2/4/0/0, 333"
  expect Program(guarded.replace("* -1", "* -2")).summary(saved) fails :different_code
}

test "routines that only call each other never come back" {
  summary = summary_of(endless, [("main", 1)], Limits { ..bounded, call_depth: 50 })
  expect whole(summary) == "4/1/4/0, 800 and 1/1/2/0, 500"
  expect lines_with(summary, :unreachable) == [4, 5, 10, 13] and lines_with(summary, :missed) == [7]
  expect ways_of(summary)
    == ["2 jump missed", "2 fall_through ran", "4 jump unreachable", "4 fall_through unreachable"]

  mended = endless.replace("pong\n  call ping", "pong\n  r2 = 1")
  returned = summary_of(mended, [("main", 1)], Limits { ..bounded, call_depth: 50 })
  expect whole(returned) == "8/1/0/0, 888 and 2/2/0/0, 500"
}

test "an `if` that runs out of fuel has run, and has missed both of its ways" {
  summary = summary_of(endless, [("main", 1)], Limits { fuel: 0 })
  expect whole(summary) == "1/4/4/0, 200 and 0/2/2/0, 0"
}

test "one missed line in thousands costs a point, and empty source scores 1000" {
  long = "routine f\n" + "r1 = 1\n".repeat(2998) + "r1 = r1 / r0\nreturn"
  expect whole(summary_of(long, [("f", 0)])) == "2999/1/0/0, 999 and 0/0/0/0, 1000"
  expect whole(summary_of("", [])) == "0/0/0/0, 1000 and 0/0/0/0, 1000"
}

test "a marked return still lets its caller go on" {
  summary = summary_of("routine f\ncall g\nreturn\nroutine g # nocover\nreturn", [])
  expect lines_with(summary, :missed) == [2, 3]
}

test "a score below its minimum is a shortfall, and an equal one passes" {
  summary = summary_of(guarded, [("magnitude", 3)])
  expect summary.shortfalls(Minimums { lines: 500, ways: 501, routine_lines: 750 }) == [
    Shortfall { place: :whole_program, kind: :ways, score: 500, minimum: 501 },
    Shortfall { place: :routine("sign"), kind: :lines, score: 0, minimum: 750 },
  ]

  expect summary.shortfalls() == [] and summary_of(guarded, []).shortfalls(Minimums {}) == []
}

test "shortfalls start with the whole program, and have lines before ways" {
  summary = summary_of(guarded, [("magnitude", 3), ("sign", -1)])
  minimums = Minimums { lines: 997, ways: 998, routine_lines: 999, routine_ways: 1000 }
  expect summary.shortfalls(minimums) == [
    Shortfall { place: :whole_program, kind: :lines, score: 666, minimum: 997 },
    Shortfall { place: :whole_program, kind: :ways, score: 500, minimum: 998 },
    Shortfall { place: :routine("magnitude"), kind: :lines, score: 750, minimum: 999 },
    Shortfall { place: :routine("magnitude"), kind: :ways, score: 666, minimum: 1000 },
    Shortfall { place: :routine("sign"), kind: :lines, score: 500, minimum: 999 },
    Shortfall { place: :routine("sign"), kind: :ways, score: 0, minimum: 1000 },
  ]
}

expect [-1, 0, 1000, 1001].map(number => Score.of(number) is not none) == [false, true, true, false]

test "the LCOV text has what ran or was missed" {
  expect summary_of(guarded, [("magnitude", 3)]).lcov("a.src") == """
    SF:a.src
    FN:2,magnitude
    FN:13,sign
    FNDA:1,magnitude
    FNDA:0,sign
    FNF:2
    FNH:1
    BRDA:2,0,0,1
    BRDA:6,0,0,1
    BRDA:6,0,1,0
    BRDA:13,0,1,-
    BRF:4
    BRH:2
    DA:2,1
    DA:6,1
    DA:7,0
    DA:9,1
    DA:13,0
    DA:14,0
    LF:6
    LH:3
    end_of_record

    """

  expect summary_of("", []).lcov("e")
    == "SF:e\nFNF:0\nFNH:0\nBRF:0\nBRH:0\nLF:0\nLH:0\nend_of_record\n"
}

test "in the LCOV text, an `if` that ran out of fuel was reached" {
  records =
    summary_of(endless, [("main", 1)], Limits { fuel: 0 }).lcov("b").lines().map(line => "{line}")
  expect records.has("DA:2,1")
  expect records.filter(record => record.starts_with("BRDA")) == ["BRDA:2,0,0,0", "BRDA:2,0,1,0"]
}

test "a routine that was entered is listed at its first unmarked line, even if that was missed" {
  summary = summary_of("routine f\nr1 = r1 / r0 # nocover\nreturn", [("f", 0)])
  expect summary.lcov(" é:,").starts_with("SF: é:,\nFN:3,f\nFNDA:1,f\nFNF:1\nFNH:1\n")
}

test "a comma in a routine's name is written as `#` in the LCOV text, and nowhere else" {
  program = Program("routine 9,x\ncall a,b,c\nreturn\nroutine x\nreturn\nroutine a,b,c\nreturn")
  total = counts_of(program, [("9,x", 0)])
  summary = program.summary(total)
  expect program.report(total).routines.map(each => each.name) == ["9,x", "x", "a,b,c"]
  expect summary.routines.map(each => each.name) == ["9,x", "x", "a,b,c"]
  expect summary.lcov("a,b.src") == """
    SF:a,b.src
    FN:2,9#x
    FN:5,x
    FN:7,a#b#c
    FNDA:1,9#x
    FNDA:0,x
    FNDA:1,a#b#c
    FNF:3
    FNH:2
    BRF:0
    BRH:0
    DA:2,1
    DA:3,1
    DA:5,0
    DA:7,1
    LF:4
    LH:3
    end_of_record

    """
}

test "a shortfall names its routine with the comma, and a marked routine has no shortfall or record" {
  summary = summary_of("routine a,b\nreturn\nroutine c,d # nocover\nreturn", [])
  expect summary.shortfalls(Minimums { routine_lines: 1 })
    == [Shortfall { place: :routine("a,b"), kind: :lines, score: 0, minimum: 1 }]

  expect summary.lcov("a.src") == """
    SF:a.src
    FN:2,a#b
    FNDA:0,a#b
    FNF:1
    FNH:0
    BRF:0
    BRH:0
    DA:2,0
    LF:1
    LH:0
    end_of_record

    """
}

// Names of digits and LCOV's own punctuation, many of which differ in one character.
fn odd_names(edit rng: Rng) -> List<Text> {
  parts: List<Text> = [",", ",", ":", "9", "-", "_", ";", "\\", "é", "FN"]
  names = List.filled_by(40, _ => {
    List.filled_by(1 + rng.below(3), _ => parts[rng.below(parts.size)]).join("")
  })

  Set.of(names).keys()
}

test "an LCOV reader finds each routine's line and count, under a name of its own" (seed: u64) {
  var rng = random.new(seed)
  names = odd_names(edit rng)
  source = names.map(name => "routine {name}\nreturn\n").join("")
  text = summary_of(source, [(names[0], 0)]).lcov("odd")

  // A reader splits a record at every comma.
  var lines = Map<Text, Int>(), counts = Map<Text, Int>()
  for record in text.lines() {
    (kind, fields) = record.cut(':')
    if kind is not ("FN" | "FNDA") { continue }
    [number, name] = (try fields).split(',').list() else { panic("`{record}` isn't two fields") }
    edit by_name = if kind == "FN" { lines } else { counts }
    by_name[name] = try number.to_int()
  }

  expect lines.keys().map(name => name.replace("#", ",")) == names and counts.keys() == lines.keys()
  expect lines.values() == List.filled_by(names.size, at => 2 * at + 2)
  expect counts.values() == List.filled_by(names.size, at => Int(at == 0))
}

test "a source's name is refused if it's empty or has a line break" {
  name = each("", "a\nb", "a\rb", "a\n", "\r")
  expect summary_of(guarded, []).lcov(name) fails BadSourceName { .. }
}

fn with_marks(source: Str, edit rng: Rng) -> Text {
  chance = [0.0, 0.05, 0.3][rng.below(3)]
  var text = ""
  for line in source.lines() {
    // Without their unused labels, a label's mark can cover several instructions.
    if line.strip_suffix(":") is some(label) and not source.contains("goto {label}\n") {
      if rng.chance(0.8) { continue }
    }

    if rng.chance(chance) { text.add("# nocover\n") }
    text.add(if rng.chance(chance) { "{line} # nocover\n" } else { "{line}\n" })
  }

  text
}

fn add_random_run(edit both: SideBySide, has_stubs: Bool, edit total: Counts, edit rng: Rng) {
  stubs = if has_stubs { samples.random_stubs(edit rng) } else { none }
  total.merge(both.run(samples.random_routine(edit rng), samples.random_model(edit rng), stubs))
}

test "a summary is the plain one, and no run reaches a line that it calls unreachable" (seed: u64) {
  var rng = random.new(seed)
  has_stubs = each(false, true)
  for _ in 0..3 {
    var both = SideBySide(with_marks(samples.random_source(edit rng), edit rng))
    var total = both.program.empty_counts()
    unreachable = lines_with(both.program.summary(total), :unreachable)
    for _ in 0..5 {
      add_random_run(edit both, has_stubs, edit total, edit rng)
      expect not unreachable.any(line => both.tally.reached.has(line))

      summary = both.program.summary(total)
      plain = plain_summary.routines_of(both.source, both.tally)
      expect summary.lines == plain.flat_map(routine => routine.lines)
      expect summary.ways == plain.flat_map(routine => routine.ways)
      expect summary.routines == plain.map(routine => routine.summary())
      expect summary.line_figures == plain_summary.figures(summary.lines.map(line => line.standing))
      expect summary.way_figures == plain_summary.figures(summary.ways.map(way => way.standing))
      expect summary.lcov("random") == plain_summary.lcov("random", plain, both.tally)
    }
  }
}

fn scores_of(summary: Summary) -> List<Int> {
  [Int(summary.line_figures.score()), summary.way_figures.score()]
    + summary.routines.flat_map(each => [Int(each.line_figures.score()), each.way_figures.score()])
}

test "merging in more runs never lowers a score" (seed: u64) {
  var rng = random.new(seed)
  has_stubs = each(false, true)
  var both = SideBySide(with_marks(samples.random_source(edit rng), edit rng))
  var total = both.program.empty_counts()
  for _ in 0..10 {
    before = scores_of(both.program.summary(total))
    add_random_run(edit both, has_stubs, edit total, edit rng)
    for index, score in scores_of(both.program.summary(total)) { expect score >= before[index] }
  }
}
