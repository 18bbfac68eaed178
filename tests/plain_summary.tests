// Works out a summary from source text and direct counts, as README.md words it. It uses the
// package's types, and none of its code.
import coverage { Direction, Figures, LineStanding, RoutineSummary, Standing, WayStanding }
import ./model { Tally }
import ./plain_marks
import ./plain_paths

pub data PlainRoutine {
  name: Text,
  count: Int,
  lines: List<LineStanding> = [],
  ways: List<WayStanding> = [],
}

pub fn routines_of(source: Str, tally: Tally) -> List<PlainRoutine> {
  lines = plain_paths.words_by_line(source)
  reachable = plain_paths.reachable_lines(source)
  marked = plain_marks.marked_lines(source)
  var routines = List<PlainRoutine>()
  for line, words in lines {
    if words is ["routine", name] {
      routines.push(PlainRoutine { name, count: tally.entered.get(name) else 0 })
    }

    if not is_instruction(words) { continue }
    edit routine = routines[routines.size - 1]
    reached = tally.reached.get(line) else 0
    standing = first_that_applies(reachable.has(line), marked.has(line), reached)
    routine.lines.push(LineStanding { line, standing, count: reached })
    if words[0] != "if" { continue }
    for (direction, count, from) in [
      (Direction.jump, tally.jumped.get(line) else 0, plain_paths.jump_target(lines, line)),
      (Direction.fall_through, tally.fell_through.get(line) else 0, line + 1),
    ] {
      var next = from
      while not is_instruction(lines[next]) { next += 1 }
      way = first_that_applies(reachable.has(line), marked.has(line) or marked.has(next), count)
      routine.ways.push(WayStanding { line, direction, standing: way, count, if_count: reached })
    }
  }

  routines
}

pub fn PlainRoutine.summary(self) -> RoutineSummary {
  RoutineSummary {
    name: @name,
    count: @count,
    first_scored_line: @lines
      .filter(line => line.standing is :ran | :missed)
      .map(line => line.line)
      .min(),
    line_figures: figures(@lines.map(line => line.standing)),
    way_figures: figures(@ways.map(way => way.standing)),
  }
}

pub fn figures(standings: [Standing]) -> Figures {
  var found = Figures { ran: 0, missed: 0, unreachable: 0, excluded: 0 }
  for standing in standings {
    match standing {
      :ran => found.ran += 1
      :missed => found.missed += 1
      :unreachable => found.unreachable += 1
      :excluded => found.excluded += 1
    }
  }

  found
}

pub fn lcov(name: Str, routines: [PlainRoutine], tally: Tally) -> Text {
  var starts = List<Text>(), calls = List<Text>(), ways = List<Text>(), lines = List<Text>()
  for routine in routines {
    shown = routine.lines.filter(line => line.standing is :ran | :missed)
    first = shown.first() else continue
    written = routine.name.split(',').list().join("#")
    starts.push("FN:{first.line},{written}")
    calls.push("FNDA:{routine.count},{written}")
    for line in shown { lines.push("DA:{line.line},{line.count}") }
    for index, way in routine.ways {
      if way.standing is :unreachable | :excluded { continue }
      count: Text = if tally.reached.has(way.line) { "{way.count}" } else { "-" }
      ways.push("BRDA:{way.line},0,{index % 2},{count}")
    }
  }

  var records: List<Text> = ["SF:{name}"]
  records.extend(starts + calls)
  records.push("FNF:{calls.size}\nFNH:{calls.count(call => not call.starts_with("FNDA:0,"))}")
  records.extend(ways)
  records.push("BRF:{ways.size}\nBRH:{ways.count(is_hit)}")
  records.extend(lines)
  records.push("LF:{lines.size}\nLH:{lines.count(is_hit)}\nend_of_record\n")
  records.join("\n")
}

fn is_hit(record: Text) -> Bool { not record.ends_with(",0") and not record.ends_with(",-") }

fn is_instruction(words: [Str]) -> Bool {
  words.size > 0 and words[0] != "routine" and not words[0].ends_with(":")
}

fn first_that_applies(is_reachable: Bool, is_marked: Bool, count: Int) -> Standing {
  if not is_reachable { return :unreachable }
  if is_marked { return :excluded }
  if count > 0 { :ran } else { :missed }
}
