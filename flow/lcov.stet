// Writes a summary in the LCOV format, which coverage viewers read.
part of summary

pub data BadSourceName { name: Text }

pub BadSourceName is Shown {
  fn text(self) -> Text { "a source's name can't be empty, or hold a line break" }
}

// It has only the lines and ways that ran or were missed, and only the routines with such a line.
pub fn Summary.lcov(self, source_name: Str) -> Text fails BadSourceName {
  claim never panics
  claim fails == (source_name.size == 0 or any byte in source_name.bytes { byte is '\n' | '\r' })

  // What followed a line break would be read as a record of its own.
  if source_name.is_empty() or source_name.has('\n') or source_name.has('\r') {
    fail BadSourceName { name: source_name }
  }

  var text = "SF:{source_name}\n"
  add_routines(edit text, @routines)
  add_ways(edit text, @ways, @way_figures)
  add_lines(edit text, @lines, @line_figures)
  text + "end_of_record\n"
}

data ListedRoutine { name: Text, line: Int, count: Count }

fn add_routines(edit text: Text, routines: [RoutineSummary]) {
  listed = routines.filter_map(routine => {
    line = try routine.first_scored_line

    // A comma would end a field. No name can hold a `#`, so the names stay distinct.
    ListedRoutine { name: routine.name.replace(",", "#"), line, count: routine.count }
  })

  for routine in listed { text.add("FN:{routine.line},{routine.name}\n") }
  for routine in listed { text.add("FNDA:{routine.count},{routine.name}\n") }
  text.add("FNF:{listed.size}\nFNH:{listed.count(routine => routine.count > 0)}\n")
}

fn add_ways(edit text: Text, ways: [WayStanding], figures: Figures) {
  for way in ways {
    if not way.standing.is_scored() { continue }
    number = if way.direction == :jump { 0 } else { 1 }
    count: Text = if way.if_count == 0 { "-" } else { "{way.count}" }
    text.add("BRDA:{way.line},0,{number},{count}\n")
  }

  text.add("BRF:{figures.ran + figures.missed}\nBRH:{figures.ran}\n")
}

fn add_lines(edit text: Text, lines: [LineStanding], figures: Figures) {
  for each in lines {
    if each.standing.is_scored() { text.add("DA:{each.line},{each.count}\n") }
  }

  text.add("LF:{figures.ran + figures.missed}\nLH:{figures.ran}\n")
}
