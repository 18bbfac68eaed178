// The least scores that a build will accept, and where a summary falls short of them.
part of summary

// The first two are for the whole program, and the others are for every routine.
pub data Minimums {
  lines: Score = 0,
  ways: Score = 0,
  routine_lines: Score = 0,
  routine_ways: Score = 0,
}

pub type Place = whole_program | routine(Text)
pub type ScoreKind = lines | ways
pub data Shortfall { place: Place, kind: ScoreKind, score: Score, minimum: Score }

// The whole program comes first, and then the routines in the order of the source. Each has its
// lines before its ways.
pub fn Summary.shortfalls(self, minimums: Minimums = Minimums {}) -> List<Shortfall> {
  claim never panics
  claim result
    == shortfalls_at(:whole_program, @line_figures, @way_figures, minimums.lines, minimums.ways)
      + @routines.flat_map(
        each => shortfalls_at(
          :routine(each.name),
          each.line_figures,
          each.way_figures,
          minimums.routine_lines,
          minimums.routine_ways,
        )
      )

  // A build that asks for 1000 passes just when nothing is missed.
  claim if minimums == Minimums { lines: 1000, ways: 1000 } {
    result.is_empty()
      == (@lines.all(each => each.standing != :missed)
        and @ways.all(each => each.standing != :missed))
  }

  var found = List<Shortfall>()
  add_if_short(edit found, :whole_program, :lines, @line_figures, minimums.lines)
  add_if_short(edit found, :whole_program, :ways, @way_figures, minimums.ways)
  for routine in @routines {
    place = Place.routine(routine.name)
    add_if_short(edit found, place, :lines, routine.line_figures, minimums.routine_lines)
    add_if_short(edit found, place, :ways, routine.way_figures, minimums.routine_ways)
  }

  found
}

fn add_if_short(
  edit found: List<Shortfall>,
  place: Place,
  kind: ScoreKind,
  figures: Figures,
  minimum: Score,
) {
  score = figures.score()
  if score < minimum { found.push(Shortfall { place, kind, score, minimum }) }
}
