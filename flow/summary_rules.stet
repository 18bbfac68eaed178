// What it means for a summary to be right. None of this is compiled.
part of summary

// It has the report's lines, ways and routines, with their counts, and the standings that they
// earn.
pub spec fn is_summary_of(summary: Summary, report: Report, outline: Outline) -> Bool {
  outline.fits(report)
    and are_lines_of(summary.lines, report, outline)
    and are_ways_of(summary.ways, report, outline)
    and are_routines_of(summary.routines, summary.lines, summary.ways, report, outline)
}

pub spec fn ran_dead_code(report: Report, outline: Outline) -> Bool {
  any at, line in report.lines { line.count > 0 and outline.is_reachable.get(at) == false }
}

spec fn are_lines_of(lines: [LineStanding], report: Report, outline: Outline) -> Bool {
  outline.fits(report) and lines.size == report.lines.size and every at, each in lines {
    each.line == report.lines[at].line
      and each.count == report.lines[at].count
      and applies(each.standing, outline.is_reachable[at], outline.is_marked[at], each.count)
  }
}

spec fn are_ways_of(ways: [WayStanding], report: Report, outline: Outline) -> Bool {
  outline.fits(report) and ways.size == 2 * report.branches.size and every index, way in ways {
    branch = report.branches[index / 2]
    fork = outline.forks[index / 2]
    is_jump = way.direction == :jump
    is_marked = outline.is_marked[fork.at]
      or outline.is_marked[if is_jump { fork.target } else { fork.at + 1 }]

    is_jump == (index % 2 == 0)
      and way.line == branch.line
      and way.count == (if is_jump { branch.jumped } else { branch.fell_through })
      and way.if_count == report.lines[fork.at].count
      and applies(way.standing, outline.is_reachable[fork.at], is_marked, way.count)
  }
}

spec fn applies(standing: Standing, is_reachable: Bool, is_marked: Bool, count: Int) -> Bool {
  match standing {
    :unreachable => not is_reachable
    :excluded => is_reachable and is_marked
    :ran => is_reachable and not is_marked and count > 0
    :missed => is_reachable and not is_marked and count == 0
  }
}

spec fn are_routines_of(
  routines: [RoutineSummary],
  lines: [LineStanding],
  ways: [WayStanding],
  report: Report,
  outline: Outline,
) -> Bool {
  outline.fits(report)
    and lines.size == report.lines.size
    and ways.size == 2 * report.branches.size
    and routines.size == report.routines.size
    and every index, routine in routines {
      extent = outline.routines[index]
      routine.name == report.routines[index].name
        and routine.count == report.routines[index].count
        and routine.line_figures.tally(lines.map(each => each.standing)[extent.start..extent.end])
        and routine.way_figures.tally(
          ways.map(each => each.standing)[2 * extent.first_fork..2 * extent.end_fork]
        )
    }
}

// If no count in the report falls, no score does.
pub proof fn no_score_falls(
  before: Summary,
  less: Report,
  after: Summary,
  more: Report,
  outline: Outline,
) {
  require is_summary_of(before, less, outline), is_summary_of(after, more, outline)
  require every at, line in less.lines { line.count <= more.lines[at].count }
  require every index, branch in less.branches {
    branch.jumped <= more.branches[index].jumped
      and branch.fell_through <= more.branches[index].fell_through
  }

  claim before.line_figures.score() <= after.line_figures.score()
  claim before.way_figures.score() <= after.way_figures.score()
  claim every index, routine in before.routines {
    routine.line_figures.score() <= after.routines[index].line_figures.score()
      and routine.way_figures.score() <= after.routines[index].way_figures.score()
  }

  spec old_lines = before.lines.map(each => each.standing)
  spec new_lines = after.lines.map(each => each.standing)
  spec old_ways = before.ways.map(each => each.standing)
  spec new_ways = after.ways.map(each => each.standing)

  // Counts only decide between ran and missed, so a higher one can only turn missed into ran.
  prove only_more_ran(old_lines, new_lines) and only_more_ran(old_ways, new_ways)
  score_never_falls(before.line_figures, old_lines, after.line_figures, new_lines)
  score_never_falls(before.way_figures, old_ways, after.way_figures, new_ways)
  prove every index, routine in before.routines {
    routine.line_figures.score() <= after.routines[index].line_figures.score()
  } by {
    spec extent = outline.routines[index]
    score_never_falls(
      routine.line_figures,
      old_lines[extent.start..extent.end],
      after.routines[index].line_figures,
      new_lines[extent.start..extent.end],
    )
  }

  prove every index, routine in before.routines {
    routine.way_figures.score() <= after.routines[index].way_figures.score()
  } by {
    spec extent = outline.routines[index]
    score_never_falls(
      routine.way_figures,
      old_ways[2 * extent.first_fork..2 * extent.end_fork],
      after.routines[index].way_figures,
      new_ways[2 * extent.first_fork..2 * extent.end_fork],
    )
  }
}

spec fn shortfalls_at(
  place: Place,
  lines: Figures,
  ways: Figures,
  least_lines: Score,
  least_ways: Score,
) -> [Shortfall] {
  [
    Shortfall { place, kind: :lines, score: lines.score(), minimum: least_lines },
    Shortfall { place, kind: :ways, score: ways.score(), minimum: least_ways },
  ].filter(each => each.score < each.minimum)
}
