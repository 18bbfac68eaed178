// Says how well the code is covered, from its report and its outline.
part lcov, minimums, summary_rules

import ../machine/interpreter { Count }
import ./counts { CountsError }
import ./figures { Figures, Score, Standing, figures_of, only_more_ran, score_never_falls }
import ./outline { Outline }
import ./report { Direction, LineCount, Report }

// An instruction's line, with its count in the report.
pub data LineStanding { line: Int, standing: Standing, count: Count }

// One way of the `if` on this line, which went that way `count` times, and was reached `if_count`
// times.
pub data WayStanding {
  line: Int,
  direction: Direction,
  standing: Standing,
  count: Count,
  if_count: Count,
}

// `count` is how many times the routine was called or run. `first_scored_line` is the first of its
// lines that ran or was missed.
pub data RoutineSummary {
  name: Text,
  count: Count,
  first_scored_line: Int?,
  line_figures: Figures,
  way_figures: Figures,
}

// Each list is in the order of the source, and an `if`'s jump comes before its fall-through. The
// figures here are for the whole program.
pub type Summary {
  pub readonly lines: List<LineStanding>,
  pub readonly ways: List<WayStanding>,
  pub readonly routines: List<RoutineSummary>,
  pub readonly line_figures: Figures,
  pub readonly way_figures: Figures,
}
  claim @line_figures.tally(@lines.map(each => each.standing))
  claim @way_figures.tally(@ways.map(each => each.standing))

pub fn summarize(report: Report, outline: Outline) -> Summary fails CountsError {
  proved require outline.fits(report)
  claim never panics
  claim if ran_dead_code(report, outline) {
    fails :damaged
  } else {
    succeeds and is_summary_of(result, report, outline)
  }

  lines = line_standings(report, outline)
  if lines.any(each => each.standing == :unreachable and each.count > 0) { fail :damaged }

  ways = way_standings(report, outline)
  by_line = lines.map(each => each.standing)
  by_way = ways.map(each => each.standing)
  routines = List.filled_by(report.routines.size, routine => {
    extent = outline.routines[routine]
    RoutineSummary {
      name: report.routines[routine].name,
      count: report.routines[routine].count,
      first_scored_line: lines[extent.start..extent.end].first_where(
        each => each.standing.is_scored()
      )?.line,
      line_figures: figures_of(by_line[extent.start..extent.end]),
      way_figures: figures_of(by_way[2 * extent.first_fork..2 * extent.end_fork]),
    }
  })

  Summary {
    lines,
    ways,
    routines,
    line_figures: figures_of(by_line),
    way_figures: figures_of(by_way),
  }
}

fn line_standings(report: Report, outline: Outline) -> List<LineStanding> {
  proved require outline.fits(report)
  claim are_lines_of(result, report, outline)

  List.filled_by(report.lines.size, at => {
    LineCount { line, count } = report.lines[at]
    standing = standing_of(outline.is_reachable[at], outline.is_marked[at], count)
    LineStanding { line, standing, count }
  })
}

fn way_standings(report: Report, outline: Outline) -> List<WayStanding> {
  proved require outline.fits(report)
  claim are_ways_of(result, report, outline)

  List.filled_by(2 * report.branches.size, way => {
    branch = report.branches[way / 2]
    fork = outline.forks[way / 2]
    (direction, count, leads_to) = if way % 2 == 0 {
      (Direction.jump, branch.jumped, fork.target)
    } else {
      (Direction.fall_through, branch.fell_through, fork.at + 1)
    }

    is_marked = outline.is_marked[fork.at] or outline.is_marked[leads_to]
    standing = standing_of(outline.is_reachable[fork.at], is_marked, count)
    WayStanding {
      line: branch.line,
      direction,
      standing,
      count,
      if_count: report.lines[fork.at].count,
    }
  })
}

table standing_of(is_reachable: Bool, is_marked: Bool, count: Count) -> Standing {
  false | _     | _ => :unreachable
  true  | true  | _ => :excluded
  true  | false | 0 => :missed
  true  | false | _ => :ran
}
