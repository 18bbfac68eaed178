// Says how well the code is covered, from its report and its outline.
import ../machine/interpreter { Count }
import ./counts { CountsError }
import ./outline { Outline }
import ./report { Direction, LineCount, Report }

// A line or a way has the first of these that applies.
pub type Standing = unreachable | excluded | ran | missed

// An instruction's line, with its count in the report.
pub data LineStanding { line: Int, standing: Standing, count: Count }

// One way of the `if` on this line, and how many times it went that way.
pub data WayStanding { line: Int, direction: Direction, standing: Standing, count: Count }

// Each list is in the order of the source, and an `if`'s jump comes before its fall-through.
pub type Summary { pub readonly lines: List<LineStanding>, pub readonly ways: List<WayStanding> }

pub fn summarize(report: Report, outline: Outline) -> Summary fails CountsError {
  lines = line_standings(report, outline)
  if lines.any(each => each.standing == :unreachable and each.count > 0) { fail :damaged }
  Summary { lines, ways: way_standings(report, outline) }
}

fn line_standings(report: Report, outline: Outline) -> List<LineStanding> {
  List.filled_by(report.lines.size, at => {
    LineCount { line, count } = report.lines[at]
    standing = standing_of(outline.is_reachable[at], outline.is_marked[at], count)
    LineStanding { line, standing, count }
  })
}

fn way_standings(report: Report, outline: Outline) -> List<WayStanding> {
  List.filled_by(2 * report.branches.size, way => {
    branch = report.branches[way / 2]
    fork = outline.forks[way / 2]
    (direction, count, leads_to) = if way % 2 == 0 {
      (Direction.jump, branch.jumped, fork.target)
    } else {
      (Direction.fall_through, branch.fell_through, fork.at + 1)
    }

    is_marked = outline.is_marked[fork.at] or outline.is_marked[leads_to]
    standing = standing_of(outline.is_reachable[fork.at], is_marked, count)
    WayStanding { line: branch.line, direction, standing, count }
  })
}

table standing_of(is_reachable: Bool, is_marked: Bool, count: Count) -> Standing {
  false | _     | _ => :unreachable
  true  | true  | _ => :excluded
  true  | false | 0 => :missed
  true  | false | _ => :ran
}
