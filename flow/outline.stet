// What a summary needs to know of the code. Nothing in this file is given any counts.
import ./plan { Plan }
import ./report { Report, branches_before, covers, instructions_before }

// An `if`, by the index of its instruction and of the one that it jumps to.
pub data Fork { at: Size, target: Size }

// A routine has the instructions in start..end, and the `if`s in first_fork..end_fork.
pub data Extent { start: Size, end: Size, first_fork: Size, end_fork: Size }

// `is_reachable` and `is_marked` are by instruction. Each list is in the order of the source.
pub data Outline {
  is_reachable: List<Bool>,
  is_marked: List<Bool>,
  forks: List<Fork>,
  routines: List<Extent>,
}
  where is_marked.size == is_reachable.size
    and forks.all(fork => fork.at + 1 < is_marked.size and fork.target < is_marked.size)
    and routines.all(
      each => each.start <= each.end <= is_marked.size
        and each.first_fork <= each.end_fork <= forks.size
    )

// A Program doesn't keep its outline, since only a summary needs the `if`s and the extents.
pub fn outline_of(
  plan: Plan,
  routine_count: Size,
  is_reachable: [Bool],
  is_marked: [Bool],
) -> Outline {
  claim result.is_reachable == is_reachable and result.is_marked == is_marked
  claim every report: Report {
    if covers(report, routine_count, plan) { result.fits(report) }
  }

  var forks = List<Fork>(), routines = List<Extent>(), end = 0
  for routine in 0..routine_count {
    // So far, the outline has as many instructions and `if`s as a report of these routines does.
    invariant end == instructions_before(plan, plan.blocks_before(routine))
    invariant forks.size == branches_before(plan, plan.blocks_before(routine))

    start = end
    first_fork = forks.size
    first = plan.first_block(routine)
    for node, block in plan.blocks_of(routine) {
      invariant end == instructions_before(plan, first + node)
      invariant forks.size == branches_before(plan, first + node)

      end = block.end
      if block.exit == :branch {
        forks.push(Fork { at: block.end - 1, target: plan.start_of(first + block.target) })
      }
    }

    routines.push(Extent { start, end, first_fork, end_fork: forks.size })
  }

  if end != is_reachable.size { panic("the routines have all of the instructions") }
  Outline { is_reachable, is_marked, forks, routines }
}

pub spec fn Outline.fits(self, report: Report) -> Bool {
  @is_reachable.size == report.lines.size
    and @forks.size == report.branches.size
    and @routines.size == report.routines.size
}
