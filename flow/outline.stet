// What a summary needs to know of the code. Nothing in this file is given any counts.
import ./plan { Plan }
import ./reachable { find_reachable, holds, size_of }
import ./report { Report, branches_before, covers, instructions_before }

// An `if`, by the index of its instruction and of the one that it jumps to.
pub data Fork { at: Size, target: Size }

// A routine has the instructions in start..end, and the `if`s in first_fork..end_fork.
pub data Extent { start: Size, end: Size, first_fork: Size, end_fork: Size }

// `is_reachable` and `is_marked` are by instruction. Each list is in the order of the source.
pub data Outline {
  is_reachable: List<Bool>,
  is_marked: List<Bool>,
  forks: List<Fork>,
  routines: List<Extent>,
}
  where is_marked.size == is_reachable.size
    and forks.all(fork => fork.at + 1 < is_marked.size and fork.target < is_marked.size)
    and routines.all(
      each => each.start <= each.end <= is_marked.size
        and each.first_fork <= each.end_fork <= forks.size
    )

pub fn outline_of(plan: Plan, routine_count: Size, is_marked: [Bool]) -> Outline {
  claim result.is_marked == is_marked
  claim every report: Report {
    if covers(report, routine_count, plan) { result.fits(report) }
  }

  // A line is reachable just when its block is.
  claim if find_reachable(plan) returns blocks {
    every routine in 0..routine_count {
      every node in 0..size_of(plan, routine) {
        shows_block(result.is_reachable, blocks, plan, routine, node)
      }
    }
  }

  reached = find_reachable(plan)
  var is_reachable = List<Bool>(), forks = List<Fork>(), routines = List<Extent>()
  for routine in 0..routine_count {
    invariant is_reachable.size == instructions_before(plan, plan.blocks_before(routine))
    invariant forks.size == branches_before(plan, plan.blocks_before(routine))

    // The lines of the routines that are done keep what they were given.
    invariant every done in 0..routine {
      every node in 0..size_of(plan, done) { shows_block(is_reachable, reached, plan, done, node) }
    }

    start = is_reachable.size
    first_fork = forks.size
    first = plan.first_block(routine)
    for node, block in plan.blocks_of(routine) {
      invariant is_reachable.size == instructions_before(plan, first + node)
      invariant forks.size == branches_before(plan, first + node)
      invariant every each in 0..node { shows_block(is_reachable, reached, plan, routine, each) }

      is_reachable.grow_by(Size(block.end - is_reachable.size), reached[routine][node])
      if block.exit == :branch {
        forks.push(Fork { at: block.end - 1, target: plan.start_of(first + block.target) })
      }
    }

    routines.push(Extent { start, end: is_reachable.size, first_fork, end_fork: forks.size })
  }

  Outline { is_reachable, is_marked, forks, routines }
}

pub spec fn Outline.fits(self, report: Report) -> Bool {
  @is_reachable.size == report.lines.size
    and @forks.size == report.branches.size
    and @routines.size == report.routines.size
}

spec fn shows_block(
  is_reachable: [Bool],
  blocks: [List<Bool>],
  plan: Plan,
  routine: Int,
  node: Int,
) -> Bool {
  block = plan.blocks_before(routine) + node
  every at in instructions_before(plan, block)..instructions_before(plan, block + 1) {
    is_reachable.get(at) == holds(blocks, routine, node)
  }
}
