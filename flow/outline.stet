// What a summary needs to know of the code. Nothing in this file is given any counts.
import ./plan { Plan }
import ./reachable { find_reachable }

// An `if`, by the index of its instruction and of the one that it jumps to.
pub data Fork { at: Size, target: Size }

// A routine has the instructions in start..end, and the `if`s in first_fork..end_fork.
pub data Extent { start: Size, end: Size, first_fork: Size, end_fork: Size }

// `is_reachable` and `is_marked` are by instruction. Each list is in the order of the source.
pub data Outline {
  is_reachable: List<Bool> = [],
  is_marked: List<Bool>,
  forks: List<Fork> = [],
  routines: List<Extent> = [],
}

pub fn outline_of(plan: Plan, is_marked: [Bool]) -> Outline {
  var outline = Outline { is_marked }
  for routine, reached in find_reachable(plan) {
    start = outline.is_reachable.size
    first_fork = outline.forks.size
    first = plan.first_block(routine)
    for node, block in plan.blocks_of(routine) {
      outline.is_reachable.grow_to(block.end, reached[node])
      if block.exit == :branch {
        outline.forks.push(Fork { at: block.end - 1, target: plan.start_of(first + block.target) })
      }
    }

    outline.routines.push(Extent {
      start,
      end: outline.is_reachable.size,
      first_fork,
      end_fork: outline.forks.size,
    })
  }

  outline
}
