// Finds the blocks and the instructions that a path leads to from the start of their routine.
//
// A path only goes on past a call if the called routine can return.
part reachable_rules

import ./blocks { Block }
import ./plan { Plan }
import ./report { instructions_before }

// Block `node` of a routine.
pub data Spot { routine: Size, node: Size }

// Says of each instruction whether a path leads to it.
pub fn reachable_instructions(plan: Plan) -> List<Bool> {
  claim shows_reachable(result, plan)

  reached = find_reachable(plan)
  var is_reachable = List<Bool>()
  for routine in 0..plan.routine_ends.size {
    invariant is_reachable.size == instructions_before(plan, plan.blocks_before(routine))

    // The instructions of the routines that are done keep what they were given.
    invariant every done in 0..routine {
      every node in 0..size_of(plan, done) { shows_block(is_reachable, reached, plan, done, node) }
    }

    first = plan.first_block(routine)
    for node, block in plan.blocks_of(routine) {
      invariant is_reachable.size == instructions_before(plan, first + node)
      invariant every each in 0..node { shows_block(is_reachable, reached, plan, routine, each) }

      is_reachable.grow_by(Size(block.end - is_reachable.size), reached[routine][node])
    }
  }

  is_reachable
}

// Says of each block of each routine whether a path leads to it. Each block is followed once, so
// the time doesn't depend on how the calls are chained.
pub fn find_reachable(plan: Plan) -> List<List<Bool>> {
  claim result.size == plan.routine_ends.size
  claim every routine, nodes in result { nodes.size == size_of(plan, routine) }
  claim is_just_reachable(result, plan)

  routine_count = plan.routine_ends.size
  var reached =
    List.filled_by(routine_count, routine => List.filled(plan.blocks_of(routine).size, false))
  var pending = List.filled_by(routine_count, routine => Spot { routine, node: 0 })

  // The block after a call waits here until the called routine is found to return.
  var waiting = List.filled(routine_count, List<Spot>())
  var can_return = List.filled(routine_count, false)
  while pending.pop() is some(spot) {
    invariant reached.size == routine_count
      and waiting.size == routine_count
      and can_return.size == routine_count
    invariant every routine, nodes in reached { nodes.size == size_of(plan, routine) }
    invariant every routine in 0..routine_count {
      can_return[routine] == has_return(reached, plan, routine)
    }

    // Whatever a reached block leads to has been reached, or is pending or waiting.
    invariant every routine in 0..routine_count { is_found(reached, pending, routine, 0) }
    invariant every routine in 0..routine_count {
      every node in 0..size_of(plan, routine) {
        if holds(reached, routine, node)
            and block_at(plan, routine, node) is some(done)
            and done.exit is :jump | :branch {
          is_found(reached, pending, routine, done.target)
        }
      }
    }

    invariant every routine in 0..routine_count {
      every node in 0..size_of(plan, routine) {
        if holds(reached, routine, node)
            and block_at(plan, routine, node)?.exit is :step | :branch {
          is_found(reached, pending, routine, node + 1)
        }
      }
    }

    invariant every routine in 0..routine_count {
      every node in 0..size_of(plan, routine) {
        if holds(reached, routine, node)
            and block_at(plan, routine, node) is some(done)
            and done.exit == :call {
          done.target < routine_count
            and if can_return[done.target] {
              is_found(reached, pending, routine, node + 1)
            } else {
              is_listed(waiting[done.target], routine, node + 1)
            }
        }
      }
    }

    // Nothing is reached, pending or waiting without a path to it.
    invariant every callee, spots in waiting {
      every each in spots {
        holds(reached, each.routine, each.node - 1)
          and block_at(plan, each.routine, each.node - 1) is some(done)
          and done.exit == :call
          and done.target == callee
      }
    }

    invariant every other: List<List<Bool>> {
      if is_closed(other, plan) {
        is_within(reached, other)
          and every each in pending { holds(other, each.routine, each.node) }
      }
    }

    if reached[spot.routine][spot.node] { continue }
    reached[spot.routine][spot.node] = true
    block = plan.blocks_of(spot.routine)[spot.node]
    next = Spot { ..spot, node: spot.node + 1 }
    target = Spot { ..spot, node: block.target }
    match block.exit {
      :step => pending.push(next)
      :jump => pending.push(target)
      :branch => pending.extend([next, target])
      :call if can_return[block.target] => pending.push(next)
      :call => waiting[block.target].push(next)
      :leave => {
        can_return[spot.routine] = true
        pending.append(replace(edit waiting[spot.routine], []))
      }
      :halt => {}
    }
  }

  reached
}
