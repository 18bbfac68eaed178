// Finds the blocks that a path leads to from the start of their routine.
//
// A path only goes on past a call if the called routine can return. A block's `is_reachable` takes
// every call to come back, and has to stay that way, since the places of the counters depend on it.
import ./plan { Plan }

// Block `node` of a routine.
data Spot { routine: Size, node: Size }

// Says of each block of each routine whether a path leads to it. Each block is followed once, so
// the time doesn't depend on how the calls are chained.
pub fn find_reachable(plan: Plan) -> List<List<Bool>> {
  routine_count = plan.routine_ends.size
  var reached =
    List.filled_by(routine_count, routine => List.filled(plan.blocks_of(routine).size, false))
  var pending = List.filled_by(routine_count, routine => Spot { routine, node: 0 })

  // The block after a call waits here until the called routine is found to return.
  var waiting = List.filled(routine_count, List<Spot>())
  var can_return = List.filled(routine_count, false)
  while pending.pop() is some(spot) {
    if reached[spot.routine][spot.node] { continue }
    reached[spot.routine][spot.node] = true
    block = plan.blocks_of(spot.routine)[spot.node]
    next = Spot { ..spot, node: spot.node + 1 }
    target = Spot { ..spot, node: block.target }
    match block.exit {
      :step => pending.push(next)
      :jump => pending.push(target)
      :branch => pending.extend([next, target])
      :call if can_return[block.target] => pending.push(next)
      :call => waiting[block.target].push(next)
      :leave => {
        can_return[spot.routine] = true
        pending.append(replace(edit waiting[spot.routine], []))
      }
      :halt => {}
    }
  }

  reached
}
