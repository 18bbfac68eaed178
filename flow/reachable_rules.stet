// What it means for a block to be reachable. None of this is compiled.
part of reachable

// Whether a table of blocks, by routine, has this one.
pub spec fn holds(blocks: [List<Bool>], routine: Int, node: Int) -> Bool {
  blocks.get(routine) is some(nodes) and nodes.get(node) == true
}

// Paths lead to just these blocks: none leads out of them, and no fewer blocks would do.
pub spec fn is_just_reachable(blocks: [List<Bool>], plan: Plan) -> Bool {
  opaque

  is_closed(blocks, plan) and every other: List<List<Bool>> {
    if is_closed(other, plan) { is_within(blocks, other) }
  }
}

// An instruction is shown as reachable just when a path leads to its block.
pub spec fn shows_reachable(is_reachable: [Bool], plan: Plan) -> Bool {
  opaque

  any blocks: List<List<Bool>> {
    is_just_reachable(blocks, plan) and every routine in 0..plan.routine_ends.size {
      every node in 0..size_of(plan, routine) {
        shows_block(is_reachable, blocks, plan, routine, node)
      }
    }
  }
}

spec fn shows_block(
  is_reachable: [Bool],
  blocks: [List<Bool>],
  plan: Plan,
  routine: Int,
  node: Int,
) -> Bool {
  block = plan.blocks_before(routine) + node
  every at in instructions_before(plan, block)..instructions_before(plan, block + 1) {
    is_reachable.get(at) == holds(blocks, routine, node)
  }
}

// They have each routine's first block, and each block that a path can go on to from one of them.
spec fn is_closed(blocks: [List<Bool>], plan: Plan) -> Bool {
  every routine in 0..plan.routine_ends.size {
    holds(blocks, routine, 0) and every node in 0..size_of(plan, routine) {
      if holds(blocks, routine, node) and block_at(plan, routine, node) is some(block) {
        (block.exit is not (:jump | :branch) or holds(blocks, routine, block.target))
          and (not goes_on(block, blocks, plan) or holds(blocks, routine, node + 1))
      }
    }
  }
}

spec fn goes_on(block: Block, blocks: [List<Bool>], plan: Plan) -> Bool {
  block.exit is :step | :branch or (block.exit == :call and has_return(blocks, plan, block.target))
}

spec fn has_return(blocks: [List<Bool>], plan: Plan, routine: Int) -> Bool {
  any node in 0..size_of(plan, routine) {
    holds(blocks, routine, node) and block_at(plan, routine, node)?.exit == :leave
  }
}

spec fn is_within(blocks: [List<Bool>], other: [List<Bool>]) -> Bool {
  every routine, nodes in blocks {
    every node in 0..nodes.size {
      if holds(blocks, routine, node) { holds(other, routine, node) }
    }
  }
}

pub spec fn size_of(plan: Plan, routine: Int) -> Int {
  if 0 <= routine < plan.routine_ends.size {
    plan.blocks_before(routine + 1) - plan.blocks_before(routine)
  } else {
    0
  }
}

spec fn block_at(plan: Plan, routine: Int, node: Int) -> Block? {
  if 0 <= node < size_of(plan, routine) {
    plan.blocks.get(plan.blocks_before(routine) + node)
  } else {
    none
  }
}

// Whatever a run's `if`s do, however deep its calls go, and whichever are stubbed, it stays in the
// blocks that were found. A run is given as its call stack in each block that it enters, with that
// block last.
pub proof fn no_run_escapes(plan: Plan, blocks: [List<Bool>], run: [List<Spot>]) {
  require is_just_reachable(blocks, plan)
  require is_run(run, blocks, plan)
  claim every stack in run {
    every spot in stack { holds(blocks, spot.routine, spot.node) }
  }

  prove every time in 0..run.size { is_sound(run[time], blocks, plan) } by {
    run_is_sound(run, time, blocks, plan)
  }
}

spec fn is_run(run: [List<Spot>], blocks: [List<Bool>], plan: Plan) -> Bool {
  every time in 0..run.size {
    if time == 0 {
      is_entered(run[0], [], plan)
    } else {
      is_move(run[time - 1], run[time], blocks, plan)
    }
  }
}

// A stubbed call only comes back to a block that was found.
spec fn is_move(before: [Spot], after: [Spot], blocks: [List<Bool>], plan: Plan) -> Bool {
  top = before.last() else return false
  block = block_at(plan, top.routine, top.node) else return false
  callers = before[..before.size - 1]
  match block.exit {
    :step => is_at(after, callers, top.routine, top.node + 1)
    :jump => is_at(after, callers, top.routine, block.target)
    :branch => is_at(after, callers, top.routine, top.node + 1)
      or is_at(after, callers, top.routine, block.target)
    :call => (is_entered(after, before, plan) and is_at(after, before, block.target, 0))
      or (holds(blocks, top.routine, top.node + 1)
        and is_at(after, callers, top.routine, top.node + 1))
    :leave => callers.last() is some(call)
      and is_at(after, callers[..callers.size - 1], call.routine, call.node + 1)
    :halt => false
  }
}

spec fn is_entered(stack: [Spot], callers: [Spot], plan: Plan) -> Bool {
  stack.last() is some(top)
    and top.routine < plan.routine_ends.size
    and is_at(stack, callers, top.routine, 0)
}

spec fn is_at(stack: [Spot], callers: [Spot], routine: Int, node: Int) -> Bool {
  stack.size == callers.size + 1
    and callers.is_prefix_of(stack)
    and stack[callers.size].routine == routine
    and stack[callers.size].node == node
}

// The rest is only for the steps of the proofs.

// Each block of the stack was found, and each but the last calls the routine of the next.
spec fn is_sound(stack: [Spot], blocks: [List<Bool>], plan: Plan) -> Bool {
  (every spot in stack { holds(blocks, spot.routine, spot.node) })
    and every depth in 1..stack.size {
      block_at(plan, stack[depth - 1].routine, stack[depth - 1].node) is some(block)
        and block.exit == :call
        and block.target == stack[depth].routine
    }
}

spec fn is_found(reached: [List<Bool>], pending: [Spot], routine: Int, node: Int) -> Bool {
  holds(reached, routine, node) or is_listed(pending, routine, node)
}

spec fn is_listed(spots: [Spot], routine: Int, node: Int) -> Bool {
  any spot in spots { spot.routine == routine and spot.node == node }
}

proof fn run_is_sound(run: [List<Spot>], time: Int, blocks: [List<Bool>], plan: Plan) {
  require is_closed(blocks, plan), is_run(run, blocks, plan), 0 <= time < run.size
  decreases time
  claim is_sound(run[time], blocks, plan)

  if time > 0 { run_is_sound(run, time - 1, blocks, plan) }
}
