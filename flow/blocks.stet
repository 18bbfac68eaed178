// Splits a routine into straight-line blocks, and connects the blocks as control can pass.
import bytes { Bytes }
import ../machine/code { Code, Instruction, Routine }

// How control leaves a block. In a routine's graph, a call is an ordinary step to the next block.
pub type Exit = step | call | branch | jump | leave | halt

// A block has the instructions from the end of the block before it, up to `end`. Control only comes
// in at the first, and only the last can send it elsewhere. A jump or a branch goes to block
// `target` of the same routine, and a call to routine `target`. `counted` has a bit for each kind
// of edge that has a counter here.
pub data Block {
  end: u32,
  target: u32 = 0,
  exit: Exit,
  // Whether a path leads here if every call comes back. The places of the counters depend on this,
  // and so saved counts do. It doesn't say that a run can get here, which is for reachable.stet.
  is_in_graph: Bool = false,
  counted: u8 = 0,
}

pub type EdgeKind = enter | jump | fall_through | leave

pub data Edge { from: u32, to: u32, kind: EdgeKind }

pub Edge is Bytes

// The block that keeps an edge's counter, which is the one that it leaves unless that's the
// outside.
pub fn Edge.owner(self) -> u32 {
  if @kind == :enter { @to } else { @from }
}

pub fn Block.counts(self, kind: EdgeKind) -> Bool { (@counted >> Int(kind)) & 1 == 1 }

pub fn Block.add_counter(edit self, kind: EdgeKind) { @counted |= u8(1) << Int(kind) }

// Where a block's descendants in the depth-first search are in the postorder. It's the `last`.
pub data Span { first: u32, last: u32 }

// One routine's graph. Node n is block n, and one more node stands for the outside, from which the
// routine is entered and to which it returns. A block that halts has no edge out, and one that
// isn't in the graph has no edges at all, and isn't in `postorder`.
pub data FlowGraph {
  blocks: List<Block>,
  edges: List<Edge>,
  postorder: List<u32>,
  spans: List<Span>,
}

pub fn FlowGraph.outside(self) -> Size { @blocks.size }

pub fn FlowGraph.node_count(self) -> Size { @blocks.size + 1 }

// Whether the depth-first search went through `ancestor` on its way to `block`, or they're the
// same.
pub fn FlowGraph.descends_from(self, block: u32, ancestor: u32) -> Bool {
  span = @spans[ancestor]
  (span.first <= @spans[block].last) & (@spans[block].last <= span.last)
}

pub fn split(code: Code, routine: Routine) -> FlowGraph {
  var blocks = find_blocks(code.instructions[routine.start..routine.end], routine.start)
  (postorder, spans) = search(edit blocks)
  edges = edges_of(blocks)
  FlowGraph { blocks, edges, postorder, spans }
}

// A call ends its block, since it may never come back. That costs no counter, as it adds one node
// along with one edge.
fn find_blocks(instructions: [Instruction], start: Size) -> List<Block> {
  // This first has a 1 where each block starts, and then each instruction's block, counted from 1.
  var numbers = List.filled(instructions.size + 1, u32(0))
  numbers[0] = 1
  for index, instruction in instructions {
    if instruction is :jump(target) | :branch(_, _, _, target) { numbers[target - start] = 1 }
    numbers[index + 1] |= u32(instruction is not (:set(..) | :compute(..) | :load(..) | :store(..)))
  }

  for index in 1..numbers.size { numbers[index] += numbers[index - 1] }
  var blocks = List.filled(Int(numbers[instructions.size]) - 1, Block { end: 0, exit: :step })
  for index in 0..instructions.size { blocks[numbers[index] - 1].end = u32(start + index + 1) }
  for edit block in blocks {
    (block.exit, block.target) = match instructions[Int(block.end) - 1 - start] {
      :branch(_, _, _, target) => (Exit.branch, numbers[target - start] - 1)
      :jump(target) => (Exit.jump, numbers[target - start] - 1)
      :call(routine) => (Exit.call, u32(routine))
      :leave => (Exit.leave, u32(0))
      :halt => (Exit.halt, u32(0))
      else => (Exit.step, u32(0))
    }
  }

  blocks
}

// Searches depth first, taking jumps before fall-throughs, and marks the blocks that it reaches.
fn search(edit blocks: [Block]) -> (List<u32>, List<Span>) {
  var spans = List.filled(blocks.size, Span { first: 0, last: 0 })
  var postorder = List<u32>(), path = List<u32>()
  postorder.reserve(blocks.size)
  path.reserve(blocks.size)
  path.push(0)
  blocks[0].is_in_graph = true
  while path.last() is some(last) {
    node = u32(last)
    block = blocks[node]
    next = if block.exit is :branch | :jump and not blocks[block.target].is_in_graph {
      block.target
    } else if block.exit is :branch | :step | :call and not blocks[node + 1].is_in_graph {
      node + 1
    } else {
      spans[node].last = u32(postorder.size)
      postorder.push(node)
      path.pop()
      continue
    }

    blocks[next].is_in_graph = true
    spans[next].first = u32(postorder.size)
    path.push(next)
  }

  (postorder, spans)
}

// A routine's edges. The way in is first, and then each block's jump or return, and its
// fall-through.
pub fn edges_of(blocks: [Block]) -> List<Edge> {
  outside = u32(blocks.size)
  var edges = List.filled(2 * blocks.size + 1, Edge { from: outside, to: 0, kind: :enter })
  var size = 1

  // Both edges are always written, and then kept or not, since a branch here would be hard to
  // guess.
  for index, block in blocks {
    if not block.is_in_graph { continue }
    from = u32(index)
    is_leave = block.exit == :leave
    edges[size] = Edge {
      from,
      to: if is_leave { outside } else { block.target },
      kind: if is_leave { :leave } else { :jump },
    }

    size += Int(block.exit is :branch | :jump | :leave)
    edges[size] = Edge { from, to: from + 1, kind: :fall_through }
    size += Int(block.exit is :branch | :step | :call)
  }

  edges.truncate(size)
  edges
}
