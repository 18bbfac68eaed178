// Splits routines into straight-line blocks, and connects the blocks as control can pass.
import bytes { Bytes }
import graph { Network }
import ../machine/code { Code, Instruction }

// The instructions in start..end. Control only comes in at the first, and only the last can send it
// elsewhere.
pub data Block { start: Size, end: Size }

pub type EdgeKind = enter | jump | fall_through | leave

pub data Edge { from: u32, to: u32, kind: EdgeKind }

pub Edge is Bytes

// Node n is block n, and one more node stands for the outside, from which every routine is entered
// and to which it returns. A call is an ordinary step from its block to the next. A block that
// halts has no edge out, and one that can't be reached has no edges at all.
pub data FlowGraph { blocks: List<Block>, edges: List<Edge> }

pub fn FlowGraph.outside(self) -> Size { @blocks.size }

pub fn FlowGraph.node_count(self) -> Size { @blocks.size + 1 }

pub fn FlowGraph.block_of(self, instruction: Size) -> Size {
  @blocks.partition_point(block => block.end <= instruction)
}

// The edges, in the form that the graph library takes.
pub fn FlowGraph.pairs(self) -> List<(Int, Int)> {
  @edges.map(edge => (Int(edge.from), Int(edge.to)))
}

pub fn FlowGraph.directed(self) -> Network {
  Network.from_edges(@node_count(), @pairs()) else panic("the assembler limits the code's size")
}

pub fn split(code: Code) -> FlowGraph {
  starts_block = find_block_starts(code)
  var blocks = List<Block>(), block_at = List<u32>(), start = 0
  for index in 0..code.instructions.size {
    block_at.push(u32(blocks.size))
    if starts_block[index + 1] {
      blocks.push(Block { start, end: index + 1 })
      start = index + 1
    }
  }

  edges = connect(code, blocks, block_at)
  var flow = FlowGraph { blocks, edges }
  is_reachable = flow.directed().graph.reached([flow.outside()])
  flow.edges.retain(edge => is_reachable[edge.from])
  flow
}

// The result has one more item, for the end of the code. A call ends its block, since it may never
// come back. That costs no counter, as it adds one node along with one edge.
fn find_block_starts(code: Code) -> List<Bool> {
  var starts_block = List.filled(code.instructions.size + 1, false)
  for index, instruction in code.instructions {
    match instruction {
      :jump(target) | :branch(_, _, _, target) => {
        starts_block[target] = true
        starts_block[index + 1] = true
      }
      :call(_) | :leave | :halt => starts_block[index + 1] = true
      :set(..) | :compute(..) | :load(..) | :store(..) => {}
    }
  }

  starts_block
}

fn connect(code: Code, blocks: [Block], block_at: [u32]) -> List<Edge> {
  outside = u32(blocks.size)
  var edges =
    code.routines.map(routine => Edge { from: outside, to: block_at[routine.start], kind: :enter })
  for index, block in blocks {
    from = u32(index)
    last = code.instructions[block.end - 1]
    if last is :jump(target) | :branch(_, _, _, target) {
      edges.push(Edge { from, to: block_at[target], kind: :jump })
    }

    if last is :leave { edges.push(Edge { from, to: outside, kind: :leave }) }
    if last.can_fall_through() { edges.push(Edge { from, to: from + 1, kind: :fall_through }) }
  }

  edges
}
