import ../machine/assembler { assemble }

fn split_routine(index: Size, source: Str) -> FlowGraph {
  code = assemble(source)
  split(code, code.routines[index])
}

fn edge_names(flow: FlowGraph) -> List<Text> {
  flow.edges.map(edge => "{edge.from} {edge.kind.name} {edge.to}")
}

test "a block ends at a branch, at a call and before a jump's target" {
  source = """
    routine main
      r1 = 0
    again:
      r1 = r1 + 1
    unused:
      call stop
      if r1 < 5 goto again
      return
    routine stop
      halt
    """

  flow = split_routine(0, source)
  expect flow.blocks.map(block => block.end) == [1, 3, 4, 5]
  expect edge_names(flow) == [
    "4 enter 0",
    "0 fall_through 1",
    "1 fall_through 2",
    "2 jump 1",
    "2 fall_through 3",
    "3 leave 4",
  ]

  stop = split_routine(1, source)
  expect stop.blocks.map(block => block.end) == [6] and edge_names(stop) == ["1 enter 0"]
}

test "a branch to the next instruction has two edges" {
  flow = split_routine(0, "routine f\nif r1 == 0 goto next\nnext:\nhalt")
  expect edge_names(flow) == ["2 enter 0", "0 jump 1", "0 fall_through 1"]
}

test "code that can't be reached has blocks but no edges" {
  flow = split_routine(0, "routine f\nlive:\nreturn\ndead:\nif r1 == 0 goto dead\ngoto live")
  expect flow.blocks.size == 3
  expect edge_names(flow) == ["3 enter 0", "0 leave 3"]
}
