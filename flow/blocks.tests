import ../machine/assembler { assemble }

fn edge_names(flow: FlowGraph) -> List<Text> {
  flow.edges.map(edge => "{edge.from} {edge.kind.name} {edge.to}")
}

test "a block ends at a branch, at a call and before a jump's target" {
  flow = split(assemble("""
    routine main
      r1 = 0
    again:
      r1 = r1 + 1
    unused:
      call stop
      if r1 < 5 goto again
      return
    routine stop
      halt
    """))

  expect flow.blocks.map(block => (block.start, block.end))
    == [(0, 1), (1, 3), (3, 4), (4, 5), (5, 6)]
  expect [0, 1, 2, 3, 4, 5].map(index => flow.block_of(index)) == [0, 1, 1, 2, 3, 4]
  expect edge_names(flow) == [
    "5 enter 0",
    "5 enter 4",
    "0 fall_through 1",
    "1 fall_through 2",
    "2 jump 1",
    "2 fall_through 3",
    "3 leave 5",
  ]
}

test "a branch to the next instruction has two edges" {
  flow = split(assemble("routine f\nif r1 == 0 goto next\nnext:\nhalt"))
  expect edge_names(flow) == ["2 enter 0", "0 jump 1", "0 fall_through 1"]
}

test "code that can't be reached has blocks but no edges" {
  flow = split(assemble("routine f\nlive:\nreturn\ndead:\nif r1 == 0 goto dead\ngoto live"))
  expect flow.blocks.size == 3
  expect edge_names(flow) == ["3 enter 0", "0 leave 3"]
}
