import ./tree { Link }

// Block 0 branches to block 1 in both ways, and that returns.
const two_ways: List<Edge> = [
  Edge { from: 2, to: 0, kind: :enter },
  Edge { from: 0, to: 1, kind: :jump },
  Edge { from: 0, to: 1, kind: :fall_through },
  Edge { from: 1, to: 2, kind: :leave },
]

fn accepts(counted: [u32], links: [(u32, u32)]) -> Bool {
  tree = SpanningTree { counted, links: links.map(((node, edge)) => Link { node, edge }) }
  is_solvable(two_ways, tree, 2)
}

test accepts {
  [2, 3], [(1, 1), (0, 0)]    => true
  [1, 2], [(0, 0), (1, 3)]    => true
  [2, 3], [(0, 0), (1, 1)]    => false  // A parent comes before its child.
  [2], [(1, 1), (0, 0)]       => false  // An edge is left out.
  [2, 3, 3], [(1, 1), (0, 0)] => false  // An edge is counted twice.
  [1, 2, 3], [(1, 1), (0, 0)] => false  // A link is counted.
  [2, 3], [(1, 0), (0, 1)]    => false  // A link doesn't touch its node.
  [2, 3], [(1, 1), (2, 0)]    => false  // The root has a link.
}
