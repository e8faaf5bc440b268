// Returns the node and all of its ancestors, ending with the root.
fn lineage(parents: [Size], node: Size) -> List<Size> {
  var nodes: List<Size> = [node]
  while nodes[nodes.size - 1] != 0 { nodes.push(parents[nodes[nodes.size - 1]]) }
  nodes
}

// Parents are close behind, so that the tree is deep enough for long jumps.
type Lag = Int where 1 <= it <= 3

test "two nodes meet at the first ancestor that they share" (lags: [Lag; 40]) {
  var parents: List<Size> = [0]
  for lag in lags { parents.push(max(parents.size - lag, 0)) }

  tree = Tree(parents)
  for one in 0..parents.size {
    for other in 0..parents.size {
      others = lineage(parents, other)
      expect tree.meet(one, other) == lineage(parents, one).first_where(node => others.has(node))
    }
  }
}

test "long branches don't have to be walked" {
  // Odd and even nodes form two branches from node 1. Walking them would take 5 billion steps.
  tree = Tree(List.filled_by(100_000, node => if node < 2 { 0 } else { max(node - 2, 1) }))
  for node in 2..100_000 { expect tree.meet(node - 1, node) == 1 }
}
