// Finds where two nodes of a tree meet on their way to its root, in logarithmic time.

// `jump` is an ancestor to skip to. The jumps have the lengths of a skew-binary number's digits, so
// that a few of them reach any depth.
data Shortcut { depth: Size, jump: Size }

// Node 0 is the root, and is its own parent. Every other node comes after its parent.
pub type Tree { pub readonly parents: List<Size>, shortcuts: List<Shortcut> }
  claim is_tree(@parents) and @shortcuts.size == @parents.size
  claim every node, shortcut in @shortcuts { is_shortcut(@parents, node, shortcut) }

pub fn Tree.new(take parents: List<Size>) -> Tree {
  proved require is_tree(parents)
  claim result.parents == old parents

  var shortcuts: List<Shortcut> = [Shortcut { depth: 0, jump: 0 }]
  for node in 1..parents.size {
    invariant shortcuts.size == node
    invariant every done, shortcut in shortcuts { is_shortcut(parents, done, shortcut) }

    // Two jumps of the same length are joined into one.
    parent = shortcuts[parents[node]]
    next = shortcuts[parent.jump]
    are_equal = parent.depth - next.depth == next.depth - shortcuts[next.jump].depth
    jump = if are_equal { next.jump } else { parents[node] }
    proof in_line(parents, next.jump, parent.jump, parents[node])
    shortcuts.push(Shortcut { depth: parent.depth + 1, jump })
  }

  Tree { parents, shortcuts }
}

// Returns the last node that's an ancestor of both.
pub fn Tree.meet(self, one: Size, other: Size) -> Size {
  proved require one < @parents.size and other < @parents.size
  claim terminates
  claim is_ancestor(@parents, result, one) and is_ancestor(@parents, result, other)
  claim every node: Int {
    if is_shared(@parents, node, one, other) { node <= result }
  }

  var a = one, b = other
  while a != b {
    decreases a + b
    invariant every node: Int {
      is_shared(@parents, node, a, b) == is_shared(@parents, node, one, other)
    }

    if @shortcuts[a].depth < @shortcuts[b].depth { swap(edit a, edit b) }

    // A jump is safe if it lands below the other node, or beside where that one's jump lands.
    jump = @shortcuts[a].jump
    other_jump = @shortcuts[b].jump
    if @shortcuts[jump].depth > @shortcuts[b].depth {
      proof can_skip(@parents, a, jump, b, b)
      a = jump
    } else if @shortcuts[jump].depth == @shortcuts[other_jump].depth and jump != other_jump {
      proof can_skip(@parents, a, jump, b, other_jump)
      proof can_skip(@parents, b, other_jump, jump, jump)
      a = jump
      b = other_jump
    } else {
      proof can_skip(@parents, a, a, b, b)
      a = @parents[a]
    }
  }

  a
}

pub spec fn is_tree(parents: [Size]) -> Bool {
  parents.size > 0 and parents[0] == 0 and every node in 1..parents.size { parents[node] < node }
}

spec fn has_parent(parents: [Size], node: Int) -> Bool {
  0 < node < parents.size and parents[node] < node
}

// A node counts as its own ancestor.
pub spec fn is_ancestor(parents: [Size], ancestor: Int, node: Int) -> Bool {
  decreases max(node, 0)
  claim if result and node >= 0 { 0 <= ancestor <= node }

  ancestor == node or (has_parent(parents, node) and is_ancestor(parents, ancestor, parents[node]))
}

pub spec fn is_shared(parents: [Size], ancestor: Int, one: Int, other: Int) -> Bool {
  is_ancestor(parents, ancestor, one) and is_ancestor(parents, ancestor, other)
}

spec fn depth(parents: [Size], node: Int) -> Int {
  decreases max(node, 0)
  claim result >= 0

  if has_parent(parents, node) { depth(parents, parents[node]) + 1 } else { 0 }
}

spec fn is_shortcut(parents: [Size], node: Int, shortcut: Shortcut) -> Bool {
  shortcut.depth == depth(parents, node)
    and is_ancestor(parents, shortcut.jump, node)
    and (node == 0 or shortcut.jump < node)
}

// An ancestor's ancestor is an ancestor.
pub proof fn in_line(parents: [Size], top: Int, middle: Int, node: Int) {
  require is_ancestor(parents, middle, node)
  decreases max(node, 0)
  claim if is_ancestor(parents, top, middle) { is_ancestor(parents, top, node) }
  claim if is_ancestor(parents, top, node) {
    is_ancestor(parents, top, middle) or is_ancestor(parents, middle, top)
  }

  if middle != node { in_line(parents, top, middle, parents[node]) }
}

proof fn is_higher(parents: [Size], ancestor: Int, node: Int) {
  decreases max(node, 0)
  claim if is_ancestor(parents, ancestor, node) and ancestor != node {
    depth(parents, ancestor) < depth(parents, node)
  }

  if has_parent(parents, node) { is_higher(parents, ancestor, parents[node]) }
}

// If `landing` isn't `beside` or any higher, it's no ancestor of `other`, so no shared one is lost.
proof fn can_skip(parents: [Size], node: Int, landing: Int, other: Int, beside: Int) {
  require is_ancestor(parents, landing, node) and is_ancestor(parents, beside, other)
  require landing != beside and depth(parents, landing) >= depth(parents, beside)
  require beside == other or depth(parents, landing) == depth(parents, beside)
  claim not is_ancestor(parents, landing, other)
  claim every top: Int {
    is_shared(parents, top, node, other) == is_shared(parents, top, landing, other)
  }

  is_higher(parents, beside, landing)
}
