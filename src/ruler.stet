// Gives the worst case between any two versions, without tracing the chain between them.
//
// Each version hangs from its datum, so together they form a tree. A version's node is its `born`,
// which makes the root stand for every surface of the blank.
import ./ancestry { Tree, is_ancestor, is_shared }
import ./history { History, Version, distance, is_history_of, is_real, last_placed, origin_of }
import ./length { Range }
import ./machining { Part, is_in_tolerance, origin, position, size_of }
import ./plan { Plan, Step, Surface }

// There's an offset and an origin for each node. The offset is the worst case of how far the
// version lies to the right of its origin. The root has no one origin, so its entry isn't used.
pub type Ruler {
  pub readonly steps: [Step],
  tree: Tree,
  offsets: List<Range>,
  origins: List<Surface>,
}
  claim are_parents(@steps, @tree.parents)
  claim are_offsets(@steps, @offsets, @steps.size) and are_origins(@steps, @origins, @steps.size)

pub fn Ruler.new(plan: Plan, tracked: History) -> Ruler {
  from plan
  proved require is_history_of(plan, tracked)
  claim result.steps == plan.steps

  var parents: List<Size> = [0]
  var offsets: List<Range> = [Range { low: 0, high: 0 }], origins: List<Surface> = [0]
  for at, step in plan.steps {
    invariant are_parents_until(plan.steps, parents, at)
    invariant are_offsets(plan.steps, offsets, at) and are_origins(plan.steps, origins, at)

    datum = tracked.measurements[at].datum
    proof history.stays_put(plan.steps, step.datum, at)
    start = offsets[datum.born]
    size = step.dimension.range()
    parents.push(datum.born)
    offsets.push(if step.surface > step.datum { start.plus(size) } else { start.minus(size) })
    origins.push(origin_in(origins, datum))
  }

  Ruler { steps: plan.steps, tree: Tree(parents), offsets, origins }
}

fn origin_in(origins: [Surface], version: Version) -> Surface {
  if version.born == 0 { version.surface } else { origins[version.born] }
}

// Returns the surface of the blank that a version is measured from in the end.
pub fn Ruler.origin(self, version: Version) -> Surface {
  proved require is_real(@steps, version)
  claim result == origin_of(@steps, version)

  origin_in(@origins, version)
}

// Returns the least and the most that `to` can lie to the right of `from`, or none if they aren't
// tied together.
pub fn Ruler.measure(self, from: Version, to: Version) -> Range? {
  proved require is_real(@steps, from) and is_real(@steps, to)
  claim (result is not none) == (origin_of(@steps, from) == origin_of(@steps, to))
  claim if result is some(range) { is_exact(@steps, from, to, range) }

  if @origin(from) != @origin(to) { return none }

  meeting = @tree.meet(from.born, to.born)
  range = @offset_from(meeting, to.born).minus(@offset_from(meeting, from.born))
  proof cancels_exactly(@steps, @tree.parents, from, to, meeting, range)
  range
}

// The steps before `ancestor` cancel, so their errors are taken off again, and not added.
fn Ruler.offset_from(self, ancestor: Size, node: Size) -> Range {
  Range {
    low: @offsets[node].low - @offsets[ancestor].low,
    high: @offsets[node].high - @offsets[ancestor].high,
  }
}

// Every part that's made in tolerance is in the range, and some part is at each end of it.
pub spec fn is_exact(steps: [Step], from: Version, to: Version, range: Range) -> Bool {
  (every part: Part {
    if is_in_tolerance(steps, part) { range.low <= distance(steps, part, from, to) <= range.high }
  })
    and (any part: Part {
      is_in_tolerance(steps, part) and distance(steps, part, from, to) == range.low
    })
    and any part: Part {
      is_in_tolerance(steps, part) and distance(steps, part, from, to) == range.high
    }
}

spec fn parent(steps: [Step], node: Int) -> Int {
  claim 0 <= result < max(node, 1)

  if 0 < node <= steps.size { last_placed(steps, steps[node - 1].datum, node - 1) } else { 0 }
}

spec fn are_parents_until(steps: [Step], parents: [Size], time: Int) -> Bool {
  parents.size == time + 1
    and every node in 0..parents.size { parents[node] == parent(steps, node) }
}

spec fn are_parents(steps: [Step], parents: [Size]) -> Bool {
  are_parents_until(steps, parents, steps.size)
}

spec fn are_offsets(steps: [Step], offsets: [Range], time: Int) -> Bool {
  offsets.size == time + 1 and every node, range in offsets {
    range.low == farthest(steps, node, false) and range.high == farthest(steps, node, true)
  }
}

spec fn are_origins(steps: [Step], origins: [Surface], time: Int) -> Bool {
  time <= steps.size and origins.size == time + 1 and every node in 1..origins.size {
    origins[node] == origin(steps, steps[node - 1].surface, node)
  }
}

// How far to the right of its datum a step of this size puts its surface.
spec fn travel(step: Step, size: Int) -> Int {
  if step.surface > step.datum { size } else { -size }
}

// The size that puts a step's surface as far right as it may be, or else as far left.
spec fn utmost_size(step: Step, is_right: Bool) -> Int {
  size = step.dimension
  size.nominal + if is_right == (step.surface > step.datum) { size.upper } else { size.lower }
}

// How far a node lies to the right of its origin on one real part.
spec fn offset(steps: [Step], part: Part, node: Int) -> Int {
  decreases max(node, 0)

  if not 0 < node <= steps.size { return 0 }
  offset(steps, part, parent(steps, node)) + travel(steps[node - 1], size_of(part, node - 1))
}

// The same, if every step errs in one direction as far as it may.
spec fn farthest(steps: [Step], node: Int, is_right: Bool) -> Int {
  decreases max(node, 0)

  if not 0 < node <= steps.size { return 0 }
  step = steps[node - 1]
  farthest(steps, parent(steps, node), is_right) + travel(step, utmost_size(step, is_right))
}

spec fn farthest_from(steps: [Step], ancestor: Int, node: Int, is_right: Bool) -> Int {
  farthest(steps, node, is_right) - farthest(steps, ancestor, is_right)
}

proof fn lies_at_its_offset(steps: [Step], part: Part, surface: Int, time: Int) {
  require 0 <= time <= steps.size
  decreases time
  claim position(steps, part, surface, time)
    == position(steps, part, origin(steps, surface, time), 0)
      + offset(steps, part, last_placed(steps, surface, time))

  if time > 0 {
    step = steps[time - 1]
    lies_at_its_offset(
      steps,
      part,
      if step.surface == surface { step.datum } else { surface },
      time - 1,
    )
  }
}

// No part that's made in tolerance gets farther from an ancestor than the extremes.
proof fn stays_within(steps: [Step], parents: [Size], part: Part, ancestor: Int, node: Int) {
  require are_parents(steps, parents) and is_ancestor(parents, ancestor, node)
  require is_in_tolerance(steps, part)
  decreases max(node, 0)

  spec gap = offset(steps, part, node) - offset(steps, part, ancestor)
  claim farthest_from(steps, ancestor, node, false) <= gap
  claim gap <= farthest_from(steps, ancestor, node, true)

  if node != ancestor { stays_within(steps, parents, part, ancestor, parents[node]) }
}

// The part on which the steps behind `target` all err in one direction, and the rest in the other.
spec fn unlucky_part(steps: [Step], parents: [Size], target: Int, is_right: Bool) -> Part {
  Part {
    blank: [],
    sizes: range_list(0, steps.size).map(at => {
      utmost_size(steps[at], is_ancestor(parents, at + 1, target) == is_right)
    }),
  }
}

// A part on which every step from `ancestor` to `node` errs in one direction reaches the extreme.
proof fn reaches(
  steps: [Step],
  parents: [Size],
  part: Part,
  ancestor: Int,
  node: Int,
  is_right: Bool,
) {
  require are_parents(steps, parents) and is_ancestor(parents, ancestor, node) and node >= 0
  require every at in ancestor..steps.size {
    if is_ancestor(parents, at + 1, node) { size_of(part, at) == utmost_size(steps[at], is_right) }
  }

  decreases node
  claim offset(steps, part, node) - offset(steps, part, ancestor)
    == farthest_from(steps, ancestor, node, is_right)

  if node != ancestor {
    reaches(steps, parents, part, ancestor, parents[node], is_right)
  }
}

// Past their meeting, two versions share no step, so each can be at its own extreme.
proof fn cancels_exactly(
  steps: [Step],
  parents: [Size],
  from: Version,
  to: Version,
  meeting: Int,
  range: Range,
) {
  require are_parents(steps, parents) and is_real(steps, from) and is_real(steps, to)
  require origin_of(steps, from) == origin_of(steps, to)
  require is_shared(parents, meeting, from.born, to.born)
  require every node: Int {
    if is_shared(parents, node, from.born, to.born) { node <= meeting }
  }

  require range.low
    == farthest_from(steps, meeting, to.born, false)
      - farthest_from(steps, meeting, from.born, true)
  require range.high
    == farthest_from(steps, meeting, to.born, true)
      - farthest_from(steps, meeting, from.born, false)
  claim is_exact(steps, from, to, range)

  prove every part: Part {
    distance(steps, part, from, to) == offset(steps, part, to.born) - offset(steps, part, from.born)
  } by {
    lies_at_its_offset(steps, part, from.surface, from.born)
    lies_at_its_offset(steps, part, to.surface, to.born)
  }

  prove every part: Part {
    if is_in_tolerance(steps, part) { range.low <= distance(steps, part, from, to) <= range.high }
  } by {
    stays_within(steps, parents, part, meeting, from.born)
    stays_within(steps, parents, part, meeting, to.born)
  }

  least = unlucky_part(steps, parents, to.born, false)
  reaches(steps, parents, least, meeting, to.born, false)
  reaches(steps, parents, least, meeting, from.born, true)

  most = unlucky_part(steps, parents, to.born, true)
  reaches(steps, parents, most, meeting, to.born, true)
  reaches(steps, parents, most, meeting, from.born, false)
}
