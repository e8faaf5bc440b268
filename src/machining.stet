// What happens at the machine, as the claims see it. Nothing here knows of versions or chains, so
// that the code which finds them has something independent to be proved against.
import ./length { Dimension }
import ./plan { Direction, Plan, Requirement, Step, Surface }

// One real part: where each surface of its blank lay, and the size that each step came out at.
pub spec data Part { blank: List<Int>, sizes: List<Int> }

pub spec fn size_of(part: Part, step: Int) -> Int { part.sizes.get(step) else 0 }

pub spec fn allows(dimension: Dimension, size: Int) -> Bool {
  dimension.nominal + dimension.lower <= size <= dimension.nominal + dimension.upper
}

pub spec fn is_in_tolerance(steps: [Step], part: Part) -> Bool {
  every at in 0..steps.size { allows(steps[at].dimension, size_of(part, at)) }
}

// The same, but step `loosened` may be up to `extra` beyond either of its limits.
pub spec fn is_in_tolerance_except(steps: [Step], part: Part, loosened: Int, extra: Int) -> Bool {
  every at in 0..steps.size {
    size = steps[at].dimension
    slack = if at == loosened { extra } else { 0 }
    size.nominal + size.lower - slack <= size_of(part, at) <= size.nominal + size.upper + slack
  }
}

// Where `surface` lies once `time` steps are done.
pub spec fn position(steps: [Step], part: Part, surface: Int, time: Int) -> Int {
  if not 0 < time <= steps.size { return part.blank.get(surface) else 0 }
  step = steps[time - 1]
  if step.surface != surface { return position(steps, part, surface, time - 1) }

  datum = position(steps, part, step.datum, time - 1)
  size = size_of(part, time - 1)
  if step.surface > step.datum { datum + size } else { datum - size }
}

// What an inspector measures for a requirement. A removal is positive into the metal.
pub spec fn measured(plan: Plan, part: Part, requirement: Requirement) -> Int {
  match requirement {
    :need(need) => position(plan.steps, part, need.right, plan.steps.size)
      - position(plan.steps, part, need.left, plan.steps.size)
    :removal(removal) => {
      moved = shift(plan.steps, part, removal.cut)
      if removal.faces is :left { moved } else { -moved }
    }
  }
}

pub spec fn is_met_by(requirement: Requirement, size: Int) -> Bool {
  match requirement {
    :need(need) => allows(need.dimension, size)
    :removal(removal) => removal.least <= size and if removal.most is some(most) { size <= most }
  }
}

// A surface as it is once `time` steps are done.
pub spec data Snapshot { surface: Int, time: Int }

// What's at the left or the right end of a requirement.
pub spec fn requirement_end(
  plan: Plan,
  requirement: Requirement,
  direction: Direction,
) -> Snapshot {
  match requirement {
    :need(need) => Snapshot {
      surface: if direction is :left { need.left } else { need.right },
      time: plan.steps.size,
    }
    :removal(removal) => Snapshot {
      surface: plan.steps.get(removal.cut)?.surface else 0,
      time: if direction == removal.faces { removal.cut } else { removal.cut + 1 },
    }
  }
}

// The surface of the blank that `surface` is measured from in the end, once `time` steps are done.
pub spec fn origin(steps: [Step], surface: Int, time: Int) -> Int {
  if not 0 < time <= steps.size { return surface }
  step = steps[time - 1]
  origin(steps, if step.surface == surface { step.datum } else { surface }, time - 1)
}

pub spec fn origin_at(plan: Plan, requirement: Requirement, direction: Direction) -> Int {
  end = requirement_end(plan, requirement, direction)
  origin(plan.steps, end.surface, end.time)
}

pub spec fn are_tied(plan: Plan, requirement: Requirement) -> Bool {
  origin_at(plan, requirement, :left) == origin_at(plan, requirement, :right)
}

// How far step `at` moves its surface to the right.
pub spec fn shift(steps: [Step], part: Part, at: Int) -> Int {
  step = steps.get(at) else return 0
  position(steps, part, step.surface, at + 1) - position(steps, part, step.surface, at)
}

// Only a cut has a shift, and only if its surface before it is tied to its surface after it.
pub spec fn has_shift(steps: [Step], at: Int) -> Bool {
  step = steps.get(at) else return false
  step.source is :cut(_) and origin(steps, step.surface, at) == origin(steps, step.surface, at + 1)
}

// Whether step `at` shifts its surface that way on some part that's made in tolerance.
pub spec fn can_move(steps: [Step], at: Int, direction: Direction) -> Bool {
  has_shift(steps, at) and any part: Part {
    is_in_tolerance(steps, part)
      and if direction is :left { shift(steps, part, at) < 0 } else { shift(steps, part, at) > 0 }
  }
}

// In the first `time` steps, no surface could be shifted both left and right, by one cut or by two.
pub spec fn moves_one_way(steps: [Step], time: Int) -> Bool {
  time <= steps.size and every one in 0..time {
    every other in 0..time {
      if steps[one].surface == steps[other].surface {
        not (can_move(steps, one, :left) and can_move(steps, other, :right))
      }
    }
  }
}

// Whether step `at` could shift its surface the way that it faces, where there's no metal.
pub spec fn can_move_outward(plan: Plan, at: Int) -> Bool {
  step = plan.steps.get(at) else return false
  plan.facings.get(step.surface) is some(facing) and can_move(plan.steps, at, facing.direction)
}

// In the first `time` steps, each surface's shifts go one way, and not the way that it faces. This
// says nothing of a cut with no shift, which `grows_back` covers.
pub spec fn has_no_wrong_shift(plan: Plan, time: Int) -> Bool {
  moves_one_way(plan.steps, time) and every at in 0..time { not can_move_outward(plan, at) }
}

// A surface that no need names may have been cut off the part.
pub spec fn is_needed(plan: Plan, surface: Int) -> Bool {
  any need in plan.needs { need.left == surface or need.right == surface }
}

// Whether `surface` is needed, and is tied to the blank's surface `base` once it's finished.
pub spec fn hangs_from(plan: Plan, surface: Int, base: Int) -> Bool {
  is_needed(plan, surface) and origin(plan.steps, surface, plan.steps.size) == base
}

// Both are needed, and `left` is the nearest such surface before `right` that's tied to it.
pub spec fn are_neighbors(plan: Plan, left: Int, right: Int) -> Bool {
  base = origin(plan.steps, right, plan.steps.size)
  left < right
    and is_needed(plan, right)
    and hangs_from(plan, left, base)
    and every surface in left + 1..right { not hangs_from(plan, surface, base) }
}

// `right` ends up left of `left` on every part that's made in tolerance.
pub spec fn are_reversed(steps: [Step], left: Int, right: Int) -> Bool {
  every part: Part {
    if is_in_tolerance(steps, part) {
      position(steps, part, right, steps.size) < position(steps, part, left, steps.size)
    }
  }
}

// No two neighbors among the first `count` surfaces are reversed.
pub spec fn is_in_order(plan: Plan, count: Int) -> Bool {
  every right in 0..count {
    every left in 0..right {
      if are_neighbors(plan, left, right) { not are_reversed(plan.steps, left, right) }
    }
  }
}

// How far `one` lies past `other`, going in that direction.
pub spec fn lead(
  steps: [Step],
  part: Part,
  one: Snapshot,
  other: Snapshot,
  direction: Direction,
) -> Int {
  gap = position(steps, part, one.surface, one.time)
    - position(steps, part, other.surface, other.time)
  if direction is :right { gap } else { -gap }
}

pub spec fn outermost(plan: Plan, direction: Direction) -> Int {
  if direction is :left { 0 } else { plan.surfaces.size - 1 }
}

// Whether the part has an end that way, and `snapshot` is beyond it on every part that's made in
// tolerance. The end is taken as it is just before step `at`.
pub spec fn is_beyond_part_end(
  plan: Plan,
  snapshot: Snapshot,
  direction: Direction,
  at: Int,
) -> Bool {
  end = Snapshot { surface: outermost(plan, direction), time: at }
  end.surface >= 0
    and plan.facings.get(end.surface)?.direction == direction
    and origin(plan.steps, snapshot.surface, snapshot.time)
      == origin(plan.steps, end.surface, end.time)
    and every part: Part {
      if is_in_tolerance(plan.steps, part) { lead(plan.steps, part, snapshot, end, direction) > 0 }
    }
}

pub spec fn is_off_the_part(plan: Plan, snapshot: Snapshot, at: Int) -> Bool {
  is_beyond_part_end(plan, snapshot, :left, at) or is_beyond_part_end(plan, snapshot, :right, at)
}

// Whether step `at`'s datum, or what it makes, is beyond an end.
pub spec fn overhangs(plan: Plan, at: Int) -> Bool {
  step = plan.steps.get(at) else return false
  is_off_the_part(plan, Snapshot { surface: step.datum, time: at }, at)
    or is_off_the_part(plan, Snapshot { surface: step.surface, time: at + 1 }, at)
}

// The last time, up to `time`, at which `surface` was tied to the blank's surface `base`.
pub spec fn last_tied(steps: [Step], surface: Int, base: Int, time: Int) -> Int? {
  decreases max(time, 0)
  claim if result is some(then) {
    min(time, 0) <= then <= time and origin(steps, surface, then) == base
  }

  if origin(steps, surface, time) == base { return time }
  if time <= 0 { none } else { last_tied(steps, surface, base, time - 1) }
}

// Whether step `at` has no shift, and on some part puts its surface beyond the last version that
// it's tied to, the way that the surface faces.
pub spec fn grows_back(plan: Plan, at: Int) -> Bool {
  steps = plan.steps
  step = steps.get(at) else return false
  facing = plan.facings.get(step.surface) else return false
  time = last_tied(steps, step.surface, origin(steps, step.surface, at + 1), at) else return false
  made = Snapshot { surface: step.surface, time: at + 1 }
  earlier = Snapshot { surface: step.surface, time }
  not has_shift(steps, at) and any part: Part {
    is_in_tolerance(steps, part) and lead(steps, part, made, earlier, facing.direction) > 0
  }
}

pub spec fn misses_the_part(plan: Plan, at: Int) -> Bool {
  plan.steps.get(at)?.source is some(:cut(_)) and (overhangs(plan, at) or grows_back(plan, at))
}

// None of the first `time` steps misses the part.
pub spec fn stays_on_the_part(plan: Plan, time: Int) -> Bool {
  every at in 0..time { not misses_the_part(plan, at) }
}

pub spec fn is_machinable(plan: Plan) -> Bool {
  has_no_wrong_shift(plan, plan.steps.size)
    and is_in_order(plan, plan.surfaces.size)
    and stays_on_the_part(plan, plan.steps.size)
}

// A machinable plan never puts metal back. However many cuts come between two versions that are
// tied, a surface with a side is no farther out at the later one.
pub proof fn never_grows(plan: Plan, part: Part, surface: Surface, earlier: Int, later: Int) {
  require is_machinable(plan) and is_in_tolerance(plan.steps, part)
  require 0 <= earlier <= later <= plan.steps.size
  require every at in earlier..later { plan.steps[at].source is :cut(_) }
  require origin(plan.steps, surface, earlier) == origin(plan.steps, surface, later)
  decreases later
  claim if plan.facings.get(surface) is some(facing) {
    lead(
      plan.steps,
      part,
      Snapshot { surface, time: later },
      Snapshot { surface, time: earlier },
      facing.direction,
    ) <= 0
  }

  if earlier < later {
    base = origin(plan.steps, surface, later)
    no_tie_is_later(plan.steps, surface, base, earlier, later - 1)
    never_grows(
      plan,
      part,
      surface,
      earlier,
      last_tied(plan.steps, surface, base, later - 1) else earlier,
    )
  }
}

proof fn no_tie_is_later(steps: [Step], surface: Int, base: Int, earlier: Int, time: Int) {
  require 0 <= earlier <= time and origin(steps, surface, earlier) == base
  decreases time
  claim last_tied(steps, surface, base, time) is some(then) and then >= earlier

  if earlier < time { no_tie_is_later(steps, surface, base, earlier, time - 1) }
}
