// What happens at the machine, as the claims see it. Nothing here knows of versions or chains, so
// that the code which finds them has something independent to be proved against.
import ./length { Dimension }
import ./plan { Plan, Requirement, Step }

// One real part: where each surface of its blank lay, and the size that each step came out at.
pub spec data Part { blank: List<Int>, sizes: List<Int> }

pub spec fn size_of(part: Part, step: Int) -> Int { part.sizes.get(step) else 0 }

pub spec fn allows(dimension: Dimension, size: Int) -> Bool {
  dimension.nominal + dimension.lower <= size <= dimension.nominal + dimension.upper
}

pub spec fn is_in_tolerance(steps: [Step], part: Part) -> Bool {
  every at in 0..steps.size { allows(steps[at].dimension, size_of(part, at)) }
}

// The same, but step `loosened` may be up to `extra` beyond either of its limits.
pub spec fn is_in_tolerance_except(steps: [Step], part: Part, loosened: Int, extra: Int) -> Bool {
  every at in 0..steps.size {
    size = steps[at].dimension
    slack = if at == loosened { extra } else { 0 }
    size.nominal + size.lower - slack <= size_of(part, at) <= size.nominal + size.upper + slack
  }
}

// Where `surface` lies once `time` steps are done.
pub spec fn position(steps: [Step], part: Part, surface: Int, time: Int) -> Int {
  if not 0 < time <= steps.size { return part.blank.get(surface) else 0 }
  step = steps[time - 1]
  if step.surface != surface { return position(steps, part, surface, time - 1) }

  datum = position(steps, part, step.datum, time - 1)
  size = size_of(part, time - 1)
  if step.surface > step.datum { datum + size } else { datum - size }
}

// What an inspector measures on the finished part.
pub spec fn measured(plan: Plan, part: Part, requirement: Requirement) -> Int {
  position(plan.steps, part, requirement.right, plan.steps.size)
    - position(plan.steps, part, requirement.left, plan.steps.size)
}

// The surface of the blank that `surface` is measured from in the end, once `time` steps are done.
pub spec fn origin(steps: [Step], surface: Int, time: Int) -> Int {
  if not 0 < time <= steps.size { return surface }
  step = steps[time - 1]
  origin(steps, if step.surface == surface { step.datum } else { surface }, time - 1)
}

pub spec fn are_tied(plan: Plan, requirement: Requirement) -> Bool {
  origin(plan.steps, requirement.left, plan.steps.size)
    == origin(plan.steps, requirement.right, plan.steps.size)
}
