// Tracks the versions of each surface. A cut destroys one version and makes the next.
import ./machining { Part, requirement_end, measured, origin, origin_at, position }
import ./plan { Direction, Plan, Requirement, Step, Surface, is_about }

// `number` counts the cuts that the surface has had, so the blank's is 0. `born` is how many steps
// were done when this version appeared, so step `born - 1` made it, or none did if that's 0.
pub data Version { surface: Surface, number: Size, born: Size }

// The version that a step was measured from, the one that it made, and the one that it replaced.
// `depth` counts the steps that lead from the blank to the one that it made.
pub data Measurement { datum: Version, made: Version, replaced: Version, depth: Size }

// There's a measurement for each step of the plan, and a finished version for each surface.
pub data History { measurements: List<Measurement>, finished: List<Version> }

pub fn track(plan: Plan) -> History {
  claim is_history_of(plan, result)

  var current = List.filled_by(plan.surfaces.size, surface => Version.initial(surface))
  var measurements = List<Measurement>()
  for at, step in plan.steps {
    invariant every surface in 0..current.size {
      is_current(plan.steps, current[surface], surface, at)
    }

    replaced = current[step.surface]
    number = replaced.number + if step.source is :cut(_) { 1 } else { 0 }
    made = Version { surface: step.surface, number, born: at + 1 }
    datum = current[step.datum]
    measurements.push(Measurement { datum, made, replaced, depth: datum.depth(measurements) + 1 })
    current[step.surface] = made
  }

  History { measurements, finished: current }
}

// Returns the versions at a requirement's left end and at its right end.
pub fn ends(plan: Plan, tracked: History, requirement: Requirement) -> (Version, Version) {
  proved require is_history_of(plan, tracked) and is_about(plan, requirement)
  claim is_requirement_end(plan, requirement, :left, result.0)
    and is_requirement_end(plan, requirement, :right, result.1)
  claim is_real(plan.steps, result.0) and is_real(plan.steps, result.1)
  claim origin_of(plan.steps, result.0) == origin_at(plan, requirement, :left)
  claim origin_of(plan.steps, result.1) == origin_at(plan, requirement, :right)
  claim every part: Part {
    measured(plan, part, requirement) == distance(plan.steps, part, result.0, result.1)
  }

  spec left = requirement_end(plan, requirement, :left)
  spec right = requirement_end(plan, requirement, :right)
  proof stays_put(plan.steps, left.surface, left.time)
  proof stays_put(plan.steps, right.surface, right.time)
  match requirement {
    :need(need) => (tracked.finished[need.left], tracked.finished[need.right])
    :removal(removal) => {
      cut = tracked.measurements[removal.cut]
      if removal.faces is :left { (cut.replaced, cut.made) } else { (cut.made, cut.replaced) }
    }
  }
}

// Returns a surface's version before any step.
pub fn Version.initial(surface: Surface) -> Version { Version { surface, number: 0, born: 0 } }

// Counts the steps that lead from the blank to this version.
pub fn Version.depth(self, measurements: [Measurement]) -> Size {
  if @born == 0 { 0 } else { measurements[@born - 1].depth }
}

// Returns a name such as "tip v2".
pub fn Version.name(self, plan: Plan) -> Text { "{plan.surfaces[@surface]} v{@number}" }

pub spec fn is_history_of(plan: Plan, history: History) -> Bool {
  history.measurements.size == plan.steps.size
    and history.finished.size == plan.surfaces.size
    and (every at in 0..plan.steps.size {
      is_measurement_of(plan.steps, history.measurements[at], at)
    })
    and every surface in 0..plan.surfaces.size {
      is_current(plan.steps, history.finished[surface], surface, plan.steps.size)
    }
}

// A step is measured from the version that exists just before it.
pub spec fn is_measurement_of(steps: [Step], measurement: Measurement, at: Int) -> Bool {
  0 <= at < steps.size
    and is_current(steps, measurement.datum, steps[at].datum, at)
    and is_current(steps, measurement.made, steps[at].surface, at + 1)
    and is_current(steps, measurement.replaced, steps[at].surface, at)
}

// Whether `version` is the one that `surface` has once `time` steps are done.
pub spec fn is_current(steps: [Step], version: Version, surface: Int, time: Int) -> Bool {
  version.surface == surface
    and version.born == last_placed(steps, surface, time)
    and version.number == times_cut(steps, surface, time)
}

pub spec fn is_requirement_end(
  plan: Plan,
  requirement: Requirement,
  direction: Direction,
  version: Version,
) -> Bool {
  end = requirement_end(plan, requirement, direction)
  is_current(plan.steps, version, end.surface, end.time)
}

// How many steps were done when `surface` was last placed, looking back from `time`.
pub spec fn last_placed(steps: [Step], surface: Int, time: Int) -> Int {
  claim 0 <= result <= max(time, 0) and result <= steps.size
  claim result == 0 or steps[result - 1].surface == surface

  if not 0 < time <= steps.size { return 0 }
  if steps[time - 1].surface == surface { time } else { last_placed(steps, surface, time - 1) }
}

pub spec fn times_cut(steps: [Step], surface: Int, time: Int) -> Int {
  if not 0 < time <= steps.size { return 0 }
  step = steps[time - 1]
  is_cut = step.surface == surface and step.source is :cut(_)
  times_cut(steps, surface, time - 1) + if is_cut { 1 } else { 0 }
}

// Whether `version` is one that its surface has at some time.
pub spec fn is_real(steps: [Step], version: Version) -> Bool {
  version.born == last_placed(steps, version.surface, version.born)
    and version.number == times_cut(steps, version.surface, version.born)
}

// Nothing about a surface changes after the step that last placed it.
pub proof fn stays_put(steps: [Step], surface: Int, time: Int) {
  require 0 <= time <= steps.size

  spec born = last_placed(steps, surface, time)
  claim last_placed(steps, surface, born) == born
  claim times_cut(steps, surface, born) == times_cut(steps, surface, time)
  claim origin(steps, surface, born) == origin(steps, surface, time)
  claim every part: Part {
    position(steps, part, surface, born) == position(steps, part, surface, time)
  }

  if time > 0 { stays_put(steps, surface, time - 1) }
}

// How far `to` lies to the right of `from` on one real part.
pub spec fn distance(steps: [Step], part: Part, from: Version, to: Version) -> Int {
  position(steps, part, to.surface, to.born) - position(steps, part, from.surface, from.born)
}

pub spec fn origin_of(steps: [Step], version: Version) -> Int {
  origin(steps, version.surface, version.born)
}
