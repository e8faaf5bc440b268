// Finds the first cut that misses the part.
import ./history { History, Measurement, Version, is_current, is_history_of, is_real, stays_put }
import ./machining { End, is_beyond_end, misses_the_part, stays_on_the_part }
import ./plan { Direction, Plan }
import ./ruler { Ruler }

// The cut's datum, or else the version that it makes, is always beyond the end on that side.
pub type Reason = datum_beyond(Direction) | made_beyond(Direction)

pub data Miss { cut: Size, reason: Reason }

pub fn first(plan: Plan, tracked: History, ruler: Ruler) -> Miss? {
  proved require is_history_of(plan, tracked) and ruler.steps == plan.steps
  claim (result is none) == stays_on_the_part(plan, plan.steps.size)
  claim if result is some(found) { is_first_miss(plan, found) }

  var current = history.blank(plan)
  for at, step in plan.steps {
    invariant are_current(plan, current, at)
    invariant stays_on_the_part(plan, at)

    if step.source is :cut(_) and overhang(plan, tracked, ruler, current, at) is some(reason) {
      return Miss { cut: at, reason }
    }

    current[step.surface] = tracked.measurements[at].made
  }

  none
}

// `current` has each surface's version just before the cut.
fn overhang(plan: Plan, tracked: History, ruler: Ruler, current: [Version], at: Size) -> Reason? {
  proved require is_history_of(plan, tracked) and ruler.steps == plan.steps
  proved require at < plan.steps.size and plan.steps[at].source is :cut(_)
  proved require are_current(plan, current, at)
  claim (result is not none) == misses_the_part(plan, at)
  claim if result is some(reason) { is_true_of(plan, at, reason) }

  Measurement { datum, made, .. } = tracked.measurements[at]
  proof stays_put(plan.steps, datum.surface, at)
  if is_beyond(plan, ruler, current, at, datum, :left) { return :datum_beyond(:left) }
  if is_beyond(plan, ruler, current, at, datum, :right) { return :datum_beyond(:right) }
  if is_beyond(plan, ruler, current, at, made, :left) { return :made_beyond(:left) }
  if is_beyond(plan, ruler, current, at, made, :right) { return :made_beyond(:right) }
  none
}

// Whether `version` is beyond the end on that side, on every part.
fn is_beyond(
  plan: Plan,
  ruler: Ruler,
  current: [Version],
  at: Size,
  version: Version,
  side: Direction,
) -> Bool {
  proved require ruler.steps == plan.steps and is_real(plan.steps, version)
  proved require at < plan.steps.size and are_current(plan, current, at)
  claim result
    == is_beyond_end(plan, End { surface: version.surface, time: version.born }, side, at)

  end = plan.outermost(side)
  if plan.facings.get(end)?.direction != side { return false }
  proof stays_put(plan.steps, end, at)
  gap = ruler.measure(current[end], version) else return false
  if side is :left { gap.high < 0 } else { gap.low > 0 }
}

spec fn are_current(plan: Plan, versions: [Version], time: Int) -> Bool {
  versions.size == plan.surfaces.size
    and every surface, version in versions { is_current(plan.steps, version, surface, time) }
}

// This cut misses the part for the reason that's given, and none before it does for any.
pub spec fn is_first_miss(plan: Plan, found: Miss) -> Bool {
  stays_on_the_part(plan, found.cut)
    and misses_the_part(plan, found.cut)
    and is_true_of(plan, found.cut, found.reason)
}

spec fn is_true_of(plan: Plan, at: Int, reason: Reason) -> Bool {
  step = plan.steps.get(at) else return false
  match reason {
    :datum_beyond(side) => is_beyond_end(plan, End { surface: step.datum, time: at }, side, at)
    :made_beyond(side) => is_beyond_end(plan, End { surface: step.surface, time: at + 1 }, side, at)
  }
}
