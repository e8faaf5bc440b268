// Finds the first cut that misses the part, by lying beyond one of its ends or by growing back.
import ./history { History, Measurement, Version, is_current, is_history_of, is_real, stays_put }
import ./length { Microns }
import ./machining {
  Snapshot, Part, grows_back, is_beyond_part_end, is_in_tolerance, last_tied, lead, misses_the_part,
  origin, overhangs, stays_on_the_part,
}
import ./plan { Direction, Plan, Step, Surface }
import ./ruler { Ruler }

// `made` could lie as much as `amount` beyond `earlier`, the way that their surface `faces`.
pub data Growth { made: Version, earlier: Version, faces: Direction, amount: Microns }

pub type Reason =
  | datum_beyond(Direction)  // the cut's datum is always beyond the end on that direction
  | made_beyond(Direction)   // the version that it makes is
  | grows(Growth)

pub data Miss { cut: Size, reason: Reason }

// For a surface, and a surface of the blank that it's been tied to, its last version that was.
type PastTies = Map<(Surface, Surface), Version>

pub fn first(plan: Plan, tracked: History, ruler: Ruler) -> Miss? {
  proved require is_history_of(plan, tracked) and ruler.steps == plan.steps
  claim (result is none) == stays_on_the_part(plan, plan.steps.size)
  claim if result is some(found) { is_first(plan, found) }

  var current = history.blank(plan), past = PastTies()
  for at, step in plan.steps {
    invariant are_current(plan, current, at)
    invariant are_past_ties(plan.steps, past, at)
    invariant stays_on_the_part(plan, at)

    if step.source is :cut(_) {
      if overhang(plan, tracked, ruler, current, at) is some(reason) {
        return Miss { cut: at, reason }
      }

      if growth(plan, tracked, ruler, past, at) is some(found) {
        return Miss { cut: at, reason: :grows(found) }
      }
    }

    Measurement { made, replaced, .. } = tracked.measurements[at]
    proof stays_put(plan.steps, step.surface, at)
    base = ruler.origin(replaced)
    if base != ruler.origin(made) { past[(step.surface, base)] = replaced }
    current[step.surface] = made
  }

  none
}

// `current` has each surface's version just before the cut.
fn overhang(plan: Plan, tracked: History, ruler: Ruler, current: [Version], at: Size) -> Reason? {
  proved require is_history_of(plan, tracked) and ruler.steps == plan.steps
  proved require at < plan.steps.size and are_current(plan, current, at)
  claim (result is not none) == overhangs(plan, at)
  claim if result is some(reason) { is_true_of(plan, at, reason) }

  Measurement { datum, made, .. } = tracked.measurements[at]
  proof stays_put(plan.steps, datum.surface, at)
  if is_beyond(plan, ruler, current, at, datum, :left) { return :datum_beyond(:left) }
  if is_beyond(plan, ruler, current, at, datum, :right) { return :datum_beyond(:right) }
  if is_beyond(plan, ruler, current, at, made, :left) { return :made_beyond(:left) }
  if is_beyond(plan, ruler, current, at, made, :right) { return :made_beyond(:right) }
  none
}

// Whether `version` is beyond the end in that direction, on every part.
fn is_beyond(
  plan: Plan,
  ruler: Ruler,
  current: [Version],
  at: Size,
  version: Version,
  direction: Direction,
) -> Bool {
  proved require ruler.steps == plan.steps and is_real(plan.steps, version)
  proved require at < plan.steps.size and are_current(plan, current, at)
  claim result == is_beyond_part_end(
    plan,
    Snapshot { surface: version.surface, time: version.born },
    direction,
    at,
  )

  end = plan.outermost(direction)
  if plan.facings.get(end)?.direction != direction { return false }
  proof stays_put(plan.steps, end, at)
  gap = ruler.measure(current[end], version) else return false
  if direction is :left { gap.high < 0 } else { gap.low > 0 }
}

// Returns none for a cut with a shift, which is judged by that.
fn growth(plan: Plan, tracked: History, ruler: Ruler, past: PastTies, at: Size) -> Growth? {
  proved require is_history_of(plan, tracked) and ruler.steps == plan.steps
  proved require at < plan.steps.size and plan.steps[at].source is :cut(_)
  proved require are_past_ties(plan.steps, past, at)
  claim (result is not none) == grows_back(plan, at)
  claim if result is some(found) { is_growth_of(plan, at, found) }

  Measurement { made, replaced, .. } = tracked.measurements[at]
  proof stays_put(plan.steps, made.surface, at)
  base = ruler.origin(made)
  if base == ruler.origin(replaced) { return none }

  faces = (try plan.facings.get(made.surface)).direction
  earlier = try past.get((made.surface, base))
  proof stays_put(plan.steps, made.surface, last_tied(plan.steps, made.surface, base, at) else 0)
  gap = ruler.measure(earlier, made) else panic("both are tied to the same surface of the blank")
  amount = if faces is :left { -gap.low } else { gap.high }
  if amount > 0 { Growth { made, earlier, faces, amount } } else { none }
}

spec fn are_current(plan: Plan, versions: [Version], time: Int) -> Bool {
  versions.size == plan.surfaces.size
    and every surface, version in versions { is_current(plan.steps, version, surface, time) }
}

// It's right about every tie but the one that each surface has now.
spec fn are_past_ties(steps: [Step], past: PastTies, time: Int) -> Bool {
  every surface: Surface {
    every base: Surface {
      if origin(steps, surface, time) != base {
        match past.get((surface, base)) {
          some(version) => is_last_tied(steps, version, surface, base, time)
          none => last_tied(steps, surface, base, time) is none
        }
      }
    }
  }
}

spec fn is_last_tied(steps: [Step], version: Version, surface: Int, base: Int, time: Int) -> Bool {
  last_tied(steps, surface, base, time) is some(then) and is_current(steps, version, surface, then)
}

// This cut misses the part for the reason that's given, and none before it does for any.
pub spec fn is_first(plan: Plan, found: Miss) -> Bool {
  stays_on_the_part(plan, found.cut)
    and misses_the_part(plan, found.cut)
    and is_true_of(plan, found.cut, found.reason)
}

spec fn is_true_of(plan: Plan, at: Int, reason: Reason) -> Bool {
  step = plan.steps.get(at) else return false
  match reason {
    :datum_beyond(direction) =>
      is_beyond_part_end(plan, Snapshot { surface: step.datum, time: at }, direction, at)
    :made_beyond(direction) =>
      is_beyond_part_end(plan, Snapshot { surface: step.surface, time: at + 1 }, direction, at)
    :grows(found) => grows_back(plan, at) and is_growth_of(plan, at, found)
  }
}

// It has the right versions and side, and its amount is the most on any part.
spec fn is_growth_of(plan: Plan, at: Int, found: Growth) -> Bool {
  steps = plan.steps
  step = steps.get(at) else return false
  surface = step.surface
  made = Snapshot { surface, time: found.made.born }
  earlier = Snapshot { surface, time: found.earlier.born }
  is_current(steps, found.made, surface, at + 1)
    and is_last_tied(steps, found.earlier, surface, origin(steps, surface, at + 1), at)
    and plan.facings.get(surface)?.direction == found.faces
    and (every part: Part {
      if is_in_tolerance(steps, part) {
        lead(steps, part, made, earlier, found.faces) <= found.amount
      }
    })
    and any part: Part {
      is_in_tolerance(steps, part) and lead(steps, part, made, earlier, found.faces) == found.amount
    }
}
