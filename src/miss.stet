// Finds the first cut that misses the part, by lying beyond one of its ends or by growing back.
import ./history { Measurement, Version, is_current, is_real, stays_put }
import ./length { Microns }
import ./machining {
  Part, Snapshot, grows_back, is_beyond_part_end, is_in_tolerance, last_tied, lead, misses_the_part,
  origin, outermost, overhangs, stays_on_the_part,
}
import ./plan { Direction, Plan, Step, Surface }
import ./survey { Survey }

// `made` could lie as much as `amount` beyond `earlier`, the way that their surface `faces`.
pub data Growth { made: Version, earlier: Version, faces: Direction, amount: Microns }

pub type Reason =
  | datum_beyond(Direction)  // the cut's datum is always beyond the end in that direction
  | made_beyond(Direction)   // the version that it makes is
  | grows(Growth)

pub data Miss { cut: Size, reason: Reason }

// The versions of the first and the last surface. Each is an end of the part if it faces outward.
data Outermost { left: Version, right: Version }

// For a surface, and a surface of the blank that it's been tied to, its last version that was.
type PastTies = Map<(Surface, Surface), Version>

pub fn first(survey: Survey) -> Miss? {
  claim (result is none) == stays_on_the_part(survey.plan, survey.plan.steps.size)
  claim if result is some(found) { is_first(survey.plan, found) }

  plan = survey.plan
  if plan.surfaces.is_empty() { return none }

  var past = PastTies()
  var ends = Outermost {
    left: Version.initial(plan.outermost(:left)),
    right: Version.initial(plan.outermost(:right)),
  }

  for at, step in plan.steps {
    invariant are_outermost(plan, ends, at)
    invariant are_past_ties(plan.steps, past, at)
    invariant stays_on_the_part(plan, at)

    if step.source is :cut(_) {
      if overhang(survey, ends, at) is some(reason) { return Miss { cut: at, reason } }
      if growth(survey, past, at) is some(found) { return Miss { cut: at, reason: :grows(found) } }
    }

    Measurement { made, replaced, .. } = survey.history.measurements[at]
    if made.surface == ends.left.surface { ends.left = made }
    if made.surface == ends.right.surface { ends.right = made }

    // A cut that keeps its surface's origin has a shift, so `growth` looks nothing up for it. A tie
    // is only needed once the surface has left it, and recording it sooner would only take time.
    proof stays_put(plan.steps, step.surface, at)
    base = survey.ruler.origin(replaced)
    if base != survey.ruler.origin(made) { past[(step.surface, base)] = replaced }
  }

  none
}

// `ends` are as they were just before the cut.
fn overhang(survey: Survey, ends: Outermost, at: Size) -> Reason? {
  proved require at < survey.plan.steps.size and are_outermost(survey.plan, ends, at)
  claim (result is not none) == overhangs(survey.plan, at)
  claim if result is some(reason) { is_true_of(survey.plan, at, reason) }

  Measurement { datum, made, .. } = survey.history.measurements[at]
  proof stays_put(survey.plan.steps, datum.surface, at)
  if is_beyond(survey, ends, at, datum, :left) { return :datum_beyond(:left) }
  if is_beyond(survey, ends, at, datum, :right) { return :datum_beyond(:right) }
  if is_beyond(survey, ends, at, made, :left) { return :made_beyond(:left) }
  if is_beyond(survey, ends, at, made, :right) { return :made_beyond(:right) }
  none
}

// Whether `version` is beyond the part's end in that direction, on every part.
fn is_beyond(
  survey: Survey,
  ends: Outermost,
  at: Size,
  version: Version,
  direction: Direction,
) -> Bool {
  proved require is_real(survey.plan.steps, version)
  proved require at < survey.plan.steps.size and are_outermost(survey.plan, ends, at)

  spec snapshot = Snapshot { surface: version.surface, time: version.born }
  claim result == is_beyond_part_end(survey.plan, snapshot, direction, at)

  end = if direction is :left { ends.left } else { ends.right }
  if survey.plan.facings.get(end.surface)?.direction != direction { return false }
  proof stays_put(survey.plan.steps, end.surface, at)
  gap = survey.ruler.measure(end, version) else return false
  if direction is :left { gap.high < 0 } else { gap.low > 0 }
}

// Returns none for a cut with a shift, which is judged by that.
fn growth(survey: Survey, past: PastTies, at: Size) -> Growth? {
  proved require at < survey.plan.steps.size and survey.plan.steps[at].source is :cut(_)
  proved require are_past_ties(survey.plan.steps, past, at)
  claim (result is not none) == grows_back(survey.plan, at)
  claim if result is some(found) { is_growth_of(survey.plan, at, found) }

  plan = survey.plan
  Measurement { made, replaced, .. } = survey.history.measurements[at]
  proof stays_put(plan.steps, made.surface, at)
  base = survey.ruler.origin(made)
  if base == survey.ruler.origin(replaced) { return none }

  faces = (try plan.facings.get(made.surface)).direction
  earlier = try past.get((made.surface, base))
  proof stays_put(plan.steps, made.surface, last_tied(plan.steps, made.surface, base, at) else 0)
  gap = survey.ruler.measure(earlier, made)
    else panic("both are tied to the same surface of the blank")
  amount = if faces is :left { -gap.low } else { gap.high }
  if amount > 0 { Growth { made, earlier, faces, amount } } else { none }
}

spec fn are_outermost(plan: Plan, ends: Outermost, time: Int) -> Bool {
  is_current(plan.steps, ends.left, outermost(plan, :left), time)
    and is_current(plan.steps, ends.right, outermost(plan, :right), time)
}

// It's right about every tie but the one that each surface has now.
spec fn are_past_ties(steps: [Step], past: PastTies, time: Int) -> Bool {
  every surface: Surface {
    every base: Surface {
      if origin(steps, surface, time) != base {
        match past.get((surface, base)) {
          some(version) => is_last_tied(steps, version, surface, base, time)
          none => last_tied(steps, surface, base, time) is none
        }
      }
    }
  }
}

spec fn is_last_tied(steps: [Step], version: Version, surface: Int, base: Int, time: Int) -> Bool {
  last_tied(steps, surface, base, time) is some(then) and is_current(steps, version, surface, then)
}

// This cut misses the part for the reason that's given, and none before it does for any.
pub spec fn is_first(plan: Plan, found: Miss) -> Bool {
  stays_on_the_part(plan, found.cut)
    and misses_the_part(plan, found.cut)
    and is_true_of(plan, found.cut, found.reason)
}

spec fn is_true_of(plan: Plan, at: Int, reason: Reason) -> Bool {
  step = plan.steps.get(at) else return false
  match reason {
    :datum_beyond(direction) =>
      is_beyond_part_end(plan, Snapshot { surface: step.datum, time: at }, direction, at)
    :made_beyond(direction) =>
      is_beyond_part_end(plan, Snapshot { surface: step.surface, time: at + 1 }, direction, at)
    :grows(found) => grows_back(plan, at) and is_growth_of(plan, at, found)
  }
}

// It has the right versions and side, and its amount is the most on any part.
spec fn is_growth_of(plan: Plan, at: Int, found: Growth) -> Bool {
  steps = plan.steps
  step = steps.get(at) else return false
  surface = step.surface
  made = Snapshot { surface, time: found.made.born }
  earlier = Snapshot { surface, time: found.earlier.born }
  is_current(steps, found.made, surface, at + 1)
    and is_last_tied(steps, found.earlier, surface, origin(steps, surface, at + 1), at)
    and plan.facings.get(surface)?.direction == found.faces
    and (every part: Part {
      if is_in_tolerance(steps, part) {
        lead(steps, part, made, earlier, found.faces) <= found.amount
      }
    })
    and any part: Part {
      is_in_tolerance(steps, part) and lead(steps, part, made, earlier, found.faces) == found.amount
    }
}
