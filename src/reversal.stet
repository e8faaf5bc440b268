// Finds the first two surfaces whose sizes contradict the order that they're listed in.
import ./history { last_placed, stays_put }
import ./machining { are_neighbors, are_reversed, hangs_from, is_in_order, is_needed }
import ./plan { Plan, Surface }
import ./survey { Survey }

// `right` is listed after `left`, but always ends up left of it. `step` is the last to place
// either.
pub data Reversal { left: Surface, right: Surface, step: Size }

pub fn first(survey: Survey) -> Reversal? {
  claim (result is none) == is_in_order(survey.plan, survey.plan.surfaces.size)
  claim if result is some(found) { is_first(survey.plan, found) }

  plan = survey.plan
  finished = survey.history.finished
  needed = needed_surfaces(plan)

  // For each surface of the blank, the last needed surface so far that's tied to it.
  var nearest = Map<Surface, Surface>()
  for right, version in finished {
    invariant is_in_order(plan, right)
    invariant every base: Surface {
      if nearest.get(base) is some(left) {
        left < right
          and hangs_from(plan, left, base)
          and every surface in left + 1..right { not hangs_from(plan, surface, base) }
      } else {
        every surface in 0..right { not hangs_from(plan, surface, base) }
      }
    }

    if not needed.has(right) { continue }
    proof stays_put(plan.steps, right, plan.steps.size)
    base = survey.ruler.origin(version)
    if nearest.get(base) is some(left) and is_always_left(survey, right, left) {
      return Reversal { left, right, step: max(finished[left].born, version.born) - 1 }
    }

    nearest[base] = right
  }

  none
}

fn needed_surfaces(plan: Plan) -> Set<Surface> {
  claim every surface: Surface { result.has(surface) == is_needed(plan, surface) }

  var needed = Set<Surface>()
  for need in plan.needs { needed.extend([need.left, need.right]) }
  needed
}

// Whether `surface` ends up left of `other`, to which it's tied, on every part.
fn is_always_left(survey: Survey, surface: Surface, other: Surface) -> Bool {
  proved require other < surface < survey.plan.surfaces.size
  proved require are_neighbors(survey.plan, other, surface)
  claim result == are_reversed(survey.plan.steps, other, surface)

  proof stays_put(survey.plan.steps, surface, survey.plan.steps.size)
  proof stays_put(survey.plan.steps, other, survey.plan.steps.size)
  finished = survey.history.finished
  survey.ruler.measure(finished[other], finished[surface]) is some(gap) and gap.high < 0
}

// The two really are reversed, and no neighbors before them are.
pub spec fn is_first(plan: Plan, found: Reversal) -> Bool {
  steps = plan.steps
  are_neighbors(plan, found.left, found.right)
    and are_reversed(steps, found.left, found.right)
    and is_in_order(plan, found.right)
    and found.step + 1 == max(
      last_placed(steps, found.left, steps.size),
      last_placed(steps, found.right, steps.size),
    )
}
