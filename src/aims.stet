// What the sizes that are found have to do, as the claims see it. It's all said of real parts, and
// knows nothing of how the sizes are found.
import ./machining { Part, are_tied, is_in_tolerance, measured, size_of }
import ./plan { Plan, Requirement, Step }

// The two are the same, but that `solved` has a size wherever `written` has a `?`.
pub spec fn fills_in(written: Plan, solved: Plan) -> Bool {
  solved.title == written.title
    and solved.surfaces == written.surfaces
    and identical(solved.facings, written.facings)
    and solved.needs == written.needs
    and solved.removals == written.removals
    and solved.steps.size == written.steps.size
    and every at, step in written.steps { fills_in_step(step, solved.steps[at]) }
}

pub spec fn fills_in_step(written: Step, solved: Step) -> Bool {
  not solved.is_unknown
    and solved.line == written.line
    and solved.source == written.source
    and solved.surface == written.surface
    and solved.datum == written.datum
    and solved.dimension.upper == written.dimension.upper
    and solved.dimension.lower == written.dimension.lower
    and (written.is_unknown or solved.dimension.nominal == written.dimension.nominal)
}

// A need has as much room above its worst case as below, or a micrometer more.
pub spec fn is_on_aim(requirement: Requirement, low: Int, high: Int) -> Bool {
  match requirement {
    :need(need) => {
      below = low - (need.dimension.nominal + need.dimension.lower)
      above = need.dimension.nominal + need.dimension.upper - high
      below <= above <= below + 1
    }
    :removal(removal) => low == removal.least
  }
}

// Both parts are made in tolerance, and no such part measures less than one or more than the other.
pub spec fn are_extremes(plan: Plan, requirement: Requirement, least: Part, most: Part) -> Bool {
  is_in_tolerance(plan.steps, least) and is_in_tolerance(plan.steps, most) and every part: Part {
    if is_in_tolerance(plan.steps, part) {
      measured(plan, least, requirement)
        <= measured(plan, part, requirement)
        <= measured(plan, most, requirement)
    }
  }
}

pub spec fn meets_aim(plan: Plan, requirement: Requirement) -> Bool {
  any least: Part {
    any most: Part {
      are_extremes(plan, requirement, least, most)
        and is_on_aim(
          requirement,
          measured(plan, least, requirement),
          measured(plan, most, requirement),
        )
    }
  }
}

// `change` has an amount to add to each size. It alters none that's written, nor the worst case of
// any of the first `count` requirements.
pub spec fn is_free(plan: Plan, requirements: [Requirement], count: Int, change: Part) -> Bool {
  count <= requirements.size
    and (every at, step in plan.steps { step.is_unknown or size_of(change, at) == 0 })
    and every at in 0..count {
      if are_tied(plan, requirements[at]) { measured(plan, change, requirements[at]) == 0 }
    }
}

// The requirement has no chain, or the written sizes and earlier aims already fix its worst case.
pub spec fn is_skipped(plan: Plan, requirements: [Requirement], at: Int) -> Bool {
  requirement = requirements.get(at) else return false
  not are_tied(plan, requirement) or every change: Part {
    if is_free(plan, requirements, at, change) { measured(plan, change, requirement) == 0 }
  }
}
