// Finds the sizes that a plan leaves as `?`.
//
// Other sizes in place of the stand-ins would move each version by some amount. A worst case moves
// by the difference between its two ends' amounts, and keeps its width. So a written size fixes one
// such difference, as does an aim, and no equation has more than two unknowns.
import ./differences { Differences }
import ./history { History, Version }
import ./length { Microns, Problem, Range }
import ./plan { Plan, Requirement, Step }
import ./ruler { Ruler }

// A step whose `?` has no size, the name of its surface, and why.
pub data Unsolved { step: Step, surface: Text, reason: Reason }
pub type Reason = open | unwritable(size: Microns, problem: Problem)

// Returns the plan as if the sizes that are found had been written in it.
pub fn solve(take plan: Plan) -> Plan {
  if not plan.steps.any(step => step.is_unknown) { return plan }

  tracked = history.track(plan)
  moves = find_moves(plan, tracked)
  var steps = List<Step>()
  for at, step in plan.steps {
    moved = moves.get(datum_node(plan, tracked, at), made_node(plan, at))
    steps.push(resized(step, moved) catch reason {
      fail Unsolved { step, surface: plan.surfaces[step.surface], reason }
    })
  }

  Plan { ..plan, steps }
}

fn find_moves(plan: Plan, tracked: History) -> Differences {
  proved require history.is_history_of(plan, tracked)

  var moves = Differences(plan.surfaces.size + plan.steps.size)
  for at, step in plan.steps {
    if not step.is_unknown {
      moves.fix(datum_node(plan, tracked, at), made_node(plan, at), 0)
    }
  }

  ruler = Ruler(plan, tracked)
  for requirement in plan.requirements() {
    (left, right) = history.ends(plan, tracked, requirement)
    worst = ruler.measure(left, right) else continue
    moves.fix(node(plan, left), node(plan, right), correction(requirement, worst))
  }

  moves
}

// Numbers the versions, with the blank's surfaces first and then what each step makes.
fn node(plan: Plan, version: Version) -> Size {
  if version.born == 0 { version.surface } else { made_node(plan, version.born - 1) }
}

fn made_node(plan: Plan, at: Size) -> Size { plan.surfaces.size + at }

fn datum_node(plan: Plan, tracked: History, at: Size) -> Size {
  node(plan, tracked.measurements[at].datum)
}

// Returns how much longer a worst case has to get to meet the requirement's aim.
fn correction(requirement: Requirement, worst: Range) -> Microns {
  match requirement {
    :need(need) => {
      limits = need.dimension.range()

      // The shift rounds down, which takes the shorter of two that are equally near.
      (limits.low + limits.high - worst.low - worst.high) >> 1
    }
    :removal(removal) => removal.least - worst.low
  }
}

// `moved` is how much farther to the right of its datum the step has to put its surface.
fn resized(step: Step, moved: Microns?) -> Step {
  change = moved else fail Reason.open
  size = step.dimension.nominal + if step.surface > step.datum { change } else { -change }
  dimension = length.dimension(size, step.dimension.upper, step.dimension.lower) catch problem {
    fail Reason.unwritable(size, problem)
  }

  Step { ..step, dimension, is_unknown: false }
}
