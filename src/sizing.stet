// Finds the sizes that a plan leaves as `?`.
//
// Other sizes in place of the stand-ins would move each version by some amount. A worst case moves
// by the difference between its two ends' amounts, and keeps its width. So a written size fixes one
// such difference, as does an aim, and no equation has more than two unknowns.
part sizing_proof

import ./aims { are_extremes, fills_in, fills_in_step, is_free, is_on_aim, is_skipped, meets_aim }
import ./differences { Differences }
import ./history { History, Version, is_history_of, last_placed, stays_put }
import ./length { Microns, Problem, Range }
import ./machining {
  Part, are_tied, requirement_end, is_in_tolerance, measured, origin, position, size_of,
}
import ./plan { Direction, Plan, Requirement, Step, is_about }
import ./ruler { Ruler }

// A step whose `?` has no size, the name of its surface, and why.
pub data Unsolved { step: Step, surface: Text, reason: Reason }
pub type Reason = open | unwritable(size: Microns, problem: Problem)

// Returns the plan as if the sizes that are found had been written in it.
pub fn solve(take plan: Plan) -> Plan {
  claim if succeeds { fills_in(old plan, result) }
  claim if succeeds { meets_aims(old plan, result, (old plan).requirements()) }
  claim succeeds or any step in (old plan).steps { step.is_unknown }

  spec requirements = plan.requirements()
  if not plan.steps.any(step => step.is_unknown) {
    proof written_sizes_fix_all(plan, requirements)
    return plan
  }

  tracked = history.track(plan)
  moves = find_moves(plan, tracked)
  var steps = List<Step>()
  for at, step in plan.steps {
    // Each size so far is the one that the moves call for, which is all that the aims need.
    invariant steps.size == at
    invariant every done in 0..at {
      fills_in_step(plan.steps[done], steps[done]) and follows(plan, moves, done, steps[done])
    }

    moved = moves.get(datum_node(plan, tracked, at), made_node(plan, at))
    steps.push(resized(step, moved) catch reason {
      fail Unsolved { step, surface: plan.surfaces[step.surface], reason }
    })
  }

  spec written = plan
  solved = Plan { ..plan, steps }
  prove every requirement in requirements {
    if is_aimed(written, moves, requirement) { meets_aim(solved, requirement) }
  } by {
    if is_aimed(written, moves, requirement) {
      moves_meet_the_aim(written, solved, moves, requirement)
    }
  }

  solved
}

fn find_moves(plan: Plan, tracked: History) -> Differences {
  proved require is_history_of(plan, tracked)
  claim result.count() == plan.surfaces.size + plan.steps.size
  claim keeps_written(plan, result, plan.steps.size)
  claim every at, requirement in plan.requirements() {
    is_skipped(plan, plan.requirements(), at) or is_aimed(plan, result, requirement)
  }

  requirements = plan.requirements()
  var moves = written_moves(plan, tracked)
  ruler = Ruler(plan, tracked)
  for at, requirement in requirements {
    invariant every change: Part {
      if is_free(plan, requirements, at, change) { moves_together(plan, moves, change) }
    }

    invariant every done in 0..at {
      is_skipped(plan, requirements, done) or is_aimed(plan, moves, requirements[done])
    }

    (left, right) = history.ends(plan, tracked, requirement)
    worst = ruler.measure(left, right) else continue
    prove every part: Part {
      measured(plan, part, requirement)
        == place(plan, part, node(plan, right)) - place(plan, part, node(plan, left))
    }

    spec before = moves
    moves.fix(node(plan, left), node(plan, right), correction(requirement, worst))
    prove if before.is_fixed(node(plan, left), node(plan, right)) {
      is_skipped(plan, requirements, at)
    } else {
      is_aimed(plan, moves, requirement)
    }
  }

  moves
}

// A step whose size is written moves its surface just as far as its datum.
fn written_moves(plan: Plan, tracked: History) -> Differences {
  proved require is_history_of(plan, tracked)
  claim result.count() == plan.surfaces.size + plan.steps.size
  claim keeps_written(plan, result, plan.steps.size)
  claim every change: Part {
    if is_free(plan, [], 0, change) { moves_together(plan, result, change) }
  }

  var moves = Differences(plan.surfaces.size + plan.steps.size)
  for at, step in plan.steps {
    invariant moves.count() == plan.surfaces.size + plan.steps.size
    invariant keeps_written(plan, moves, at)
    invariant every a in 0..moves.count() {
      every b in plan.surfaces.size + at..moves.count() {
        if moves.is_fixed(a, b) { a == b }
      }
    }

    if step.is_unknown { continue }
    proof stays_put(plan.steps, step.datum, at)
    moves.fix(datum_node(plan, tracked, at), made_node(plan, at), 0)
  }

  moves
}

// Numbers the versions, with the blank's surfaces first and then what each step makes.
fn node(plan: Plan, version: Version) -> Size {
  if version.born == 0 { version.surface } else { made_node(plan, version.born - 1) }
}

fn made_node(plan: Plan, at: Size) -> Size { plan.surfaces.size + at }

fn datum_node(plan: Plan, tracked: History, at: Size) -> Size {
  node(plan, tracked.measurements[at].datum)
}

// Returns how much longer a worst case has to get to meet the requirement's aim.
fn correction(requirement: Requirement, worst: Range) -> Microns {
  claim is_on_aim(requirement, worst.low + result, worst.high + result)

  match requirement {
    :need(need) => {
      limits = need.dimension.range()

      // The shift rounds down, which takes the shorter of two that are equally near.
      (limits.low + limits.high - worst.low - worst.high) >> 1
    }
    :removal(removal) => removal.least - worst.low
  }
}

// `moved` is how much farther to the right of its datum the step has to put its surface.
fn resized(step: Step, moved: Microns?) -> Step {
  change = moved else fail Reason.open
  size = step.dimension.nominal + if step.surface > step.datum { change } else { -change }
  dimension = length.dimension(size, step.dimension.upper, step.dimension.lower) catch problem {
    fail Reason.unwritable(size, problem)
  }

  Step { ..step, dimension, is_unknown: false }
}

spec fn meets_aims(written: Plan, solved: Plan, requirements: [Requirement]) -> Bool {
  every at, requirement in requirements {
    is_skipped(written, requirements, at) or meets_aim(solved, requirement)
  }
}
