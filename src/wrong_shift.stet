// Finds the first cut whose shift could be the way that its surface faces, or could leave that
// surface having moved both ways.
import ./chain { Link, runs_back, stack }
import ./history { stays_put }
import ./length { Range }
import ./machining {
  Part, can_move, can_move_outward, has_no_wrong_shift, has_shift, is_in_tolerance,
}
import ./plan { Direction, Facing, Plan, Step }
import ./survey { Survey }

// A cut, and a way that it could shift its surface.
pub data Move { cut: Size, direction: Direction }

// `links` add up to the cut's shift, and `earlier` went the other way.
pub data WrongShift { cut: Size, shift: Range, links: List<Link>, earlier: Move? }

pub fn first(survey: Survey) -> WrongShift? {
  claim (result is none) == has_no_wrong_shift(survey.plan, survey.plan.steps.size)
  claim if result is some(found) { is_first(survey.plan, found) }

  plan = survey.plan

  // The first cut that could move a surface sets its direction.
  var first_moves: List<Move?> = List.filled(plan.surfaces.size, none)
  for at, step in plan.steps {
    invariant every surface, known in first_moves {
      if known is some(move) { move.cut < at and is_move_of(plan.steps, move, surface) }
    }

    invariant every cut in 0..at {
      keeps_to(plan.steps, cut, first_moves[plan.steps[cut].surface])
        and not can_move_outward(plan, cut)
    }

    shift = shift_of(survey, at) else continue
    earlier = first_moves[step.surface]
    goes_left = shift.low < 0 or earlier?.direction is some(:left)
    goes_right = shift.high > 0 or earlier?.direction is some(:right)
    if (goes_left and goes_right) or goes_outward(shift, plan.facings.get(step.surface)) {
      return WrongShift { cut: at, shift, links: links_of_shift(survey, at), earlier }
    }

    if earlier is none and (goes_left or goes_right) {
      first_moves[step.surface] = Move {
        cut: at,
        direction: if goes_left { :left } else { :right },
      }
    }
  }

  none
}

// Whether any of the shift is the way that the surface faces.
fn goes_outward(shift: Range, facing: Facing?) -> Bool {
  match facing?.direction {
    some(:left) => shift.low < 0
    some(:right) => shift.high > 0
    none => false
  }
}

// Returns none for stock, and for a cut whose two versions aren't tied together.
fn shift_of(survey: Survey, at: Size) -> Range? {
  proved require at < survey.plan.steps.size
  claim (result is not none) == has_shift(survey.plan.steps, at)
  claim if result is some(shift) { is_exact_shift(survey.plan.steps, at, shift) }
  claim can_move(survey.plan.steps, at, :left) == (result is some(shift) and shift.low < 0)
  claim can_move(survey.plan.steps, at, :right) == (result is some(shift) and shift.high > 0)

  steps = survey.plan.steps
  if steps[at].source is :stock { return none }
  proof stays_put(steps, steps[at].surface, at)
  measurement = survey.history.measurements[at]
  survey.ruler.measure(measurement.replaced, measurement.made)
}

// A chain can be as long as the plan, so it's only traced for the cut that's refused.
fn links_of_shift(survey: Survey, at: Size) -> List<Link> {
  proved require has_shift(survey.plan.steps, at)
  claim add_up_to_shift(survey.plan.steps, result, at)

  plan = survey.plan
  proof stays_put(plan.steps, plan.steps[at].surface, at)
  measurement = survey.history.measurements[at]
  chain.between(plan, survey.history, measurement.replaced, measurement.made).links
}

// With this cut, and not before it, a surface could move both ways or the way that it faces. All
// that's said of it is true.
pub spec fn is_first(plan: Plan, found: WrongShift) -> Bool {
  steps = plan.steps
  has_shift(steps, found.cut)
    and has_no_wrong_shift(plan, found.cut)
    and not has_no_wrong_shift(plan, found.cut + 1)
    and is_exact_shift(steps, found.cut, found.shift)
    and add_up_to_shift(steps, found.links, found.cut)
    and match found.earlier {
      some(move) => move.cut < found.cut
        and is_move_of(steps, move, steps[found.cut].surface)
        and not keeps_to(steps, found.cut, move)
      none => every cut in 0..found.cut {
        if steps[cut].surface == steps[found.cut].surface { keeps_to(steps, cut, none) }
      }
    }
}

spec fn is_move_of(steps: [Step], move: Move, surface: Int) -> Bool {
  can_move(steps, move.cut, move.direction) and steps[move.cut].surface == surface
}

// The cut can only shift its surface the way that `move` does, or not at all if there's none.
spec fn keeps_to(steps: [Step], cut: Int, move: Move?) -> Bool {
  (move?.direction is some(:left) or not can_move(steps, cut, :left))
    and (move?.direction is some(:right) or not can_move(steps, cut, :right))
}

// Every part that's made in tolerance is shifted within the range, and some part by each end of it.
spec fn is_exact_shift(steps: [Step], at: Int, range: Range) -> Bool {
  (every part: Part {
    if is_in_tolerance(steps, part) { range.low <= machining.shift(steps, part, at) <= range.high }
  })
    and can_shift_by(steps, at, range.low)
    and can_shift_by(steps, at, range.high)
}

spec fn can_shift_by(steps: [Step], at: Int, amount: Int) -> Bool {
  any part: Part {
    is_in_tolerance(steps, part) and machining.shift(steps, part, at) == amount
  }
}

spec fn add_up_to_shift(steps: [Step], links: [Link], at: Int) -> Bool {
  runs_back(steps, links)
    and every part: Part { machining.shift(steps, part, at) == stack(links, part) }
}
