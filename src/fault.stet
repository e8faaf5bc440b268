// Finds the first reason why a plan can't be machined as it's written.
import ./chain { Link, runs_back, stack }
import ./history { History, is_history_of, last_placed, stays_put }
import ./length { Range }
import ./machining {
  Part, are_neighbors, are_reversed, can_add_metal, can_move, finds_metal, hangs_from, has_shift,
  is_in_order, is_in_tolerance, is_machinable, is_needed,
}
import ./miss { Miss, is_first_miss }
import ./plan { Direction, Facing, Plan, Step, Surface }
import ./ruler { Ruler }

// A cut, and a way that it could shift its surface.
pub data Move { cut: Size, direction: Direction }

// A cut that may find no metal. `links` add up to its shift, and `earlier` went the other way.
pub data AirCut { cut: Size, shift: Range, links: List<Link>, earlier: Move? }

// `right` is listed after `left`, but always ends up left of it. `step` is the last to place
// either.
pub data Reversal { left: Surface, right: Surface, step: Size }

pub type Fault = air_cut(AirCut) | reversal(Reversal) | miss(Miss)

pub fn find(plan: Plan) -> Fault? {
  claim (result is none) == is_machinable(plan)
  claim if result is some(:air_cut(found)) { is_first_air_cut(plan, found) }
  claim if result is some(:reversal(found)) {
    finds_metal(plan, plan.steps.size) and is_first_reversal(plan, found)
  }

  claim if result is some(:miss(found)) {
    finds_metal(plan, plan.steps.size)
      and is_in_order(plan, plan.surfaces.size)
      and is_first_miss(plan, found)
  }

  tracked = history.track(plan)
  ruler = Ruler(plan, tracked)
  if first_air_cut(plan, tracked, ruler) is some(found) { return :air_cut(found) }
  if first_reversal(plan, tracked, ruler) is some(found) { return :reversal(found) }
  :miss(try miss.first(plan, tracked, ruler))
}

fn first_air_cut(plan: Plan, tracked: History, ruler: Ruler) -> AirCut? {
  proved require is_history_of(plan, tracked) and ruler.steps == plan.steps
  claim (result is none) == finds_metal(plan, plan.steps.size)
  claim if result is some(found) { is_first_air_cut(plan, found) }

  // The first cut that could move a surface sets its direction.
  var first_moves: List<Move?> = List.filled(plan.surfaces.size, none)
  for at, step in plan.steps {
    invariant every surface, first in first_moves {
      if first is some(move) { move.cut < at and is_move_of(plan.steps, move, surface) }
    }

    invariant every cut in 0..at {
      keeps_to(plan.steps, cut, first_moves[plan.steps[cut].surface])
        and not can_add_metal(plan, cut)
    }

    shift = shift_of(plan, tracked, ruler, at) else continue
    earlier = first_moves[step.surface]
    goes_left = shift.low < 0 or earlier?.direction is some(:left)
    goes_right = shift.high > 0 or earlier?.direction is some(:right)
    if (goes_left and goes_right) or goes_outward(shift, plan.facings.get(step.surface)) {
      return AirCut { cut: at, shift, links: links_of_shift(plan, tracked, at), earlier }
    }

    if earlier is none and (goes_left or goes_right) {
      first_moves[step.surface] = Move {
        cut: at,
        direction: if goes_left { :left } else { :right },
      }
    }
  }

  none
}

// Whether any of the shift is the way that the surface faces.
fn goes_outward(shift: Range, facing: Facing?) -> Bool {
  match facing?.direction {
    some(:left) => shift.low < 0
    some(:right) => shift.high > 0
    none => false
  }
}

// Returns none for stock, and for a cut whose two versions aren't tied together.
fn shift_of(plan: Plan, tracked: History, ruler: Ruler, at: Size) -> Range? {
  proved require is_history_of(plan, tracked) and ruler.steps == plan.steps and at < plan.steps.size
  claim (result is not none) == has_shift(plan.steps, at)
  claim if result is some(shift) { is_exact_shift(plan.steps, at, shift) }
  claim can_move(plan.steps, at, :left) == (result is some(shift) and shift.low < 0)
  claim can_move(plan.steps, at, :right) == (result is some(shift) and shift.high > 0)

  if plan.steps[at].source is :stock { return none }
  proof stays_put(plan.steps, plan.steps[at].surface, at)
  ruler.measure(tracked.measurements[at].replaced, tracked.measurements[at].made)
}

// A chain can be as long as the plan, so it's only traced for the cut that's refused.
fn links_of_shift(plan: Plan, tracked: History, at: Size) -> List<Link> {
  proved require is_history_of(plan, tracked) and has_shift(plan.steps, at)
  claim add_up_to_shift(plan.steps, result, at)

  proof stays_put(plan.steps, plan.steps[at].surface, at)
  measurement = tracked.measurements[at]
  chain.between(plan, tracked, measurement.replaced, measurement.made).links
}

fn first_reversal(plan: Plan, tracked: History, ruler: Ruler) -> Reversal? {
  proved require is_history_of(plan, tracked) and ruler.steps == plan.steps
  claim (result is none) == is_in_order(plan, plan.surfaces.size)
  claim if result is some(found) { is_first_reversal(plan, found) }

  needed = needed_surfaces(plan)

  // For each surface of the blank, the last needed surface so far that's tied to it.
  var nearest = Map<Surface, Surface>()
  for right, version in tracked.finished {
    invariant is_in_order(plan, right)
    invariant every base: Surface {
      if nearest.get(base) is some(left) {
        left < right
          and hangs_from(plan, left, base)
          and every surface in left + 1..right { not hangs_from(plan, surface, base) }
      } else {
        every surface in 0..right { not hangs_from(plan, surface, base) }
      }
    }

    if not needed.has(right) { continue }
    proof stays_put(plan.steps, right, plan.steps.size)
    base = ruler.origin(version)
    if nearest.get(base) is some(left) and is_always_left(plan, tracked, ruler, right, left) {
      return Reversal { left, right, step: max(tracked.finished[left].born, version.born) - 1 }
    }

    nearest[base] = right
  }

  none
}

fn needed_surfaces(plan: Plan) -> Set<Surface> {
  claim every surface: Surface { result.has(surface) == is_needed(plan, surface) }

  var needed = Set<Surface>()
  for need in plan.needs { needed.extend([need.left, need.right]) }
  needed
}

// Whether `surface` ends up left of `other`, to which it's tied, on every part.
fn is_always_left(
  plan: Plan,
  tracked: History,
  ruler: Ruler,
  surface: Surface,
  other: Surface,
) -> Bool {
  proved require is_history_of(plan, tracked) and ruler.steps == plan.steps
  proved require other < surface < plan.surfaces.size and are_neighbors(plan, other, surface)
  claim result == are_reversed(plan.steps, other, surface)

  proof stays_put(plan.steps, surface, plan.steps.size)
  proof stays_put(plan.steps, other, plan.steps.size)
  ruler.measure(tracked.finished[other], tracked.finished[surface]) is some(gap) and gap.high < 0
}

// With this cut, and not before it, a surface could move both ways or the way that it faces. All
// that's said of it is true.
spec fn is_first_air_cut(plan: Plan, found: AirCut) -> Bool {
  steps = plan.steps
  has_shift(steps, found.cut)
    and finds_metal(plan, found.cut)
    and not finds_metal(plan, found.cut + 1)
    and is_exact_shift(steps, found.cut, found.shift)
    and add_up_to_shift(steps, found.links, found.cut)
    and match found.earlier {
      some(move) => move.cut < found.cut
        and is_move_of(steps, move, steps[found.cut].surface)
        and not keeps_to(steps, found.cut, move)
      none => every cut in 0..found.cut {
        if steps[cut].surface == steps[found.cut].surface { keeps_to(steps, cut, none) }
      }
    }
}

spec fn is_move_of(steps: [Step], move: Move, surface: Int) -> Bool {
  can_move(steps, move.cut, move.direction) and steps[move.cut].surface == surface
}

// The cut can only shift its surface the way that `move` does, or not at all if there's none.
spec fn keeps_to(steps: [Step], cut: Int, move: Move?) -> Bool {
  (move?.direction is some(:left) or not can_move(steps, cut, :left))
    and (move?.direction is some(:right) or not can_move(steps, cut, :right))
}

// Every part that's made in tolerance is shifted within the range, and some part by each end of it.
spec fn is_exact_shift(steps: [Step], at: Int, range: Range) -> Bool {
  (every part: Part {
    if is_in_tolerance(steps, part) { range.low <= machining.shift(steps, part, at) <= range.high }
  })
    and can_shift_by(steps, at, range.low)
    and can_shift_by(steps, at, range.high)
}

spec fn can_shift_by(steps: [Step], at: Int, amount: Int) -> Bool {
  any part: Part {
    is_in_tolerance(steps, part) and machining.shift(steps, part, at) == amount
  }
}

spec fn add_up_to_shift(steps: [Step], links: [Link], at: Int) -> Bool {
  runs_back(steps, links)
    and every part: Part { machining.shift(steps, part, at) == stack(links, part) }
}

// The two really are reversed, and no neighbors before them are.
spec fn is_first_reversal(plan: Plan, found: Reversal) -> Bool {
  steps = plan.steps
  are_neighbors(plan, found.left, found.right)
    and are_reversed(steps, found.left, found.right)
    and is_in_order(plan, found.right)
    and found.step + 1 == max(
      last_placed(steps, found.left, steps.size),
      last_placed(steps, found.right, steps.size),
    )
}
