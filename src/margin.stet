// Measures how far a worst case is from its limits, which is what a planner acts on.
import ./chain { Link, extreme, runs_back, stack }
import ./length { Microns, Range }
import ./machining { Part, allows, is_in_tolerance, is_in_tolerance_except, measured }
import ./plan { Plan, Step }
import ./verdict { Finding, has_its_chain, is_right }

// Returns the most that the worst case could grow at both ends and still be within the limits.
pub fn spare(worst: Range, limits: Range) -> Microns {
  claim limits.low <= worst.low - result and worst.high + result <= limits.high
  claim limits.low == worst.low - result or worst.high + result == limits.high

  min(worst.low - limits.low, limits.high - worst.high)
}

// Returns none if nothing in the worst case is too short.
pub fn short_by(worst: Range, limits: Range) -> Microns? {
  if worst.low < limits.low { limits.low - worst.low } else { none }
}

// Returns none if nothing in the worst case is too long.
pub fn long_by(worst: Range, limits: Range) -> Microns? {
  if worst.high > limits.high { worst.high - limits.high } else { none }
}

// The amount short is that of the shortest part that can be made in tolerance.
pub proof fn short_is_exact(plan: Plan, finding: Finding, worst: Range) {
  require is_right(plan, finding) and finding.verdict == :exceeds(worst)

  spec need = finding.requirement
  spec least = need.dimension.nominal + need.dimension.lower
  spec amount = short_by(worst, need.dimension.range())
  claim every part: Part {
    if is_in_tolerance(plan.steps, part) { least - measured(plan, part, need) <= (amount else 0) }
  }

  claim if amount is some(short) { short > 0 and verdict.can_measure(plan, need, least - short) }
}

// The amount long is that of the longest part that can be made in tolerance.
pub proof fn long_is_exact(plan: Plan, finding: Finding, worst: Range) {
  require is_right(plan, finding) and finding.verdict == :exceeds(worst)

  spec need = finding.requirement
  spec most = need.dimension.nominal + need.dimension.upper
  spec amount = long_by(worst, need.dimension.range())
  claim every part: Part {
    if is_in_tolerance(plan.steps, part) { measured(plan, part, need) - most <= (amount else 0) }
  }

  claim if amount is some(long) { long > 0 and verdict.can_measure(plan, need, most + long) }
}

// A planner who loosens any one step by the amount to spare, each way, never scraps a part by it.
pub proof fn spare_is_safe_to_use(
  plan: Plan,
  finding: Finding,
  worst: Range,
  loosened: Int,
  part: Part,
) {
  require is_right(plan, finding) and has_its_chain(plan, finding)
  require finding.verdict == :passes(worst)

  spec need = finding.requirement
  spec amount = spare(worst, need.dimension.range())
  claim amount >= 0
  claim if is_in_tolerance_except(plan.steps, part, loosened, amount) {
    allows(need.dimension, measured(plan, part, need))
  }

  chain.worst_case_is_reached(plan.steps, finding.chain.links, false)
  chain.worst_case_is_reached(plan.steps, finding.chain.links, true)
  if amount >= 0 and is_in_tolerance_except(plan.steps, part, loosened, amount) {
    error_counts_once(plan.steps, finding.chain.links, part, loosened, amount)
  }
}

// A step is in a chain at most once, so its extra error is too.
proof fn error_counts_once(steps: [Step], links: [Link], part: Part, loosened: Int, extra: Int) {
  require runs_back(steps, links)
  require extra >= 0 and is_in_tolerance_except(steps, part, loosened, extra)

  spec error = if links.any(link => link.step == loosened) { extra } else { 0 }
  claim links.sum(link => extreme(steps, link, false)) - error <= stack(links, part)
  claim stack(links, part) <= links.sum(link => extreme(steps, link, true)) + error

  if links.size > 0 {
    error_counts_once(steps, links[..links.size - 1], part, loosened, extra)
  }
}
