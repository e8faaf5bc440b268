// Measures how far a worst case is from its limits, which is what a planner acts on.
import ./chain { Link, extreme, runs_back, stack }
import ./length { Limits, Microns, Range }
import ./machining { Part, is_in_tolerance, is_in_tolerance_except, is_met_by, measured }
import ./plan { Plan, Requirement, Step }
import ./verdict { Finding, has_its_chain, is_right }

// Returns the most that the worst case could grow at both ends and still be within the limits.
pub fn spare(worst: Range, limits: Limits) -> Microns {
  claim limits.low <= worst.low - result
  claim if limits.high is some(high) { worst.high + result <= high }
  claim limits.low == worst.low - result
    or (limits.high is some(high) and worst.high + result == high)

  below = worst.low - limits.low
  if limits.high is some(high) { min(below, high - worst.high) } else { below }
}

// Returns none if nothing in the worst case is too short.
pub fn short_by(worst: Range, limits: Limits) -> Microns? {
  if worst.low < limits.low { limits.low - worst.low } else { none }
}

// Returns none if nothing in the worst case is too long.
pub fn long_by(worst: Range, limits: Limits) -> Microns? {
  high = try limits.high
  if worst.high > high { worst.high - high } else { none }
}

spec fn least_allowed(requirement: Requirement) -> Int {
  match requirement {
    :need(need) => need.dimension.nominal + need.dimension.lower
    :removal(removal) => removal.least
  }
}

spec fn most_allowed(requirement: Requirement) -> Int? {
  match requirement {
    :need(need) => need.dimension.nominal + need.dimension.upper
    :removal(removal) => removal.most
  }
}

// The amount short is that of the shortest part that can be made in tolerance.
pub proof fn short_is_exact(plan: Plan, finding: Finding, worst: Range) {
  require is_right(plan, finding) and finding.verdict == :exceeds(worst)

  spec requirement = finding.requirement
  spec least = least_allowed(requirement)
  spec amount = short_by(worst, requirement.limits())
  claim every part: Part {
    if is_in_tolerance(plan.steps, part) {
      least - measured(plan, part, requirement) <= (amount else 0)
    }
  }

  claim if amount is some(short) {
    short > 0 and verdict.can_measure(plan, requirement, least - short)
  }
}

// The amount long is that of the longest part that can be made in tolerance.
pub proof fn long_is_exact(plan: Plan, finding: Finding, worst: Range) {
  require is_right(plan, finding) and finding.verdict == :exceeds(worst)

  spec requirement = finding.requirement
  spec most = most_allowed(requirement)
  spec amount = long_by(worst, requirement.limits())
  claim every part: Part {
    if is_in_tolerance(plan.steps, part) and most is some(limit) {
      measured(plan, part, requirement) - limit <= (amount else 0)
    }
  }

  claim if amount is some(long) {
    long > 0 and most is some(limit) and verdict.can_measure(plan, requirement, limit + long)
  }
}

// A planner who loosens any one step by the amount to spare, each way, never scraps a part by it.
pub proof fn spare_is_safe_to_use(
  plan: Plan,
  finding: Finding,
  worst: Range,
  loosened: Int,
  part: Part,
) {
  require is_right(plan, finding) and has_its_chain(plan, finding)
  require finding.verdict == :passes(worst)

  spec requirement = finding.requirement
  spec amount = spare(worst, requirement.limits())
  claim amount >= 0
  claim if is_in_tolerance_except(plan.steps, part, loosened, amount) {
    is_met_by(requirement, measured(plan, part, requirement))
  }

  chain.worst_case_is_reached(plan.steps, finding.chain.links, false)
  chain.worst_case_is_reached(plan.steps, finding.chain.links, true)
  if amount >= 0 and is_in_tolerance_except(plan.steps, part, loosened, amount) {
    error_counts_once(plan.steps, finding.chain.links, part, loosened, amount)
  }
}

// A step is in a chain at most once, so its extra error is too.
proof fn error_counts_once(steps: [Step], links: [Link], part: Part, loosened: Int, extra: Int) {
  require runs_back(steps, links)
  require extra >= 0 and is_in_tolerance_except(steps, part, loosened, extra)

  spec error = if links.any(link => link.step == loosened) { extra } else { 0 }
  claim links.sum(link => extreme(steps, link, false)) - error <= stack(links, part)
  claim stack(links, part) <= links.sum(link => extreme(steps, link, true)) + error

  if links.size > 0 {
    error_counts_once(steps, links[..links.size - 1], part, loosened, extra)
  }
}

test "with no upper limit, only the lower one counts" {
  limits = Limits { low: 300, high: none }
  worst = Range { low: 400, high: 9_000 }
  expect limits.text() == "0.300 or more"
  expect limits.cover(worst) and spare(worst, limits) == 100 and long_by(worst, limits) is none
  expect not limits.cover(Range { low: 299, high: 400 })
}
