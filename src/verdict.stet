// Decides whether the plan can be trusted to give each required dimension.
import ./chain { Chain }
import ./history { History }
import ./length { Range }
import ./machining { Part, are_tied, is_in_tolerance, is_met_by, measured }
import ./plan { Plan, Requirement, is_about }

// The range is the chain's worst case.
pub type Verdict = passes(Range) | exceeds(Range) | no_chain

pub data Finding { requirement: Requirement, chain: Chain, verdict: Verdict }

// All that the report and the picture show. There's a finding for each requirement, in order.
pub data Analysis { plan: Plan, history: History, findings: List<Finding> }

pub fn analyze(take plan: Plan) -> Analysis {
  claim result.plan == old plan and result.findings.size == result.plan.requirements().size
  claim history.is_history_of(result.plan, result.history)
  claim every at, finding in result.findings {
    finding.requirement == result.plan.requirements()[at] and is_right(result.plan, finding)
  }

  claim every finding in result.findings { has_its_chain(result.plan, finding) }
  claim result.has_trails()

  tracked = history.track(plan)
  findings = plan.requirements().map(requirement => judge(plan, tracked, requirement))
  Analysis { plan, history: tracked, findings }
}

fn judge(plan: Plan, tracked: History, requirement: Requirement) -> Finding {
  proved require history.is_history_of(plan, tracked) and is_about(plan, requirement)
  claim result.requirement == requirement and is_right(plan, result)
  claim has_its_chain(plan, result) and chain.has_trails(tracked, result.chain)

  traced = chain.trace(plan, tracked, requirement)
  if not traced.is_connected() {
    return Finding { requirement, chain: traced, verdict: :no_chain }
  }

  worst = chain.worst_case(plan, traced.links)
  prove every part: Part {
    if is_in_tolerance(plan.steps, part) {
      worst.low <= measured(plan, part, requirement) <= worst.high
    }
  } by {
    chain.worst_case_holds(plan.steps, traced.links, part)
  }

  proof chain.worst_case_is_reached(plan.steps, traced.links, false)
  proof chain.worst_case_is_reached(plan.steps, traced.links, true)

  fits = requirement.limits().cover(worst)
  Finding {
    requirement,
    chain: traced,
    verdict: if fits { :passes(worst) } else { :exceeds(worst) },
  }
}

pub fn Verdict.worst_case(self) -> Range? {
  match self {
    :passes(range) | :exceeds(range) => range
    :no_chain => none
  }
}

pub fn Analysis.passing_count(self) -> Int {
  @findings.count(finding => finding.verdict is :passes(_))
}

pub fn Analysis.all_pass(self) -> Bool {
  claim result == every finding in @findings { finding.verdict is :passes(_) }

  @passing_count() == @findings.size
}

// What each verdict promises about real parts.
pub spec fn is_right(plan: Plan, finding: Finding) -> Bool {
  requirement = finding.requirement
  is_tied = are_tied(plan, requirement)
  match finding.verdict {
    :passes(range) => is_tied and is_exact(plan, requirement, range) and is_safe(plan, requirement)
    :exceeds(range) =>
      is_tied and is_exact(plan, requirement, range) and not is_safe(plan, requirement)
    :no_chain => not is_tied and chain.ends_on_the_blank(plan, requirement, finding.chain)
  }
}

// The chain that's shown is what makes up the dimension on every part, with no step in it twice.
pub spec fn has_its_chain(plan: Plan, finding: Finding) -> Bool {
  links = finding.chain.links
  chain.joins_the_ends(plan, finding.requirement, finding.chain)
    and chain.runs_back(plan.steps, links)
    and (finding.verdict is :no_chain or every part: Part {
      measured(plan, part, finding.requirement) == chain.stack(links, part)
    })
}

// Each chain can be followed from its requirement's ends, one version to the next.
pub spec fn Analysis.has_trails(self) -> Bool {
  every finding in @findings { chain.has_trails(@history, finding.chain) }
}

// No part is scrapped for this requirement if all of its steps were in tolerance.
spec fn is_safe(plan: Plan, requirement: Requirement) -> Bool {
  every part: Part {
    if is_in_tolerance(plan.steps, part) {
      is_met_by(requirement, measured(plan, part, requirement))
    }
  }
}

// Every part that's made in tolerance is in the range, and some part is at each end of it.
spec fn is_exact(plan: Plan, requirement: Requirement, range: Range) -> Bool {
  (every part: Part {
    if is_in_tolerance(plan.steps, part) {
      range.low <= measured(plan, part, requirement) <= range.high
    }
  })
    and can_measure(plan, requirement, range.low)
    and can_measure(plan, requirement, range.high)
}

pub spec fn can_measure(plan: Plan, requirement: Requirement, size: Int) -> Bool {
  any part: Part {
    is_in_tolerance(plan.steps, part) and measured(plan, part, requirement) == size
  }
}
