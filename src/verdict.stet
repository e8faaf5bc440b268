// Decides whether the plan can be trusted to give each required dimension.
import ./chain { Chain }
import ./history { History }
import ./length { Range }
import ./plan { Plan, Requirement }

// The range is the chain's worst case.
pub type Verdict = passes(Range) | exceeds(Range) | no_chain

pub data Finding { requirement: Requirement, chain: Chain, verdict: Verdict }

// All that the report and the picture show. There's a finding for each requirement, in order.
pub data Analysis { plan: Plan, history: History, findings: List<Finding> }

pub fn analyze(take plan: Plan) -> Analysis {
  tracked = history.track(plan)
  findings = plan.requirements.map(requirement => judge(plan, tracked, requirement))
  Analysis { plan, history: tracked, findings }
}

fn judge(plan: Plan, tracked: History, requirement: Requirement) -> Finding {
  traced = chain.trace(plan, tracked, requirement)
  if not traced.is_connected() {
    return Finding { requirement, chain: traced, verdict: :no_chain }
  }

  worst = chain.worst_case(plan, traced.links)
  limits = requirement.dimension.range()
  fits = limits.low <= worst.low and worst.high <= limits.high
  Finding {
    requirement,
    chain: traced,
    verdict: if fits { :passes(worst) } else { :exceeds(worst) },
  }
}

pub fn Verdict.worst_case(self) -> Range? {
  match self {
    :passes(range) | :exceeds(range) => range
    :no_chain => none
  }
}

pub fn Analysis.passing_count(self) -> Int {
  @findings.count(finding => finding.verdict is :passes(_))
}

pub fn Analysis.all_pass(self) -> Bool { @passing_count() == @findings.size }
