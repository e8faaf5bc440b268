// The words that the report and the picture share, so that the two can't disagree.
import ./length { Range, millimeters }
import ./plan { Plan, Requirement, Source }
import ./verdict { Analysis, Finding, Verdict }

pub fn verdict_label(verdict: Verdict) -> Str {
  claim (result == "PASS") == (verdict is :passes(_))

  match verdict {
    :passes(_) => "PASS"
    :exceeds(_) => "EXCEEDS"
    :no_chain => "NO CHAIN"
  }
}

pub fn source_label(source: Source) -> Text {
  match source {
    :stock => "stock"
    :cut(operation) => "op {operation}"
  }
}

pub fn requirement_title(plan: Plan, requirement: Requirement) -> Text {
  ends = "{plan.surfaces[requirement.left]} to {plan.surfaces[requirement.right]}"
  if requirement.name.is_empty() { ends } else { "{requirement.name} ({ends})" }
}

// Says in a sentence why the requirement got its verdict.
pub fn explanation(analysis: Analysis, finding: Finding) -> Text {
  limits = finding.requirement.dimension.range()
  match finding.verdict {
    :passes(worst) => {
      spare = min(worst.low - limits.low, limits.high - worst.high)
      "It has {millimeters(spare)} to spare."
    }
    :exceeds(worst) => "It could be {excess(worst, limits)}."
    :no_chain => {
      left = finding.chain.left_origin.name(analysis.plan)
      right = finding.chain.right_origin.name(analysis.plan)
      "Nothing ties {left} to {right}."
    }
  }
}

fn excess(worst: Range, limits: Range) -> Text {
  var ways = List<Text>()
  if worst.low < limits.low { ways.push("{millimeters(limits.low - worst.low)} short") }
  if worst.high > limits.high { ways.push("{millimeters(worst.high - limits.high)} long") }
  ways.join(" or ")
}

// Returns none if the two sides share no step.
pub fn cancellation(analysis: Analysis, finding: Finding) -> Text? {
  match finding.chain.canceled_steps(analysis.history) {
    0 => none
    1 => "1 shared step cancels."
    count => "{count} shared steps cancel."
  }
}

pub fn summary(analysis: Analysis) -> Text {
  exceeding = analysis.findings.count(finding => finding.verdict is :exceeds(_))
  unchained = analysis.findings.count(finding => finding.verdict is :no_chain)
  total = analysis.findings.size.with_noun("requirement", "requirements")
  "{total}: {analysis.passing_count()} passing, {exceeding} exceeding, {unchained} with no chain."
}
