// The words that the report and the picture share, so that the two can't disagree, and the refusals
// that take their place.
import ./fault { Fault }
import ./length { Limits, Range, millimeters }
import ./margin { long_by, short_by, spare }
import ./miss { Miss }
import ./plan { Direction, Plan, Source }
import ./reversal { Reversal }
import ./sizing { Unsolved }
import ./verdict { Analysis, Finding, Verdict }
import ./wrong_shift { WrongShift }

pub fn verdict_label(verdict: Verdict) -> Str {
  claim (result == "PASS") == (verdict is :passes(_))

  match verdict {
    :passes(_) => "PASS"
    :exceeds(_) => "EXCEEDS"
    :no_chain => "NO CHAIN"
  }
}

pub fn source_label(source: Source) -> Text {
  match source {
    :stock => "stock"
    :cut(operation) => "op {operation}"
  }
}

pub fn title(plan: Plan, finding: Finding) -> Text {
  match finding.requirement {
    :need(need) => {
      ends = "{plan.surfaces[need.left]} to {plan.surfaces[need.right]}"
      if need.name.is_empty() { ends } else { "{need.name} ({ends})" }
    }
    :removal(removal) => {
      ends = "{finding.chain.left_end.name(plan)} to {finding.chain.right_end.name(plan)}"
      "removal by {source_label(plan.steps[removal.cut].source)} ({ends})"
    }
  }
}

// Says in a sentence why the requirement got its verdict.
pub fn explanation(analysis: Analysis, finding: Finding) -> Text {
  spec allowed = finding.requirement.limits()
  claim if finding.verdict is :passes(worst) {
    result == "It has {millimeters(spare(worst, allowed))} to spare."
  }

  claim if finding.verdict is :exceeds(worst) {
    match (short_by(worst, allowed), long_by(worst, allowed)) {
      (some(short), some(long)) =>
        result == "It could be {millimeters(short)} short or {millimeters(long)} long."
      (some(short), none) => result == "It could be {millimeters(short)} short."
      (none, some(long)) => result == "It could be {millimeters(long)} long."
      (none, none) => true  // Such a chain doesn't exceed.
    }
  }

  limits = finding.requirement.limits()
  match finding.verdict {
    :passes(worst) => "It has {millimeters(spare(worst, limits))} to spare."
    :exceeds(worst) => "It could be {excess(worst, limits)}."
    :no_chain => {
      left = finding.chain.left_origin.name(analysis.plan)
      right = finding.chain.right_origin.name(analysis.plan)
      "Nothing ties {left} to {right}."
    }
  }
}

fn excess(worst: Range, limits: Limits) -> Text {
  var ways = List<Text>()
  if short_by(worst, limits) is some(short) { ways.push("{millimeters(short)} short") }
  if long_by(worst, limits) is some(long) { ways.push("{millimeters(long)} long") }
  ways.join(" or ")
}

// Returns none if the two trails share no step.
pub fn cancellation(analysis: Analysis, finding: Finding) -> Text? {
  match finding.chain.canceled_steps(analysis.history) {
    0 => none
    1 => "1 shared step cancels."
    count => "{count} shared steps cancel."
  }
}

pub fn summary(analysis: Analysis) -> Text {
  exceeding = analysis.findings.count(finding => finding.verdict is :exceeds(_))
  unchained = analysis.findings.count(finding => finding.verdict is :no_chain)
  total = analysis.findings.size.with_noun("requirement", "requirements")
  "{total}: {analysis.passing_count()} passing, {exceeding} exceeding, {unchained} with no chain."
}

// Says why a `?` has no size, beginning with its line.
pub fn size_refusal(unsolved: Unsolved) -> Text {
  step = unsolved.step
  start = "line {step.line}: the size of {source_label(step.source)} on `{unsolved.surface}`"
  match unsolved.reason {
    :open => "{start} is left open, since the needs and removals don't fix it"
    :unwritable(size, problem) => "{start} comes out as {millimeters(size)}, but {problem.message}"
  }
}

// Says why a plan can't be machined, beginning with the line at fault.
pub fn refusal(plan: Plan, fault: Fault) -> Text {
  match fault {
    :wrong_shift(found) => wrong_shift_refusal(plan, found)
    :reversal(found) => reversal_refusal(plan, found)
    :miss(found) => miss_refusal(plan, found)
  }
}

fn wrong_shift_refusal(plan: Plan, found: WrongShift) -> Text {
  step = plan.steps[found.cut]
  lines = found.links.reversed().map(link => "{plan.steps[link.step].line}")
  var text = "line {step.line}: {source_label(step.source)} on `{plan.surfaces[step.surface]}` "
    + "may find no metal, since a surface can only move one way. "
    + "Its shift to the right is {found.shift.text()}, which adds up from lines {listed(lines)}."
  if found.earlier is some(move) {
    text.add(" The cut on line {plan.steps[move.cut].line} goes {move.direction.name}.")
  }

  if plan.facings.get(step.surface) is some(facing) {
    text.add(" The surface faces {facing.direction.name}, as line {facing.line} says.")
  }

  text
}

fn reversal_refusal(plan: Plan, found: Reversal) -> Text {
  "line {plan.steps[found.step].line}: `{plan.surfaces[found.right]}` is listed after "
    + "`{plan.surfaces[found.left]}`, but ends up left of it on every part"
}

fn miss_refusal(plan: Plan, found: Miss) -> Text {
  step = plan.steps[found.cut]
  start = "line {step.line}: {source_label(step.source)}"
  surface = plan.surfaces[step.surface]
  match found.reason {
    :datum_beyond(direction) =>
      "{start} on `{surface}` is measured from `{plan.surfaces[step.datum]}`, "
        + "which lies {beyond_end(plan, direction)}"
    :made_beyond(direction) => "{start} puts `{surface}` {beyond_end(plan, direction)}"
    :grows(growth) => "{start} may find no metal, since `{growth.made.name(plan)}` could lie "
      + "{millimeters(growth.amount)} {growth.faces.name} of the earlier `{growth.earlier.name(plan)}`, "
      + "which is the way that it faces"
  }
}

fn beyond_end(plan: Plan, direction: Direction) -> Text {
  "beyond the {direction.name} end, `{plan.surfaces[plan.outermost(direction)]}`, on every part"
}

// Returns a list such as "3, 4 and 5".
fn listed(items: [Text]) -> Text {
  if items.size < 2 { return items.join("") }
  "{items[..items.size - 1].join(", ")} and {items[items.size - 1]}"
}
