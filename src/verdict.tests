import ./parser
import ./samples { Span }

// Judges a requirement on a chain that runs from 29.970 to 30.030.
fn verdict_for(dimension: Str) -> Verdict {
  plan = parser.parse("""
    surfaces a b c
    cut 10 b from a 10 ±0.01
    cut 20 c from b 20 ±0.02
    need a to c {dimension}
    """)
  analyze(plan).findings[0].verdict
}

test "a chain may reach its limits, but not pass either by a micrometer" {
  worst = Range { low: 29_970, high: 30_030 }
  expect verdict_for("30 ±0.03") == :passes(worst)
  expect verdict_for(each("30 +0.029/-0.03", "30 +0.03/-0.029")) == :exceeds(worst)
}

test "a tight chain fails if it's aimed at the wrong size" {
  expect verdict_for(each("31 ±0.5", "29 ±0.5")) is :exceeds(_)
}

test "a requirement with no chain doesn't pass, however loose it is" {
  analysis = analyze(parser.parse("surfaces a b\nneed a to b 0 ±1000"))
  expect analysis.findings[0].verdict == :no_chain and not analysis.all_pass()
}

// The model knows nothing of versions or trails. It keeps each surface's position as a sum of
// unknowns, with one for each surface of the blank and then one for each cut, and subtracts.
fn model_terms(plan: Plan, requirement: Requirement) -> List<Int> {
  unknowns = plan.surfaces.size + plan.steps.size
  var positions = List.filled_by(plan.surfaces.size, _ => List.filled(unknowns, 0))
  for surface in 0..plan.surfaces.size { positions[surface][surface] = 1 }
  for at, step in plan.steps {
    var position = copy positions[step.datum]
    position[plan.surfaces.size + at] = if step.surface > step.datum { 1 } else { -1 }
    positions[step.surface] = position
  }

  List.filled_by(unknowns, at => positions[requirement.right][at] - positions[requirement.left][at])
}

test "chains and verdicts agree with plain algebra" (cuts: List<Span>, need: Span) {
  plan = samples.plan_of(cuts, [need])
  finding = analyze(plan).findings[0]
  terms = model_terms(plan, plan.requirements[0])
  if terms[..plan.surfaces.size].any(term => term != 0) {
    expect finding.verdict == :no_chain
    return
  }

  var low = 0, high = 0, used = List<Int>()
  for at, term in terms[plan.surfaces.size..] {
    size = plan.steps[at].dimension
    low += min(term * (size.nominal + size.lower), term * (size.nominal + size.upper))
    high += max(term * (size.nominal + size.lower), term * (size.nominal + size.upper))
    if term != 0 { used.push(at) }
  }

  wanted = plan.requirements[0].dimension
  fits = wanted.nominal + wanted.lower <= low and high <= wanted.nominal + wanted.upper
  expect finding.chain.path().map(link => Int(link.step)).sorted() == used
  expect finding.verdict.worst_case() == Range { low, high }
  expect (finding.verdict is :passes(_)) == fits
}
