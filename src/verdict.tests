import ./model
import ./parser
import ./samples { Sketch, Span }

// Judges a requirement on a chain that runs from 29.970 to 30.030.
fn verdict_for(dimension: Str) -> Verdict {
  plan = parser.parse("""
    surfaces a b c
    cut 10 b from a 10 ±0.01
    cut 20 c from b 20 ±0.02
    need a to c {dimension}
    """)
  analyze(plan).findings[0].verdict
}

test "a chain may reach its limits, but not pass either by a micrometer" {
  worst = Range { low: 29_970, high: 30_030 }
  expect verdict_for("30 ±0.03") == :passes(worst)
  expect verdict_for(each("30 +0.029/-0.03", "30 +0.03/-0.029")) == :exceeds(worst)
}

test "a tight chain fails if it's aimed at the wrong size" {
  expect verdict_for(each("31 ±0.5", "29 ±0.5")) is :exceeds(_)
}

test "a requirement with no chain doesn't pass, however loose it is" {
  analysis = analyze(parser.parse("surfaces a b\nneed a to b 0 ±1000"))
  expect analysis.findings[0].verdict == :no_chain and not analysis.all_pass()
}

fn expect_plain_algebra(plan: Plan) {
  analysis = analyze(plan)
  for at, requirement in model.requirements(plan) {
    finding = analysis.findings[at]
    distance = model.measure(plan, requirement)
    expect finding.verdict.worst_case() == distance.worst_case(plan)
    expect (finding.verdict is :passes(_)) == (model.verdict(plan, requirement) == "PASS")
    expect finding.chain.path().map(link => (Int(link.step), if link.adds { 1 } else { -1 }))
      == distance.steps().map(step => (step, distance.factor(step)))
    expect finding.chain.canceled_steps(analysis.history) == distance.shared_count()
  }
}

test "chains and verdicts agree with plain algebra" (cuts: List<Span>, need: Span) {
  expect_plain_algebra(samples.plan_of(cuts, [need]))
}

test "they agree with stock too, and where a limit is within micrometers" (sketch: Sketch) {
  expect_plain_algebra(sketch.plan())
}
