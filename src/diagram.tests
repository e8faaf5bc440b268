import ./parser
import ./samples

const screw_plan: Str = embed "../examples/bone-screw.plan"

fn outline(arrows: [Arrow]) -> List<Text> {
  arrows.map(arrow => "{arrow.row} {arrow.caption} {arrow.tone.name}")
}

test "the plan's arrows are highlighted where they're in a chain that exceeds" {
  expect outline(plan_arrows(verdict.analyze(parser.parse(screw_plan)))) == [
    "0 stock plain",
    "1 op 10 plain",
    "2 op 20 exceeding",
    "3 op 20 exceeding",
    "4 op 30 exceeding",
    "4 op 40 exceeding",
    "5 op 50 exceeding",
    "5 op 60 exceeding",
  ]
}

test "a chain is joined up where it turns back" {
  analysis = verdict.analyze(parser.parse(screw_plan))
  arrows = chain_arrows(analysis, analysis.findings[3])
  expect arrows.filter_map(arrow => (arrow.row, analysis.plan.surfaces[try arrow.turn]))
    == [(2, "tip"), (3, "crown")]
}

test "a broken chain shows both trails, and the gap between them" {
  analysis = verdict.analyze(parser.parse("""
    surfaces a b c d
    cut 10 a from b 1 ±0
    cut 20 c from d 1 ±0
    need a to c 2 ±1
    """))
  expect outline(chain_arrows(analysis, analysis.findings[0]))
    == ["0 need plain", "1 + op 10 unchained", "1 no link unchained", "2 - op 20 unchained"]
}

test "a chain's arrows lead from one end to the other, and none covers another" (
  cuts: List<samples.Span>,
  need: samples.Span,
) {
  analysis = verdict.analyze(samples.plan_of(cuts, [need]))
  arrows = chain_arrows(analysis, analysis.findings[0])
  var reached = arrows[0].from
  for arrow in arrows[1..] {
    expect reached == arrow.from or reached == arrow.to
    reached = if reached == arrow.from { arrow.to } else { arrow.from }
  }

  expect reached == arrows[0].to
  var covered = Set<(Int, Int)>()
  for arrow in arrows {
    for gap in arrow.span().left..arrow.span().right { expect covered.add((arrow.row, gap)) }
  }
}
