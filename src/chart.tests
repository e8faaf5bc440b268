import ./parser
import ./samples

test "names can't add markup to the picture" {
  svg = draw(verdict.analyze(parser.parse("""
    part </title><script>
    surfaces <a> b&c
    cut '"> <a> from b&c 1 ±0
    need <a> to b&c 1 ±0 as <script>
    """)))
  expect not svg.contains("<script>") and not svg.contains("<a>") and svg.contains("b&amp;c")
}

test "each requirement has one card, with its verdict's badge and color" (
  cuts: List<samples.Span>,
  needs: [samples.Span; 3],
) {
  analysis = verdict.analyze(samples.plan_of(cuts.first_items(30), needs))
  cards = draw(analysis).split_text("<rect class='card ").list()
  expect cards.size == 2 + needs.size
  for at, finding in analysis.findings {
    (tone, badge) = match finding.verdict {
      :passes(_) => ("passing", ">PASS<")
      :exceeds(_) => ("exceeding", ">EXCEEDS<")
      :no_chain => ("unchained", ">NO CHAIN<")
    }

    card = cards[2 + at]
    expect card.starts_with(tone) and card.contains(badge)
    expect card.count("<g class='step {tone}'>") == finding.chain.links.size
    expect card.contains(wording.explanation(analysis, finding))
    if finding.verdict.worst_case() is some(worst) {
      expect card.contains("worst case  {worst.text()}")
    }

    expect card.contains("passing") == (finding.verdict is :passes(_))
  }
}
