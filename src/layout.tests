// Measures the whole page: nothing may cover anything else, or leave its card.
import ./chart
import ./history { Version }
import ./parser
import ./samples { Letter, Sketch }
import ./svg { Area, Card, Element, areas_of, expect_apart, expect_within }
import ./verdict { Analysis }

// Returns what an arrow covers: its label, its heads and its versions.
fn solid_parts(arrow: Element) -> List<Area> {
  markers = arrow.all("g", "version").map(version => version.only("rect"))
  areas_of(arrow.all("rect") + arrow.all("path") + markers)
}

fn expect_readable(arrow: Element) {
  words = areas_of(arrow.all("text"))
  expect_within(arrow.only("rect", "paper").area(), words)
  for shaft in arrow.all("line") { expect_apart(words + [shaft.area()]) }
  for version in arrow.all("g", "version") {
    expect version.only("rect").area().holds(version.only("text").area())
  }
}

fn expect_tidy_card(card: Card) {
  frame = card.frame.area()
  band = card.header.only("rect", "tint").area()
  badge = card.header.only("rect", "solid").area()
  expect frame.holds(band) and band.holds(badge)
  expect badge.holds(card.header.only("text", "reversed").area())
  expect Area { ..band, left: badge.right }.holds(card.header.only("text", "heading").area())

  var solids = areas_of(card.figure.all("text") + card.notes.all("text"))
  solids += card.notes.all("g").map(bar => bar.only("rect").area())

  // Arrows that go end to end each draw the version between them.
  var versions = Set<(Area, Text)>()
  arrows = card.figure.all("g")
  for arrow in arrows {
    expect_readable(arrow)
    solids += areas_of(arrow.all("rect") + arrow.all("path"))
    for version in arrow.all("g", "version") {
      area = version.only("rect").area()
      if versions.add((area, version.only("text").text)) { solids.push(area) }
    }
  }

  expect_apart(solids)
  body = Area { ..frame, top: band.bottom }
  expect_within(body, solids + areas_of(card.figure.all("line") + card.notes.all("line")))

  for arrow in arrows {
    own = solid_parts(arrow)
    for shaft in areas_of(arrow.all("line")) {
      expect body.holds(shaft) and solids.all(area => area.is_clear_of(shaft) or own.has(area))
    }
  }

  for line in areas_of(card.figure.all("line", "surface")) {
    expect areas_of(card.notes.all("text")).all(note => line.right < note.left)
  }
}

fn expect_tidy_page(analysis: Analysis) {
  page = svg.parse(chart.draw(analysis))
  expect page.attributes.get("viewBox") == "0 0 {page.number("width")} {page.number("height")}"

  cards = page.cards()
  expect cards.size == 1 + analysis.findings.size
  blocks = areas_of(page.all("text")) + cards.map(card => card.frame.area())
  expect_within(page.area(), blocks)
  expect_apart(blocks)
  for card in cards { expect_tidy_card(card) }
}

test "the notes stay in their card beside a plan of few cuts" {
  cuts = "cut 10 b from a 5 ±0.01\n".repeat(each(0..3))
  expect_tidy_page(verdict.analyze(parser.parse("surfaces a b\n{cuts}need a to b 5 ±0.02")))
}

test "the longest numbers fit too" {
  most = "9223372036854775.807"
  expect_tidy_page(verdict.analyze(parser.parse("""
    surfaces a b c
    faces left a c
    cut 10 b from a {most} +{most}/-0.001
    cut 20 c from b {most} ±{most}
    need a to c 0 ±0
    need b to c {most} ±{most}
    {each("", "cut 30 a from b 0 ±0 removing {most}", "cut 30 c from a 0 ±0 removing {most} to {most}")}
    """)))
}

test "nothing on the page covers anything else, or leaves its card" (sketch: Sketch) {
  expect_tidy_page(verdict.analyze(sketch.plan()))
}

test "a long title or name widens the page" {
  long = each(Letter.all).text.repeat(150)
  (title, name) = each((long[..], "fit"), ("Pin", long[..]))
  plan = parser.parse("part {title}\nsurfaces a b\nneed a to b 5 ±0.02 as {name}")
  expect_tidy_page(verdict.analyze(plan))
}

test "names stay apart when the browser takes their symbols from a wider font" {
  name = "Ⅷ".repeat(6)
  plan = parser.parse("surfaces {name}1 {name}2 c\nneed {name}2 to c 5 ±0.02")
  expect_tidy_page(verdict.analyze(plan))
}

// Renumbers the versions as if each surface had been cut so many times before the plan began.
fn after_earlier_cuts(take analysis: Analysis, counts: [u32]) -> Analysis {
  for edit version in analysis.history.finished { renumber(edit version, counts) }
  for edit measurement in analysis.history.measurements {
    renumber(edit measurement.datum, counts)
    renumber(edit measurement.made, counts)
  }

  for edit finding in analysis.findings {
    renumber(edit finding.chain.left_end, counts)
    renumber(edit finding.chain.right_end, counts)
    renumber(edit finding.chain.left_origin, counts)
    renumber(edit finding.chain.right_origin, counts)
  }

  analysis
}

fn renumber(edit version: Version, counts: [u32]) { version.number += counts[version.surface] }

test "versions with long numbers stay clear of each other, and of the labels" {
  analysis = verdict.analyze(parser.parse("""
    surfaces a b c d
    cut 10 {each("b from a", "a from b")} 1 ±0
    cut 20 c from d 1 ±0
    need c to d 1 ±0
    """))
  count: u32 = each(9, 999, 9_999, 9_999_999)
  expect_tidy_page(after_earlier_cuts(analysis, [each(0, count), each(0, count), count, count]))
}

test "long version numbers fit on any plan" (sketch: Sketch, counts: [u32; 5]) {
  expect_tidy_page(after_earlier_cuts(verdict.analyze(sketch.plan()), counts))
}
