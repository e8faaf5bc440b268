// Reads the picture as a planner would, by position and color, and compares it with the model.
import ./chart
import ./length { Limits, Range }
import ./model
import ./parser
import ./plan { Plan, Requirement, Surface }
import ./samples { Sketch, Span }
import ./svg { Area, Card, Element }
import ./verdict

type Color = white | dark | red | green | amber

// Names the color that the style sheet gives to the element's "fill" or "stroke".
fn color_of(element: Element, property: Str = "fill") -> Color {
  match element.paint(property) {
    "#fff" => :white
    "#26323f" | "#5d6977" => :dark
    "#c4231b" => :red
    "#19724a" => :green
    "#94600a" => :amber
    else => panic("it's a color that means something")
  }
}

table verdict_color(verdict: Str) -> Color {
  "PASS"    => :green
  "EXCEEDS" => :red
  else      => :amber
}

table verdict_class(verdict: Str) -> Str {
  "PASS"    => "passing"
  "EXCEEDS" => "exceeding"
  else      => "unchained"
}

// `version` is the name of the line that the circle is on, and the number in it, as in "tip v2".
data ArrowEnd { version: Text, is_hollow: Bool, has_head: Bool }
data Arrow { label: Text, color: Color, left: ArrowEnd, right: ArrowEnd }

fn middle(area: Area) -> Int { (area.left + area.right) / 2 }

// A circle is on its surface's line, or else hangs from one end of a fork that's centered on it.
fn line_behind(arrow: Element, ring: Area) -> Int {
  fork = arrow.all("line", "surface").map(line => line.area())
  bar = fork.first() else return middle(ring)
  expect middle(ring) == bar.left or middle(ring) == bar.right
  expect fork.any(
    line => line.left == middle(ring) and line.top == bar.top and ring.top < line.bottom
  )
  middle(bar)
}

fn read_end(card: Card, arrow: Element, version: Element) -> ArrowEnd {
  ring = version.only("rect")
  area = ring.area()
  x = line_behind(arrow, area)
  name = card.figure.all("text").first_where(text => middle(text.area()) == x)
    else panic("a version is below its surface's name")
  expect card.figure.all("line").any(line => line.area().left == x)
  expect color_of(version.only("text")) != color_of(ring)

  ArrowEnd {
    version: "{name.text} v{version.only("text").text}",
    is_hollow: color_of(ring) == :white,
    has_head: arrow.all("path").any(head => {
      [area.left, area.right].has(head.x + head.arrowhead_corners().0)
    }),
  }
}

fn rings_of(arrow: Element) -> List<Area> {
  arrow.all("g").map(version => version.only("rect").area()).sorted_by(area => area.left)
}

fn read_arrow(card: Card, arrow: Element) -> Arrow {
  [left, right] = arrow.all("g").sorted_by(version => version.only("rect").area().left)
    else panic("an arrow has two ends")

  // The shaft and the heads make one unbroken line from circle to circle, in the label's color.
  shaft = arrow.all("line")[0]
  rings = rings_of(arrow)
  var reached = rings[0].right
  for area in (arrow.all("path") + [shaft]).map(part => part.area()).sorted_by(area => area.left) {
    expect rings[0].right <= area.left <= reached
      and area.top + area.bottom == rings[0].top + rings[0].bottom
    reached = max(reached, area.right)
  }

  expect reached == rings[1].left
  color = color_of(shaft, "stroke")
  expect (arrow.all("text") + arrow.all("path")).all(part => color_of(part) == color)

  Arrow {
    label: arrow.all("text").map(line => line.text).join(" "),
    color,
    left: read_end(card, arrow, left),
    right: read_end(card, arrow, right),
  }
}

fn read_arrows(card: Card) -> List<Arrow> {
  card.figure.all("g").map(arrow => read_arrow(card, arrow))
}

// The version that `surface` has once `time` steps are done.
fn expected_end(plan: Plan, surface: Surface, time: Int, has_head: Bool) -> ArrowEnd {
  ArrowEnd {
    version: model.version_name(plan, surface, time),
    is_hollow: plan.steps[time..].any(step => step.surface == surface),
    has_head,
  }
}

fn expected_step(plan: Plan, at: Int, caption: Str, color: Color) -> Arrow {
  step = plan.steps[at]
  datum = expected_end(plan, step.datum, at, false)
  made = expected_end(plan, step.surface, at + 1, true)
  (left, right) = if step.datum < step.surface { (datum, made) } else { (made, datum) }
  Arrow { label: "{caption} {model.size(step.dimension)}", color, left, right }
}

fn expected_chain(plan: Plan, requirement: Requirement) -> List<Arrow> {
  distance = model.measure(plan, requirement)
  color = verdict_color(model.verdict(plan, requirement))
  var arrows =
    distance.steps().map(at => expected_step(plan, at, distance.caption(plan, at), color))
  origins = [distance.left.origin, distance.right.origin].sorted()
  if origins[0] != origins[1] {
    ends = origins.map(origin => expected_end(plan, origin, 0, false))
    gap = Arrow { label: "no link ?", color, left: ends[0], right: ends[1] }
    arrows.insert(distance.left.factors.count(factor => factor != 0), gap)
  }

  arrows.insert(0, expected_requirement(plan, requirement))
  arrows
}

fn expected_requirement(plan: Plan, requirement: Requirement) -> Arrow {
  match requirement {
    :need(need) => Arrow {
      label: "need {model.size(need.dimension)}",
      color: :dark,
      left: expected_end(plan, need.left, plan.steps.size, true),
      right: expected_end(plan, need.right, plan.steps.size, true),
    }
    :removal(removal) => {
      surface = plan.steps[removal.cut].surface
      ends = model.times(removal).map(time => expected_end(plan, surface, time, true))
      Arrow {
        label: "removal {model.allowed(requirement)}",
        color: :dark,
        left: ends[0],
        right: ends[1],
      }
    }
  }
}

fn picture_of(plan: Plan) -> Element { svg.parse(chart.draw(verdict.analyze(plan))) }

test "stock is red too, if it's in a chain that exceeds" {
  page = picture_of(parser.parse("""
    surfaces a b c
    stock  c from a 40 ±0.5
    cut 10 b from c 10 ±0.01
    need b to c 10 ±0.01
    need a to c 40 ±0.1
    """))
  expect read_arrows(page.cards()[0]).map(arrow => (arrow.label, arrow.color))
    == [("stock 40.000 ±0.500", :red), ("op 10 10.000 ±0.010", :dark)]
}

test "the plan's card has every step, and just those of exceeding chains are red" (sketch: Sketch) {
  plan = sketch.plan()
  page = picture_of(plan)
  expect page.all("text").map(line => line.text) == [plan.title, model.summary(plan)]

  card = page.cards()[0]
  names = card.figure.all("text").sorted_by(name => name.area().left)
  expect names.map(name => name.text) == plan.surfaces

  exceeding =
    model.requirements(plan).filter(requirement => model.verdict(plan, requirement) == "EXCEEDS")
  red_steps = exceeding.flat_map(requirement => model.measure(plan, requirement).steps())
  expect read_arrows(card) == List.filled_by(plan.steps.size, at => {
    expected_step(plan, at, model.step_name(plan, at), if red_steps.has(at) { :red } else { :dark })
  })

  // The key says to read each line downward for the order of its cuts.
  rings = card.figure.all("g").flat_map(rings_of)
  for at, ring in rings {
    expect rings[..at].all(earlier => middle(earlier) != middle(ring) or earlier.top < ring.top)
  }
}

test "a requirement's card has its verdict, its chain and its notes" (sketch: Sketch) {
  expect_requirement_cards(sketch.plan())
}

test "so does the card of a plan with more cuts" (cuts: List<Span>, needs: [Span; 3]) {
  expect_requirement_cards(samples.plan_of(cuts.first_items(30), needs))
}

fn expect_requirement_cards(plan: Plan) {
  cards = picture_of(plan).cards()
  expect cards.size == 1 + model.requirements(plan).size
  for at, requirement in model.requirements(plan) {
    card = cards[1 + at]
    word = model.verdict(plan, requirement)
    expect card.header.all("text").map(line => line.text) == [word, model.title(plan, requirement)]
    expect color_of(card.header.only("rect", "solid")) == verdict_color(word)
    expect read_arrows(card) == expected_chain(plan, requirement)
    expect_joined(card.figure.all("g")[1..])

    distance = model.measure(plan, requirement)
    expect_tone(card, word, distance.steps().size)

    var notes: List<(Text, Color)> = [("allowed     {model.allowed(requirement)}", :dark)]
    if distance.worst_case(plan) is some(worst) {
      notes.push(("worst case  {model.range(worst)}", verdict_color(word)))
      expect_gauge(card.notes, model.limits(requirement), worst, verdict_color(word))
    }

    notes.push((model.explanation(plan, requirement), verdict_color(word)))
    if distance.cancellation() is some(note) { notes.push((note, :dark)) }
    expect card.notes.all("text").map(line => (line.text, color_of(line))) == notes
  }
}

// The card's frame and its steps are styled for the verdict, and only a pass has anything that's
// styled as one.
fn expect_tone(card: Card, word: Str, step_count: Int) {
  tone = verdict_class(word)
  expect card.frame.classes == ["card", tone]
  expect card.figure.all("g").count(arrow => arrow.classes == ["step", tone]) == step_count

  parts = [card.frame, card.header, card.figure, card.notes]
  expect parts.any(part => part.uses_class("passing")) == (word == "PASS")
}

// Each arrow shares a circle with the one before, or else a line drops to it from one of those.
fn expect_joined(arrows: [Element]) {
  for at in 1..arrows.size {
    before = rings_of(arrows[at - 1])
    rings = rings_of(arrows[at])
    drops = arrows[at].all("line")[1..].map(line => line.area())
    expect drops.size == if rings.any(ring => before.has(ring)) { 0 } else { 1 }
    for drop in drops {
      expect before.any(ring => middle(ring) == drop.left and ring.bottom == drop.top)
      expect rings.any(ring => middle(ring) == drop.right and ring.top < drop.bottom < ring.bottom)
    }
  }
}

// Both bars are on one scale, rounded down to a pixel. One that would be thinner is 2 pixels wide.
fn expect_gauge(notes: Element, limits: Limits, worst: Range, color: Color) {
  // With no upper limit, the allowed bar runs a quarter past all else, and has no mark at its end.
  farthest = max(limits.low, worst.high)
  open_end = farthest + (farthest - min(limits.low, worst.low)) / 4 + 1
  allowed = Range { low: limits.low, high: limits.high else open_end }
  bars = notes.all("g").map(bar => bar.only("rect"))
  expect bars.map(bar => color_of(bar)) == [:dark, color]
  expect notes.all("line").map(line => line.area().left)
    == [bars[0].area().left, bars[0].area().right].first_items(
      if limits.high is none { 1 } else { 2 }
    )

  low = min(allowed.low, worst.low)
  whole = max(allowed.high, worst.high) - low
  for at, range in [allowed, worst] {
    ends = [range.low, range.high].map(end => {
      notes.x + if whole == 0 { 140 } else { Int((end - low) * 280 / whole) }
    })

    expect bars[at].area().left == ends[0] and bars[at].area().right == max(ends[1], ends[0] + 2)
  }
}
