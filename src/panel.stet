// Draws the notes beside a figure: a key for the plan, and a gauge for each requirement.
import markup
import ./diagram
import ./length { Limits, Microns, Range }
import ./shapes { text_width }
import ./verdict { Analysis, Finding }
import ./wording

const line_height = 18
const gauge_width = 280
const gauge_height = 40
const bar_height = 12
const least_bar_width = 2

// It grows downward as lines are added.
pub type Panel {
  pub readonly svg: Html = "",
  pub readonly width: Int = 0,
  pub readonly height: Int = 0,
}

pub fn key() -> Panel {
  var panel = Panel {}
  for line in [
    "An arrow runs from a datum to the",
    "surface that's cut. Read each line",
    "downward for the order of its cuts.",
    "",
    "A circle counts a surface's cuts so far.",
    "It's hollow if that version is cut away.",
    "",
    "Sizes are in mm, and not to scale.",
  ] {
    panel.add_line("quiet", line)
  }

  panel.add_line("exceeding", "Red cuts are in a chain that exceeds.")
  panel
}

pub fn for_finding(analysis: Analysis, finding: Finding) -> Panel {
  var panel = Panel {}
  tone = diagram.tone_of(finding.verdict).name
  limits = finding.requirement.limits()
  panel.add_line("plain", "allowed     {limits.text()}")
  if finding.verdict.worst_case() is some(worst) {
    panel.add_gauge(tone, limits, worst)
    panel.add_line(tone, "worst case  {worst.text()}")
  }

  panel.add_line("strong {tone}", wording.explanation(analysis, finding))
  if wording.cancellation(analysis, finding) is some(note) { panel.add_line("quiet", note) }
  panel
}

fn Panel.add_line(edit self, class: Str, text: Str) {
  @svg.add("<text class='note {class}' y='{@height + 12}'>{text}</text>\n")
  @width = max(@width, text_width(text))
  @height += line_height
}

// Draws the limits above the worst case, on one scale, so that any excess sticks out.
fn Panel.add_gauge(edit self, tone: Str, limits: Limits, worst: Range) {
  shown = shown_range(limits, worst)
  whole = Range { low: min(shown.low, worst.low), high: max(shown.high, worst.high) }
  allowed = Bar.of(shown, whole)
  reached = Bar.of(worst, whole)
  top = @height + 3
  bottom = @height + gauge_height - 5
  @svg.add("<g class='quiet'>{allowed.draw(top)}</g>")
  @svg.add("<g class='{tone}'>{reached.draw(bottom - bar_height - 2)}</g>")
  var marks: List<Int> = [allowed.left]
  if limits.high is not none { marks.push(allowed.right) }
  for x in marks {
    @svg.add("<line class='limit' x1='{x}' y1='{top}' x2='{x}' y2='{bottom + 2}'/>\n")
  }

  @width = max(@width, gauge_width + least_bar_width)
  @height += gauge_height
}

// With no upper limit, what's allowed runs on past all else, by a quarter of that.
fn shown_range(limits: Limits, worst: Range) -> Range {
  if limits.high is some(high) { return Range { low: limits.low, high } }
  rest = Range { low: min(limits.low, worst.low), high: max(limits.low, worst.high) }
  Range { low: limits.low, high: rest.high + rest.width() / 4 + 1 }
}

data Bar { left: Int, right: Int }

// A range with no width still gets a sliver.
fn Bar.of(range: Range, whole: Range) -> Bar {
  left = gauge_position(range.low, whole)
  Bar { left, right: max(gauge_position(range.high, whole), left + least_bar_width) }
}

fn gauge_position(size: Microns, whole: Range) -> Int {
  if whole.width() == 0 {
    gauge_width / 2
  } else {
    Int((size - whole.low) * gauge_width / whole.width())
  }
}

fn Bar.draw(self, y: Int) -> Html {
  "<rect class='solid' x='{@left}' y='{y}' width='{@right - @left}' height='{bar_height}'/>"
}

test "a bar is to scale, and never vanishes" {
  whole = Range { low: 2700, high: 2900 }
  expect Bar.of(whole, whole) == Bar { left: 0, right: 280 }
  expect Bar.of(Range { low: 2750, high: 2850 }, whole) == Bar { left: 70, right: 210 }

  point = Range { low: 2700, high: 2700 }
  expect Bar.of(point, whole) == Bar { left: 0, right: 2 }
  expect Bar.of(point, point) == Bar { left: 140, right: 142 }
}

test "with no upper limit, the allowed bar outruns the worst case" {
  limits = Limits { low: 300, high: none }
  expect shown_range(limits, Range { low: 400, high: 700 }) == Range { low: 300, high: 801 }
  expect shown_range(limits, Range { low: 100, high: 200 }) == Range { low: 300, high: 351 }
  expect shown_range(limits, Range { low: 300, high: 300 }) == Range { low: 300, high: 301 }
}
