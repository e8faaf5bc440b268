// Draws surface lines and the arrows between them. Numbers here are pixels.
import markup
import ./diagram { Arrow }
import ./history { Version }
import ./packing { Label, Span }
import ./verdict { Analysis }

pub const row_height = 50
const marker_size = 18
const head_length = 10
const label_margin = 9  // between a label and the arrowhead at each end
const name_margin = 12
const marker_margin = 3
const fork_height = 22  // just above a label

// The room to leave for a text.
pub fn text_width(text: Str, font_size: Int = 12) -> Int {
  (text.char_list().sum(width_percent) * font_size).ceil_div(100)
}

// The style sheet asks for a monospaced font, whose characters are about 0.6 of its size wide. It
// can be relied on for these Latin, Greek and Cyrillic letters. A browser may take any other
// character from another font, where a few are over 1.6 of the size wide.
fn width_percent(char: Char) -> Int {
  if char is ' '..='ſ' | 'Ά'..='ώ' | 'Ѐ'..='џ' { 61 } else { 165 }
}

// Where each surface's line is drawn, and the width of them all with their names.
pub data Columns { lines: List<Int>, width: Int }

pub fn Columns.fitting(names: [Text], arrows: [Arrow]) -> Columns {
  var labels = arrows.filter_map(arrow => {
    if arrow.is_on_one_surface() {
      none
    } else {
      Label { span: arrow.span(), width: least_length(arrow) }
    }
  })

  // Each line needs room on both sides for its name, and for the widest version that's on it.
  var halves = names.map(name => text_width(name).ceil_div(2) + name_margin)
  for arrow in arrows {
    for end in [arrow.from, arrow.to] {
      room = spread(arrow) + marker_radius(end) + marker_margin
      halves[end.surface] = max(halves[end.surface], room)
    }
  }

  for right in 1..names.size {
    labels.push(Label {
      span: Span.between(right - 1, right),
      width: halves[right - 1] + halves[right],
    })
  }

  lines = packing.line_positions(labels, names.size).map(position => halves[0] + position)
  Columns { lines, width: lines[names.size - 1] + halves[names.size - 1] }
}

// The label is centered, so the end with the wider version sets the room at both.
fn least_length(arrow: Arrow) -> Int {
  radius = max(marker_radius(arrow.from), marker_radius(arrow.to))
  label_width(arrow) + 2 * (radius + head_length + label_margin)
}

// Two versions of one surface would hide each other, so each is drawn this far from their line.
fn spread(arrow: Arrow) -> Int {
  if arrow.is_on_one_surface() { least_length(arrow).ceil_div(2) } else { 0 }
}

fn label_width(arrow: Arrow) -> Int { max(text_width(arrow.caption), text_width(arrow.size)) }

// The height of what `figure` draws.
pub fn figure_height(arrows: [Arrow]) -> Int {
  last_row = arrows.map(arrow => arrow.row).max() else 0
  row_middle(last_row) + row_height / 2 + 4
}

fn row_middle(row: Int) -> Int { 44 + row * row_height }

// Draws the named surface lines with the arrows on them, down and to the right of the origin.
pub fn figure(analysis: Analysis, columns: Columns, arrows: [Arrow]) -> Html {
  var svg: Html = ""
  bottom = figure_height(arrows)
  for surface, x in columns.lines {
    svg.add("<text class='middle quiet' x='{x}' y='12'>{analysis.plan.surfaces[surface]}</text>\n")
    svg.add("<line class='surface' x1='{x}' y1='20' x2='{x}' y2='{bottom}'/>\n")
  }

  for arrow in arrows { svg.add(draw_arrow(analysis, columns, arrow)) }
  svg
}

fn draw_arrow(analysis: Analysis, columns: Columns, arrow: Arrow) -> Html {
  from = columns.lines[arrow.from.surface] - spread(arrow)
  to = columns.lines[arrow.to.surface] + spread(arrow)
  y = row_middle(arrow.row)
  direction = (to - from).sign()
  tail = from + direction * marker_radius(arrow.from)
  tip = to - direction * marker_radius(arrow.to)

  // The shaft stops inside each head, so that a thick one doesn't blunt the point.
  inset = direction * (head_length - 1)
  var parts: List<Html> = match arrow.kind {
    :step => [shaft(tail, tip - inset, y), head(tip, y, direction)]
    :requirement => [
      shaft(tail + inset, tip - inset, y),
      head(tip, y, direction),
      head(tail, y, -direction),
    ]
    :gap => [shaft(tail, tip, y)]
  }

  if arrow.turn is some(surface) { parts.push(drop(columns.lines[surface], y)) }
  if arrow.is_on_one_surface() { parts.push(fork(from, to, y)) }

  ends = [(arrow.from, from), (arrow.to, to)].map(((version, x)) => {
    is_finished = version == analysis.history.finished[version.surface]
    marker(version, is_finished, x, y)
  })

  "<g class='{arrow.kind.name} {arrow.tone.name}'>{label(arrow, (from + to) / 2, y)}{parts}{ends}</g>\n"
}

// The caption goes above the shaft and the size below, on paper that hides any line behind them.
fn label(arrow: Arrow, x: Int, y: Int) -> Html {
  width = label_width(arrow) + 6
  Html.join([
    "<rect class='paper' x='{x - width / 2}' y='{y - 18}' width='{width}' height='36'/>",
    "<text class='middle strong' x='{x}' y='{y - 6}'>{arrow.caption}</text>",
    "<text class='middle' x='{x}' y='{y + 15}'>{arrow.size}</text>",
  ])
}

fn shaft(from: Int, to: Int, y: Int) -> Html {
  "<line class='shaft' x1='{from}' y1='{y}' x2='{to}' y2='{y}'/>"
}

// Joins a version to itself in the row above.
fn drop(x: Int, y: Int) -> Html {
  "<line class='shaft' x1='{x}' y1='{y - row_height + marker_size / 2}' x2='{x}' y2='{y}'/>"
}

// Branches a surface's line, to reach a version on each side of it.
fn fork(left: Int, right: Int, y: Int) -> Html {
  top = y - fork_height
  Html.join([
    "<line class='surface' x1='{left}' y1='{top}' x2='{right}' y2='{top}'/>",
    "<line class='surface' x1='{left}' y1='{top}' x2='{left}' y2='{y}'/>",
    "<line class='surface' x1='{right}' y1='{top}' x2='{right}' y2='{y}'/>",
  ])
}

fn head(tip: Int, y: Int, direction: Int) -> Html {
  "<path class='solid' d='M{tip} {y} l{-direction * head_length} -5 v10 z'/>"
}

// A version is its number in a circle, which stretches if the number is long.
fn marker(version: Version, is_finished: Bool, x: Int, y: Int) -> Html {
  radius = marker_radius(version)
  state = if is_finished { "finished" } else { "gone" }
  half = marker_size / 2
  ring: Html = "<rect x='{x - radius}' y='{y - half}' width='{2 * radius}' height='{marker_size}' rx='{half}'/>"
  "<g class='version {state}'>{ring}<text x='{x}' y='{y + 4}'>{version.number}</text></g>"
}

fn marker_radius(version: Version) -> Int {
  max(marker_size / 2, text_width("{version.number}", 11) / 2 + 3)
}
