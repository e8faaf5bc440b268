// Packs arrows into rows between the surface lines, and spaces the lines so that labels fit.

// An arrow's extent, from one surface line to another.
pub data Span { left: Size, right: Size } where left < right

pub fn Span.between(a: Size, b: Size) -> Span { Span { left: min(a, b), right: max(a, b) } }

// Whether two arrows have any point in common, even an end.
spec fn touch(a: Span, b: Span) -> Bool { a.left <= b.right and b.left <= a.right }

// Returns a row for each arrow. Arrows that touch keep their order, so time runs down each line.
pub fn stack_rows(spans: [Span], line_count: Size) -> List<Int> {
  require every span in spans { span.right < line_count }
  claim result.size == spans.size
  claim every i in 0..spans.size {
    every j in 0..i {
      if touch(spans[j], spans[i]) { result[j] < result[i] }
    }
  }

  var rows = List<Int>(), first_free = List.filled(line_count, 0)
  for at, span in spans {
    invariant every j in 0..at {
      every line in spans[j].left..=spans[j].right { rows[j] < first_free[line] }
    }

    row = first_free[span.left..span.right + 1].max() else panic("a span covers two lines")

    for line in span.left..span.right + 1 { first_free[line] = row + 1 }
    rows.push(row)
  }

  rows
}

// Returns a row for each leg of a walk through `stops`. Legs go end to end until the walk turns
// back, and then it drops a row.
pub fn walk_rows(stops: [Size]) -> List<Int> {
  require stops.size > 0
  claim result.size == stops.size - 1 and every row in result { row >= 0 }
  claim every i in 0..result.size {
    every j in 0..i {
      if result[j] == result[i] { are_apart(stops, j, i) }
    }
  }

  var rows = List<Int>(), row = 0
  for leg in 0..stops.size - 1 {
    invariant every j in 0..leg {
      rows[j] <= row
        and if rows[j] == row {
          if stops[leg - 1] < stops[leg] {
            stops[j] <= stops[j + 1] <= stops[leg]
          } else {
            stops[j] >= stops[j + 1] >= stops[leg]
          }
        }
    }

    if leg > 0 and (stops[leg - 1] < stops[leg]) != (stops[leg] < stops[leg + 1]) { row += 1 }
    rows.push(row)
  }

  rows
}

// Whether two legs share at most an end.
spec fn are_apart(stops: [Size], a: Int, b: Int) -> Bool {
  0 <= a < b < stops.size - 1
    and (max(stops[a], stops[a + 1]) <= min(stops[b], stops[b + 1])
      or max(stops[b], stops[b + 1]) <= min(stops[a], stops[a + 1]))
}

// Something that has to fit between two lines.
pub data Label { span: Span, width: Size }

// Returns each line's distance from the first. A label's width is shared among the gaps that it
// covers, so a long name widens only its own part of the picture.
pub fn line_positions(labels: [Label], line_count: Size) -> List<Int> {
  require line_count > 0
  claim result.size == line_count and result[0] == 0
  claim every label in labels {
    result[label.span.right] - result[label.span.left] >= label.width
  }

  var gaps = List.filled(line_count - 1, 0)
  for at, label in labels {
    invariant every earlier in labels[..at] { has_its_share(gaps, earlier) }

    share = label.width.ceil_div(label.span.right - label.span.left)
    for edit gap in gaps[label.span.left..label.span.right] { gap = max(gap, share) }
  }

  var positions: List<Int> = [0]
  for at, gap in gaps { positions.push(positions[at] + gap) }
  prove every label in labels {
    positions[label.span.right] - positions[label.span.left] >= label.width
  } by {
    gaps_add_up(
      positions,
      label.span.left,
      label.span.right,
      label.width.ceil_div(label.span.right - label.span.left),
    )
  }

  positions
}

spec fn has_its_share(gaps: [Int], label: Label) -> Bool {
  label.span.right <= gaps.size and every at in label.span.left..label.span.right {
    gaps[at] >= label.width.ceil_div(label.span.right - label.span.left)
  }
}

proof fn gaps_add_up(positions: [Int], left: Int, right: Int, least: Int) {
  require 0 <= left <= right < positions.size
  require every at in left..right { positions[at + 1] - positions[at] >= least }
  claim positions[right] - positions[left] >= (right - left) * least

  if left < right { gaps_add_up(positions, left, right - 1, least) }
}
