type Line = Int where 0 <= it <= 7
data Ends { a: Line, b: Line } where a != b

fn Ends.span(self) -> Span { Span.between(@a, @b) }

test "arrows share a row unless they touch" {
  spans = [(0, 1), (2, 3), (1, 2), (4, 5), (0, 5)].map(((a, b)) => Span.between(a, b))
  expect stack_rows(spans, 6) == [0, 0, 1, 0, 2]
}

test "each arrow is as high as the earlier ones let it be" (arrows: List<Ends>) {
  spans = arrows.map(ends => ends.span())
  rows = stack_rows(spans, 8)
  for i, span in spans {
    var highest = 0
    for j, other in spans[..i] {
      if other.left <= span.right and span.left <= other.right {
        highest = max(highest, rows[j] + 1)
      }
    }

    expect rows[i] == highest
  }
}

test "a walk drops a row only where it turns" {
  expect walk_rows([2, 0, 1, 3, 5, 4, 3, 6]) == [0, 1, 1, 1, 2, 2, 3]
  expect walk_rows([2]).is_empty()
}

test "a wide label leaves the other gaps alone" {
  labels = [
    Label { span: Span.between(0, 3), width: 31 },
    Label { span: Span.between(1, 2), width: 50 },
  ]
  expect line_positions(labels, 4) == [0, 11, 61, 72]
}

test "every label fits between its lines" (wanted: List<(Ends, u16)>) {
  labels = wanted.map(((ends, width)) => Label { span: ends.span(), width })
  positions = line_positions(labels, 8)
  for label in labels {
    expect positions[label.span.right] - positions[label.span.left] >= label.width
  }
}
