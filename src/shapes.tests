import ./samples

data Rect { left: Int, top: Int, right: Int, bottom: Int }

fn attribute(element: Str, name: Str) -> Int {
  (_, some(rest)) = element.cut_text(" {name}='") else panic("a rect has all four attributes")
  rest.cut('\'').0.to_int() else panic("pixels are whole numbers")
}

// Finds the box of each label and each version's marker.
fn rects_in(svg: Str) -> List<Rect> {
  svg.split_text("<rect").list()[1..].map(element => {
    left = attribute(element, "x")
    top = attribute(element, "y")
    Rect {
      left,
      top,
      right: left + attribute(element, "width"),
      bottom: top + attribute(element, "height"),
    }
  })
}

test "no label or marker covers another, or leaves the figure" (
  cuts: List<samples.Span>,
  need: samples.Span,
  name_sizes: [u8; 5],
) {
  var plan = samples.plan_of(cuts.first_items(20), [need])
  for at, size in name_sizes { plan.surfaces[at] = "x".repeat(1 + Int(size) % 30) }
  analysis = verdict.analyze(plan)

  for arrows in [
    diagram.plan_arrows(analysis),
    diagram.chain_arrows(analysis, analysis.findings[0]),
  ] {
    columns = Columns.fitting(analysis.plan.surfaces, arrows)
    rects = rects_in(figure(analysis, columns, arrows).text())
    expect rects.size == 3 * arrows.size
    for at, a in rects {
      expect 0 <= a.left and a.right <= columns.width and a.bottom <= figure_height(arrows)
      for b in rects[..at] {
        // Arrows that go end to end each draw the marker between them.
        expect a == b
          or a.right <= b.left
          or b.right <= a.left
          or a.bottom <= b.top
          or b.bottom <= a.top
      }
    }
  }
}

test "two versions of one surface stand apart, between the lines on either side" {
  surface = each(0..3)
  arrow = Arrow {
    kind: :requirement,
    from: Version { surface, number: each(1, 99_999), born: 2 },
    to: Version { surface, number: 0, born: 0 },
    caption: "removal",
    size: "0.030 to 0.200",
  }

  columns = Columns.fitting(["a", "b", "c"], [arrow])
  bounds = [0] + columns.lines + [columns.width]
  reach = spread(arrow) + marker_radius(arrow.from)
  expect 2 * spread(arrow) > label_width(arrow) + 2 * marker_radius(arrow.from)
  expect bounds[surface] < columns.lines[surface] - reach
  expect columns.lines[surface] + reach < bounds[surface + 2]
}
