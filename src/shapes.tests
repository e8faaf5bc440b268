import ./samples
import ./svg { Area, areas_of }

// layout.tests measures whole pages, where a figure has margins and shares its columns with the
// other cards. Here each has only the room that it asks for.
test "no label or marker covers another, or leaves the figure" (
  cuts: List<samples.Span>,
  need: samples.Span,
  name_sizes: [u8; 5],
) {
  var plan = samples.plan_of(cuts.first_items(20), [need])
  for at, size in name_sizes { plan.surfaces[at] = "x".repeat(1 + Int(size) % 30) }
  analysis = verdict.analyze(plan)

  for arrows in [
    diagram.plan_arrows(analysis),
    diagram.chain_arrows(analysis, analysis.findings[0]),
  ] {
    columns = Columns.fitting(analysis.plan.surfaces, arrows)
    drawn = svg.parse("<svg><style></style>{figure(analysis, columns, arrows).text()}</svg>")
    labels = areas_of(drawn.all("g").map(arrow => arrow.only("rect")))
    markers =
      drawn.all("g").flat_map(arrow => areas_of(arrow.all("g").map(end => end.only("rect"))))
    expect labels.size == arrows.size and markers.size == 2 * arrows.size

    // Arrows that go end to end each draw the marker between them.
    boxes = labels + Set.of(markers).keys()
    svg.expect_apart(boxes)
    room = Area { left: 0, top: 0, right: columns.width, bottom: figure_height(arrows) }
    svg.expect_within(room, boxes)
  }
}

test "two versions of one surface stand apart, between the lines on either side" {
  surface = each(0..3)
  arrow = Arrow {
    kind: :requirement,
    from: Version { surface, number: each(1, 99_999), born: 2 },
    to: Version { surface, number: 0, born: 0 },
    caption: "removal",
    size: "0.030 to 0.200",
  }

  columns = Columns.fitting(["a", "b", "c"], [arrow])
  bounds = [0] + columns.lines + [columns.width]
  reach = spread(arrow) + marker_radius(arrow.from)
  expect 2 * spread(arrow) > label_width(arrow) + 2 * marker_radius(arrow.from)
  expect bounds[surface] < columns.lines[surface] - reach
  expect columns.lines[surface] + reach < bounds[surface + 2]
}
