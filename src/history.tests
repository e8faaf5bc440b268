import ./parser

test "a cut keeps the version that it was measured from" {
  plan = parser.parse("""
    surfaces a b c d
    stock c from a 42 ±0.5
    cut 10 a from c 41 ±0.1
    cut 20 b from a 10 ±0.1
    cut 30 a from c 40 ±0.1
    cut 40 c from a 39 ±0.1
    need a to c 39 ±0.1
    """)
  history = track(plan)
  expect history.measurements.map(step => "{step.made.name(plan)} from {step.datum.name(plan)}")
    == [
      "c v0 from a v0",
      "a v1 from c v0",
      "b v1 from a v1",
      "a v2 from c v0",
      "c v1 from a v2",
    ]
  expect history.measurements[1..].map(step => step.replaced.name(plan))
    == ["a v0", "b v0", "a v1", "c v0"]
  expect history.finished.map(version => version.name(plan)) == ["a v2", "b v1", "c v1", "d v0"]
}
