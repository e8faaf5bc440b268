import ./model
import ./samples { Sketch, Span }

fn expect_plain_algebra(plan: Plan) {
  tracked = history.track(plan)
  ruler = Ruler(plan, tracked)
  positions = model.positions(plan, plan.steps.size)
  for left, from in tracked.finished {
    for right, to in tracked.finished {
      distance = model.Distance { left: positions[left], right: positions[right] }
      expect ruler.measure(from, to) == distance.worst_case(plan)
    }
  }

  for at, measurement in tracked.measurements {
    expect ruler.measure(measurement.replaced, measurement.made)
      == model.shift(plan, at).worst_case(plan)
  }
}

test "distances and shifts agree with plain algebra" (cuts: List<Span>) {
  expect_plain_algebra(samples.plan_of(cuts, []))
}

test "they agree with stock too" (sketch: Sketch) { expect_plain_algebra(sketch.plan()) }
