// Which fault is named when a plan has several, and that a plan with none is accepted.
import server/scenarios { CommandResult, run_command }
import ../chart
import ../length
import ../model
import ../plan { Plan }
import ../report
import ../samples
import ../verdict
import ./messages { cut_beyond, grows_back, left_open, out_of_order, wrong_shift }
import ./tool { complaint, expect_refused, with_tool }

// Takes out each step that's refused in turn, as a planner might, until the plan is accepted.
fn expect_the_models_refusals(first_plan: Plan) {
  var plan = copy first_plan
  while model.refusal(plan) is some(expected) {
    expect_refused(samples.text_of(plan), expected.message)
    plan = samples.without_step(plan, expected.step)
  }

  analysis = verdict.analyze(plan)
  exit_code: u8 = if analysis.all_pass() { 0 } else { 1 }
  expect run_command("check -", input: samples.text_of(plan))
    == CommandResult { exit_code, stdout: report.write(analysis) }
  expect run_command("draw -", input: samples.text_of(plan))
    == CommandResult { exit_code, stdout: chart.draw(analysis) }
  expect run_command("solve -", input: samples.text_of(plan))
    == CommandResult { exit_code, stdout: samples.text_of(plan) }
}

test "a plan is refused just where plain algebra finds its first fault" (
  tangle: samples.Tangle,
  sketch: samples.Sketch,
) with scenarios {
  with_tool(() => {
    expect_the_models_refusals(tangle.plan())
    expect_the_models_refusals(sketch.plan())
    expect_the_models_refusals(samples.Tangle { ..tangle, sides: [none; 5] }.plan())
    expect_the_models_refusals(samples.Sketch { ..sketch, sides: [none; 5] }.plan())
  })
}

test "a cut is refused for missing the part just when plain algebra says so" (
  tangle: samples.Tangle,
) with scenarios {
  with_tool(() => {
    expect_the_models_refusals(tangle.plan_with_ends())
    expect_the_models_refusals(tangle.plan_with_loose_datums())
  })
}

test "a mistake in reading a line comes before a wrong shift" with scenarios {
  with_tool(() => {
    expect complaint("cut 10 b from a 40 ±1\ncut 20 b from a 40 ±1\ncut 30 c from a 5 -6/-7")
      == "line 4: the size's upper limit is below zero"
  })
}

test "the first size at fault comes after mistakes in reading, and before shifts" with scenarios {
  with_tool(() => {
    overlap = "cut 10 b from a 40 ±1\ncut 20 b from a 40 ±1\n"
    open = "cut 30 c from a ? ±1\n"
    negative = "cut 40 b from a ? +2/+1\n"
    expect complaint(overlap + open + negative) == left_open(4, "op 30 on `c`")
    expect complaint(overlap + negative + open)
      .starts_with("line 4: the size of op 40 on `b` comes out as -1.500")
    expect complaint(open + "cut 50 c from a ? -1/+1")
      == "line 3: " + length.Problem.reversed_limits.message
    expect complaint("need a to b ? ±1") == "line 2: " + length.Problem.bad_length.message
  })
}

test "a wrong shift comes before a contradiction in the order" with scenarios {
  plan = """
    surfaces a b c
    cut 10 b from a 10 ±0.01
    cut 20 c from a 5 ±0.01
    cut 30 c from a 5 ±0.005
    cut 40 b from a 9.9 ±0.01
    need a to b 9.9 ±0.02
    need a to c 5 ±0.02
    """
  with_tool(() => {
    expect_refused(plan, wrong_shift(4, "op 30 on `c`", "-0.015 to 0.015", "3 and 4"))
    expect_refused(plan.replace("cut 30", "// cut 30"), out_of_order(5, "c", "b"))
  })
}

test "a cut beyond an end comes after every other fault, and uses found sizes" with scenarios {
  with_tool(() => {
    start = "faces right c\nstock c from a 30 ±0.1\ncut 10 b from a ? ±0.01\nneed a to b 35 ±1\n"
    expect complaint(start) == cut_beyond(4, 10, "b", "right", "c")
    expect complaint(start + "need a to c 30 ±1") == out_of_order(4, "c", "b")
    expect complaint(start + "cut 20 c from a 30 ±0")
      .starts_with("line 6: op 20 on `c` may find no metal")
    expect complaint(start + "cut 20 c from a ? ±0") == left_open(6, "op 20 on `c`")
  })
}

test "the first cut that misses the part is named, whichever way it does" with scenarios {
  start = "surfaces a b c d\nfaces right b d\nstock d from a 30 ±0\nneed a to d 30 ±1\n"
  regrown = "cut 10 b from a 10 ±0\ncut 20 b from c 1 ±0\ncut 30 b from a 11 ±0\n"
  overhung = "cut 40 c from a 31 ±0\n"
  with_tool(() => {
    expect_refused(start + regrown + overhung, grows_back(7, 30, "b v3", "1.000", "right", "b v1"))
    expect_refused(
      start + overhung.replace("c from", "b from") + regrown,
      cut_beyond(5, 40, "b", "right", "d"),
    )
    expect_refused(start + regrown.replace("a 11", "a 31"), cut_beyond(7, 30, "b", "right", "d"))
  })
}
