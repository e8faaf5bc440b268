// Sizes that are written as LOW..HIGH.
import server/scenarios { CommandResult, run_command }
import ../length
import ../plan { Plan }
import ../samples
import ../sizing
import ./tool { expect_refused, expect_solved, with_tool }

test "limits are reported as their middle, with an equal tolerance each way" with scenarios {
  plan = """
    surfaces a b
    faces right b
    stock b from a 10.2..11
    cut 20 b from a 9.98..10.02 removing 0.1
    need a to b 9.95..10.05 as length
    """
  report = """
    Untitled part
    Sizes are in millimeters.

    PASS: length (a to b)
      + op 20  b v1 from a v0  10.000  ±0.020
      worst case  9.980 to 10.020
      allowed     9.950 to 10.050
      It has 0.030 to spare.

    PASS: removal by op 20 (b v1 to b v0)
      - op 20  b v1 from a v0  10.000  ±0.020
      + stock  b v0 from a v0  10.600  ±0.400
      worst case  0.180 to 1.020
      allowed     0.100 or more
      It has 0.080 to spare.

    2 requirements: 2 passing, 0 exceeding, 0 with no chain.

    """
  with_tool(() => {
    expect run_command("check -", input: plan) == CommandResult { exit_code: 0, stdout: report }
  })
}

test "a plan may mix limits with sizes and tolerances" with scenarios {
  plan = """
    part Stepped pin
    surfaces head shoulder tip
    stock tip from head 42 ±0.5
    cut 10 head from tip 40.95..41.05
    cut 20 shoulder from head 11..11
    cut 30 head from tip 40 0/-0.05
    need tip to head 39.95..40
    need head to shoulder 9.9..10.048 as head height
    """
  report = """
    Stepped pin
    Sizes are in millimeters.

    PASS: head to tip
      + op 30  head v2 from tip v0  40.000  0.000/-0.050
      1 shared step cancels.
      worst case  39.950 to 40.000
      allowed     39.950 to 40.000
      It has 0.000 to spare.

    EXCEEDS: head height (head to shoulder)
      + op 30  head v2 from tip v0       40.000  0.000/-0.050
      - op 10  head v1 from tip v0       41.000  ±0.050
      + op 20  shoulder v1 from head v1  11.000  ±0.000
      1 shared step cancels.
      worst case  9.900 to 10.050
      allowed     9.900 to 10.048
      It could be 0.002 long.

    2 requirements: 1 passing, 1 exceeding, 0 with no chain.

    """
  with_tool(() => {
    expect run_command("check -", input: plan) == CommandResult { exit_code: 1, stdout: report }
  })
}

test "solve finds sizes from limits, and prints those as they were written" with scenarios {
  plan = """
    surfaces a b
    faces right b
    stock b from a ? +1/0
    cut 10 b from a 12.3..12.5 removing 0.5  // rough
    cut 20 b from a ? ±0.01 removing 0.1
    need a to b 12..12.05
    """
  solved = """
    surfaces a b
    faces right b
    stock b from a 13.000 +1/0
    cut 10 b from a 12.3..12.5 removing 0.5  // rough
    cut 20 b from a 12.025 ±0.01 removing 0.1
    need a to b 12..12.05
    """
  with_tool(() => expect_solved(plan, solved, 0))
}

test "bad limits are refused at their line" with scenarios {
  with_tool(() => {
    expect_refused(
      "surfaces a b\ncut 10 b from a 9.98..10.02\nneed a to b 10.05..9.95\n",
      "line 3: " + length.Problem.high_below_low.message,
    )
    expect_refused(
      "surfaces a b\ncut 10 b from a -0.01..0.03\nneed a to b 0 ±0.05\n",
      "line 2: " + length.Problem.negative_low.message,
    )
    expect_refused(
      "surfaces a b\ncut 10 b from a 9.98..10.02\nneed a to b 9.95..10.05 ±0.01\n",
      "line 3: a tolerance can't follow LOW..HIGH, since the limits already give it",
    )
    expect_refused(
      "surfaces a b\ncut 10 b from a 2..4\nneed a to b 1...5\n",
      "line 3: " + length.Problem.three_dots.message,
    )
  })
}

test "limits with no whole middle are judged to the micrometer" with scenarios {
  start = "surfaces a b\ncut 10 b from a 10..10.005\nneed a to b"
  with_tool(() => {
    exact = run_command("check -", input: "{start} 10..10.005")
    expect exact.exit_code == 0 and exact.stdout.contains("10.002  +0.003/-0.002")
    expect run_command("check -", input: "{start} 10..10.004").stdout.contains("0.001 long.")
    expect run_command("check -", input: "{start} 10.001..10.005").stdout.contains("0.001 short.")
  })
}

test "limits with no whole middle are reported with the tolerance that reaches them"
    with scenarios {
  plan = """
    surfaces a b
    cut 10 b from a 10..10.005
    need a to b 10..10.005
    need a to b 10..10.004 as tight
    """
  report = """
    Untitled part
    Sizes are in millimeters.

    PASS: a to b
      + op 10  b v1 from a v0  10.002  +0.003/-0.002
      worst case  10.000 to 10.005
      allowed     10.000 to 10.005
      It has 0.000 to spare.

    EXCEEDS: tight (a to b)
      + op 10  b v1 from a v0  10.002  +0.003/-0.002
      worst case  10.000 to 10.005
      allowed     10.000 to 10.004
      It could be 0.001 long.

    2 requirements: 1 passing, 1 exceeding, 0 with no chain.

    """
  with_tool(() => {
    expect run_command("check -", input: plan) == CommandResult { exit_code: 1, stdout: report }
  })
}

// `check` and `draw` say the same of the limits as of the sizes that are shown for them. The sizes
// that are found, and the refusals, are also those of the plan that the limits were taken from.
fn expect_limits_change_nothing(plan: Plan, wants_limits: [Bool]) {
  text = samples.text_of(plan, wants_limits)
  shown = samples.text_of(samples.as_shown(plan, wants_limits))
  for command in ["check -", "draw -"] {
    expect run_command(command, input: text) == run_command(command, input: shown)
  }

  var expected = run_command("solve -", input: samples.text_of(plan))
  if expected.exit_code != 2 {
    written = text.lines()
    solved = expected.stdout.lines()
    expected.stdout = List
      .filled_by(written.size, at => if written[at].has('?') { solved[at] } else { written[at] })
      .join("\n")
  }

  expect run_command("solve -", input: text) == expected
}

test "writing sizes as their limits changes no verdict, found size or refusal" (
  sketch: samples.Sketch,
  tangle: samples.Tangle,
  wants_limits: [Bool; 19],
  is_unknown: [Bool; 16],
) with scenarios {
  var plan = sketch.machinable_plan()
  with_tool(() => {
    expect_limits_change_nothing(tangle.plan(), wants_limits)
    expect_limits_change_nothing(plan, wants_limits)

    // A size is only left unknown if it can then be found.
    for at in 0..plan.steps.size {
      plan.steps[at].is_unknown = is_unknown[at]
      _ = sizing.solve(plan) catch _ { plan.steps[at].is_unknown = false }
    }

    expect_limits_change_nothing(plan, wants_limits)
  })
}
