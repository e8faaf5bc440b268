// These tests run the real main on a simulated machine.
import server/scenarios { CommandResult, run_command }
import ./length
import ./model
import ./samples
import ./end_to_end/messages { left_open }
import ./end_to_end/tool {
  abutment_plan, complaint, expect_refused, expect_solved, screw_report, spacer_plan, with_tool,
}

test "check prints each chain, and exits with 1 unless all of them pass" with scenarios {
  with_tool(() => {
    expect run_command("check screw") == CommandResult { exit_code: 1, stdout: screw_report }
    expect run_command("check spacer").exit_code == 0
    expect run_command("check -", input: spacer_plan) == run_command("check spacer")
  })
}

test "a missing chain is enough to exit with 1" with scenarios {
  with_tool(() => {
    expect run_command("check -", input: spacer_plan + "surfaces c\nneed a to c 9 ±9").exit_code
      == 1
  })
}

test "each command exits with 0 just when the model passes every requirement" (
  sketch: samples.Sketch,
) with scenarios {
  plan = sketch.machinable_plan()
  all_pass = model.requirements(plan).all(each => model.verdict(plan, each) == "PASS")
  with_tool(
    () => for command in ["check -", "draw -", "solve -"] {
      expect run_command(command, input: samples.text_of(plan)).exit_code
        == if all_pass { 0 } else { 1 }
    }
  )
}

test "a bad command line gives 2, and no verdicts" with scenarios {
  with_tool(() => {
    result = run_command(each("", "check", "drill spacer", "check spacer screw", "draw spacer -o"))
    expect result.exit_code == 2 and result.stdout == ""
  })
}

test "removals follow the needs, and count in the summary and the exit code" with scenarios {
  plan = """
    surfaces base seat top
    faces left base
    faces right seat top
    stock top from base 51 ±0.5
    cut 10 base from top 50 ±0.1 removing 0.3
    cut 20 seat from top 29.7 ±0.05 removing 1
    cut 40 seat from base 20 ±0.01 removing 0.141 to 0.45
    need base to seat 20 ±0.02
    """
  report = """
    Untitled part
    Sizes are in millimeters.

    PASS: base to seat
      + op 40  seat v2 from base v1  20.000  ±0.010
      2 shared steps cancel.
      worst case  19.990 to 20.010
      allowed     19.980 to 20.020
      It has 0.010 to spare.

    PASS: removal by op 10 (base v0 to base v1)
      + stock  top v0 from base v0  51.000  ±0.500
      - op 10  base v1 from top v0  50.000  ±0.100
      worst case  0.400 to 1.600
      allowed     0.300 or more
      It has 0.100 to spare.

    NO CHAIN: removal by op 20 (seat v1 to seat v0)
      + op 20  seat v1 from top v0  29.700  ±0.050
      - stock  top v0 from base v0  51.000  ±0.500
      allowed     1.000 or more
      Nothing ties base v0 to seat v0.

    EXCEEDS: removal by op 40 (seat v2 to seat v1)
      - op 40  seat v2 from base v1  20.000  ±0.010
      + op 10  base v1 from top v0   50.000  ±0.100
      - op 20  seat v1 from top v0   29.700  ±0.050
      1 shared step cancels.
      worst case  0.140 to 0.460
      allowed     0.141 to 0.450
      It could be 0.001 short or 0.010 long.

    4 requirements: 2 passing, 1 exceeding, 1 with no chain.

    """
  with_tool(() => {
    expect run_command("check -", input: plan) == CommandResult { exit_code: 1, stdout: report }
    expect run_command("draw -", input: plan).exit_code == 1
  })
}

test "a removal from a surface with no side is refused" with scenarios {
  plan = """
    surfaces a b
    faces left a
    stock b from a 41 ±0.3
    cut 10 b from a 40 ±0.01 removing 0.2
    need a to b 40 ±0.02
    """
  with_tool(
    () => expect_refused(
      plan,
      "line 4: `removing` needs a `faces` line above, to say which way `b` looks",
    )
  )
}

test "sizes are found from a need and the removals before it" with scenarios {
  plan = """
    surfaces a b
    faces left a
    faces right b
    stock b from a ? +1/0
    cut 10 a from b ? ±0.1 removing 0.5
    cut 20 b from a ? ±0.05 removing 0.5 to 1
    cut 30 a from b ? 0/-0.02 removing 0.05 to 0.2
    need a to b 40 ±0.02
    """
  report = """
    Untitled part
    Sizes are in millimeters.

    PASS: a to b
      + op 30  a v2 from b v1  40.010  0.000/-0.020
      3 shared steps cancel.
      worst case  39.990 to 40.010
      allowed     39.980 to 40.020
      It has 0.010 to spare.

    PASS: removal by op 10 (a v0 to a v1)
      + stock  b v0 from a v0  41.360  +1.000/0.000
      - op 10  a v1 from b v0  40.760  ±0.100
      worst case  0.500 to 1.700
      allowed     0.500 or more
      It has 0.000 to spare.

    PASS: removal by op 20 (b v1 to b v0)
      - op 20  b v1 from a v1  40.110  ±0.050
      + op 10  a v1 from b v0  40.760  ±0.100
      1 shared step cancels.
      worst case  0.500 to 0.800
      allowed     0.500 to 1.000
      It has 0.000 to spare.

    PASS: removal by op 30 (a v1 to a v2)
      + op 20  b v1 from a v1  40.110  ±0.050
      - op 30  a v2 from b v1  40.010  0.000/-0.020
      2 shared steps cancel.
      worst case  0.050 to 0.170
      allowed     0.050 to 0.200
      It has 0.000 to spare.

    4 requirements: 4 passing, 0 exceeding, 0 with no chain.

    """
  with_tool(() => {
    expect run_command("check -", input: plan) == CommandResult { exit_code: 0, stdout: report }
  })
}

test "a size that nothing fixes is refused" with scenarios {
  plan = """
    surfaces a b c
    cut 10 b from a 4 ±0.01
    cut 20 c from a ? ±0.1
    cut 30 c from a ? ±0.01
    need a to c 10 ±0.02
    """
  with_tool(() => expect_refused(plan, left_open(3, "op 20 on `c`")))
}

test "a size that comes out negative is refused" with scenarios {
  plan = """
    surfaces a b c
    cut 10 b from a 10.001 ±0.01
    cut 20 c from b ? ±0.01
    need a to c 10 ±0.05
    """
  with_tool(
    () => expect_refused(
      plan,
      "line 3: the size of op 20 on `c` comes out as -0.001, but "
        + length.Problem.negative_size.message,
    )
  )
}

test "a size may come out as anything that could be written, and nothing else" with scenarios {
  with_tool(() => {
    start = "line 2: the size of stock on `b` comes out as"
    expect complaint("stock b from a ? {each("±1", "-5/-5")}") == ""
    expect complaint("stock b from a ? -5/-5\nneed a to b 0 0/-0.001")
      == "{start} 4.999, but the size's upper limit is below zero"

    most = "9223372036854775.807"
    expect complaint("stock b from a ? ±0\nneed a to b {most} +0.001/0") == ""
    expect complaint("stock b from a ? ±0\nneed a to b {most} +0.002/0")
      == "{start} 9223372036854775.808, but a size in micrometers has to fit in 64 bits"
  })
}

test "solve finds every size of an abutment" with scenarios {
  solved = """
    part Dental abutment
    surfaces apex hex seat collar margin top
    faces left apex hex seat
    faces right collar margin top
    stock top from apex 14.400 ±0.3
    cut 10 apex from top 13.700 ±0.1 removing 0.3
    cut 10 seat from apex 4.070 ±0.03
    cut 10 hex from apex 1.710 ±0.03
    cut 20 top from seat 9.150 ±0.05 removing 0.3
    cut 20 collar from top 7.010 ±0.03
    cut 20 margin from top 5.610 ±0.03
    cut 30 seat from top 9.060 ±0.01 removing 0.03 to 0.2
    cut 40 apex from seat 4.000 ±0.02 removing 0.05
    cut 50 top from seat 9.000 ±0.02 removing 0.03 to 0.1
    need seat to collar 2.05 ±0.05 as cuff
    need hex to seat 2.45 ±0.15 as hex height
    need apex to top 13 ±0.05 as overall
    need margin to top 5.55 ±0.1 as post
    need seat to top 9 ±0.03 as height

    """
  with_tool(() => expect_solved(abutment_plan, solved, 0))
}

test "solve finds sizes together, and exits with 1 if an aim that it skipped fails" with scenarios {
  plan = """
    surfaces a b c d   // is c needed?
    cut 10 b from a   ?  ±0.01 // was ? before
    cut 20 c from b   ?  +0.005/0

    cut 30 d from c   ?  0/-0.02
    need a to c 12 ±0.05
    need d to b 15 +0.1/0
    need a to d 20 ±0.05
    need b to c 7.2 ±0.05

    """
  solved = """
    surfaces a b c d   // is c needed?
    cut 10 b from a   4.950  ±0.01 // was ? before
    cut 20 c from b   7.047  +0.005/0

    cut 30 d from c   8.010  0/-0.02
    need a to c 12 ±0.05
    need d to b 15 +0.1/0
    need a to d 20 ±0.05
    need b to c 7.2 ±0.05

    """
  with_tool(() => expect_solved(plan, solved, 1))
}

test "a skipped aim may fail where a compromise would pass, as the README says" with scenarios {
  cut = "surfaces a b\ncut 10 b from a ? ±0.01\n"
  (loose, tight) = ("need a to b 10 ±0.1\n", "need a to b 10.05 ±0.02\n")
  with_tool(() => {
    expect_solved(cut + loose + tight, cut.replace("?", "10.000") + loose + tight, 1)
    expect_solved(cut + tight + loose, cut.replace("?", "10.050") + tight + loose, 0)
  })
}

test "solve changes no byte but the size's" with scenarios {
  start = each("", "\u{feff}") + "surfaces ? b?\r\n\r\npart ?\n\tcut ? b? from ?\t"
  rest = " +-0.1//?\r\r\nneed ? to b? 5 ±1 as ?" + each("", "\n", "\r\n\n")
  with_tool(() => expect_solved("{start}?{rest}", "{start}5.000{rest}", 0))
}

test "every command says the same of a plan as of its sizes written out" (
  sketch: samples.Sketch,
  is_unknown: [Bool; 16],
) with scenarios {
  var plan = sketch.machinable_plan()
  for at in 0..plan.steps.size { plan.steps[at].is_unknown = is_unknown[at] }
  with_tool(
    () => loop {
      text = samples.text_of(plan)
      solved = sizing.solve(plan) catch e {
        expect_refused(text, wording.size_refusal(e))
        for edit step in plan.steps {
          if step.line == e.step.line { step.is_unknown = false }
        }

        continue
      }

      if model.refusal(solved) is some(expected) { return expect_refused(text, expected.message) }
      all_pass = model.requirements(solved).all(each => model.verdict(solved, each) == "PASS")
      return expect_solved(text, samples.text_of(solved), if all_pass { 0 } else { 1 })
    }
  )
}

test "limits are reported as their middle, with an equal tolerance each way" with scenarios {
  plan = """
    surfaces a b
    faces right b
    stock b from a 10.2..11
    cut 20 b from a 9.98..10.02 removing 0.1
    need a to b 9.95..10.05 as length
    """
  report = """
    Untitled part
    Sizes are in millimeters.

    PASS: length (a to b)
      + op 20  b v1 from a v0  10.000  ±0.020
      worst case  9.980 to 10.020
      allowed     9.950 to 10.050
      It has 0.030 to spare.

    PASS: removal by op 20 (b v1 to b v0)
      - op 20  b v1 from a v0  10.000  ±0.020
      + stock  b v0 from a v0  10.600  ±0.400
      worst case  0.180 to 1.020
      allowed     0.100 or more
      It has 0.080 to spare.

    2 requirements: 2 passing, 0 exceeding, 0 with no chain.

    """
  with_tool(() => {
    expect run_command("check -", input: plan) == CommandResult { exit_code: 0, stdout: report }
  })
}

test "a plan may mix limits with sizes and tolerances" with scenarios {
  plan = """
    part Stepped pin
    surfaces head shoulder tip
    stock tip from head 42 ±0.5
    cut 10 head from tip 40.95..41.05
    cut 20 shoulder from head 11..11
    cut 30 head from tip 40 0/-0.05
    need tip to head 39.95..40
    need head to shoulder 9.9..10.048 as head height
    """
  report = """
    Stepped pin
    Sizes are in millimeters.

    PASS: head to tip
      + op 30  head v2 from tip v0  40.000  0.000/-0.050
      1 shared step cancels.
      worst case  39.950 to 40.000
      allowed     39.950 to 40.000
      It has 0.000 to spare.

    EXCEEDS: head height (head to shoulder)
      + op 30  head v2 from tip v0       40.000  0.000/-0.050
      - op 10  head v1 from tip v0       41.000  ±0.050
      + op 20  shoulder v1 from head v1  11.000  ±0.000
      1 shared step cancels.
      worst case  9.900 to 10.050
      allowed     9.900 to 10.048
      It could be 0.002 long.

    2 requirements: 1 passing, 1 exceeding, 0 with no chain.

    """
  with_tool(() => {
    expect run_command("check -", input: plan) == CommandResult { exit_code: 1, stdout: report }
  })
}

test "solve finds sizes from limits, and prints those as they were written" with scenarios {
  plan = """
    surfaces a b
    faces right b
    stock b from a ? +1/0
    cut 10 b from a 12.3..12.5 removing 0.5  // rough
    cut 20 b from a ? ±0.01 removing 0.1
    need a to b 12..12.05
    """
  solved = """
    surfaces a b
    faces right b
    stock b from a 13.000 +1/0
    cut 10 b from a 12.3..12.5 removing 0.5  // rough
    cut 20 b from a 12.025 ±0.01 removing 0.1
    need a to b 12..12.05
    """
  with_tool(() => expect_solved(plan, solved, 0))
}

test "bad limits are refused at their line" with scenarios {
  with_tool(() => {
    expect_refused(
      "surfaces a b\ncut 10 b from a 9.98..10.02\nneed a to b 10.05..9.95\n",
      "line 3: " + length.Problem.high_below_low.message,
    )
    expect_refused(
      "surfaces a b\ncut 10 b from a -0.01..0.03\nneed a to b 0 ±0.05\n",
      "line 2: " + length.Problem.negative_low.message,
    )
    expect_refused(
      "surfaces a b\ncut 10 b from a 9.98..10.02\nneed a to b 9.95..10.05 ±0.01\n",
      "line 3: a tolerance can't follow LOW..HIGH, since the limits already give it",
    )
    expect_refused(
      "surfaces a b\ncut 10 b from a 2..4\nneed a to b 1...5\n",
      "line 3: " + length.Problem.three_dots.message,
    )
  })
}

test "limits with no whole middle are judged to the micrometer" with scenarios {
  start = "surfaces a b\ncut 10 b from a 10..10.005\nneed a to b"
  with_tool(() => {
    exact = run_command("check -", input: "{start} 10..10.005")
    expect exact.exit_code == 0 and exact.stdout.contains("10.002  +0.003/-0.002")
    expect run_command("check -", input: "{start} 10..10.004").stdout.contains("0.001 long.")
    expect run_command("check -", input: "{start} 10.001..10.005").stdout.contains("0.001 short.")
  })
}

// `check` and `draw` say the same of the limits as of the sizes that are shown for them. The sizes
// that are found, and the refusals, are also those of the plan that the limits were taken from.
fn expect_limits_change_nothing(plan: Plan, wants_limits: [Bool]) {
  text = samples.text_of(plan, wants_limits)
  shown = samples.text_of(samples.as_shown(plan, wants_limits))
  for command in ["check -", "draw -"] {
    expect run_command(command, input: text) == run_command(command, input: shown)
  }

  var expected = run_command("solve -", input: samples.text_of(plan))
  if expected.exit_code != 2 {
    written = text.lines()
    solved = expected.stdout.lines()
    expected.stdout = List
      .filled_by(written.size, at => if written[at].has('?') { solved[at] } else { written[at] })
      .join("\n")
  }

  expect run_command("solve -", input: text) == expected
}

test "writing sizes as their limits changes no verdict, found size or refusal" (
  sketch: samples.Sketch,
  tangle: samples.Tangle,
  wants_limits: [Bool; 19],
  is_unknown: [Bool; 16],
) with scenarios {
  var plan = sketch.machinable_plan()
  with_tool(() => {
    expect_limits_change_nothing(tangle.plan(), wants_limits)
    expect_limits_change_nothing(plan, wants_limits)

    // A size is only left unknown if it can then be found.
    for at in 0..plan.steps.size {
      plan.steps[at].is_unknown = is_unknown[at]
      _ = sizing.solve(plan) catch _ { plan.steps[at].is_unknown = false }
    }

    expect_limits_change_nothing(plan, wants_limits)
  })
}
