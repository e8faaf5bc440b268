// The sizes that are found for each `?`, and how `solve` prints them.
import server/scenarios { CommandResult, run_command }
import ../length
import ../model
import ../samples
import ../sizing
import ../wording
import ./messages { left_open }
import ./tool { abutment_plan, complaint, expect_refused, expect_solved, with_tool }

test "sizes are found from a need and the removals before it" with scenarios {
  plan = """
    surfaces a b
    faces left a
    faces right b
    stock b from a ? +1/0
    cut 10 a from b ? ±0.1 removing 0.5
    cut 20 b from a ? ±0.05 removing 0.5 to 1
    cut 30 a from b ? 0/-0.02 removing 0.05 to 0.2
    need a to b 40 ±0.02
    """
  report = """
    Untitled part
    Sizes are in millimeters.

    PASS: a to b
      + op 30  a v2 from b v1  40.010  0.000/-0.020
      3 shared steps cancel.
      worst case  39.990 to 40.010
      allowed     39.980 to 40.020
      It has 0.010 to spare.

    PASS: removal by op 10 (a v0 to a v1)
      + stock  b v0 from a v0  41.360  +1.000/0.000
      - op 10  a v1 from b v0  40.760  ±0.100
      worst case  0.500 to 1.700
      allowed     0.500 or more
      It has 0.000 to spare.

    PASS: removal by op 20 (b v1 to b v0)
      - op 20  b v1 from a v1  40.110  ±0.050
      + op 10  a v1 from b v0  40.760  ±0.100
      1 shared step cancels.
      worst case  0.500 to 0.800
      allowed     0.500 to 1.000
      It has 0.000 to spare.

    PASS: removal by op 30 (a v1 to a v2)
      + op 20  b v1 from a v1  40.110  ±0.050
      - op 30  a v2 from b v1  40.010  0.000/-0.020
      2 shared steps cancel.
      worst case  0.050 to 0.170
      allowed     0.050 to 0.200
      It has 0.000 to spare.

    4 requirements: 4 passing, 0 exceeding, 0 with no chain.

    """
  with_tool(() => {
    expect run_command("check -", input: plan) == CommandResult { exit_code: 0, stdout: report }
  })
}

test "a size that nothing fixes is refused" with scenarios {
  plan = """
    surfaces a b c
    cut 10 b from a 4 ±0.01
    cut 20 c from a ? ±0.1
    cut 30 c from a ? ±0.01
    need a to c 10 ±0.02
    """
  with_tool(() => expect_refused(plan, left_open(3, "op 20 on `c`")))
}

test "a size that comes out negative is refused" with scenarios {
  plan = """
    surfaces a b c
    cut 10 b from a 10.001 ±0.01
    cut 20 c from b ? ±0.01
    need a to c 10 ±0.05
    """
  with_tool(
    () => expect_refused(
      plan,
      "line 3: the size of op 20 on `c` comes out as -0.001, but "
        + length.Problem.negative_size.message,
    )
  )
}

test "a size may come out as anything that could be written, and nothing else" with scenarios {
  with_tool(() => {
    start = "line 2: the size of stock on `b` comes out as"
    expect complaint("stock b from a ? {each("±1", "-5/-5")}") == ""
    expect complaint("stock b from a ? -5/-5\nneed a to b 0 0/-0.001")
      == "{start} 4.999, but the size's upper limit is below zero"

    most = "9223372036854775.807"
    expect complaint("stock b from a ? ±0\nneed a to b {most} +0.001/0") == ""
    expect complaint("stock b from a ? ±0\nneed a to b {most} +0.002/0")
      == "{start} 9223372036854775.808, but a size in micrometers has to fit in 64 bits"
  })
}

test "solve finds every size of an abutment" with scenarios {
  solved = """
    part Dental abutment
    surfaces apex hex seat collar margin top
    faces left apex hex seat
    faces right collar margin top
    stock top from apex 14.400 ±0.3
    cut 10 apex from top 13.700 ±0.1 removing 0.3
    cut 10 seat from apex 4.070 ±0.03
    cut 10 hex from apex 1.710 ±0.03
    cut 20 top from seat 9.150 ±0.05 removing 0.3
    cut 20 collar from top 7.010 ±0.03
    cut 20 margin from top 5.610 ±0.03
    cut 30 seat from top 9.060 ±0.01 removing 0.03 to 0.2
    cut 40 apex from seat 4.000 ±0.02 removing 0.05
    cut 50 top from seat 9.000 ±0.02 removing 0.03 to 0.1
    need seat to collar 2.05 ±0.05 as cuff
    need hex to seat 2.45 ±0.15 as hex height
    need apex to top 13 ±0.05 as overall
    need margin to top 5.55 ±0.1 as post
    need seat to top 9 ±0.03 as height

    """
  with_tool(() => expect_solved(abutment_plan, solved, 0))
}

test "solve finds sizes together, and exits with 1 if an aim that it skipped fails" with scenarios {
  plan = """
    surfaces a b c d   // is c needed?
    cut 10 b from a   ?  ±0.01 // was ? before
    cut 20 c from b   ?  +0.005/0

    cut 30 d from c   ?  0/-0.02
    need a to c 12 ±0.05
    need d to b 15 +0.1/0
    need a to d 20 ±0.05
    need b to c 7.2 ±0.05

    """
  solved = """
    surfaces a b c d   // is c needed?
    cut 10 b from a   4.950  ±0.01 // was ? before
    cut 20 c from b   7.047  +0.005/0

    cut 30 d from c   8.010  0/-0.02
    need a to c 12 ±0.05
    need d to b 15 +0.1/0
    need a to d 20 ±0.05
    need b to c 7.2 ±0.05

    """
  with_tool(() => expect_solved(plan, solved, 1))
}

test "a skipped aim may fail where a compromise would pass, as the README says" with scenarios {
  cut = "surfaces a b\ncut 10 b from a ? ±0.01\n"
  (loose, tight) = ("need a to b 10 ±0.1\n", "need a to b 10.05 ±0.02\n")
  with_tool(() => {
    expect_solved(cut + loose + tight, cut.replace("?", "10.000") + loose + tight, 1)
    expect_solved(cut + tight + loose, cut.replace("?", "10.050") + tight + loose, 0)
  })
}

test "solve changes no byte but the size's" with scenarios {
  start = each("", "\u{feff}") + "surfaces ? b?\r\n\r\npart ?\n\tcut ? b? from ?\t"
  rest = " +-0.1//?\r\r\nneed ? to b? 5 ±1 as ?" + each("", "\n", "\r\n\n")
  with_tool(() => expect_solved("{start}?{rest}", "{start}5.000{rest}", 0))
}

test "solve finds the line of a size in a file from Windows" with scenarios {
  start = "\u{feff}".repeat(each(1, 2)) + "surfaces a b?\r\ncut ? b? from a\t"
  rest = " +0.001/0 // why?\r\nneed a to b? 5 ±0.1"
  with_tool(() => expect_solved("{start}?{rest}", "{start}4.999{rest}", 0))
}

test "every command says the same of a plan as of its sizes written out" (
  sketch: samples.Sketch,
  is_unknown: [Bool; 16],
) with scenarios {
  var plan = sketch.machinable_plan()
  for at in 0..plan.steps.size { plan.steps[at].is_unknown = is_unknown[at] }
  with_tool(
    () => loop {
      text = samples.text_of(plan)
      solved = sizing.solve(plan) catch e {
        expect_refused(text, wording.size_refusal(e))
        for edit step in plan.steps {
          if step.line == e.step.line { step.is_unknown = false }
        }

        continue
      }

      if model.refusal(solved) is some(expected) { return expect_refused(text, expected.message) }
      all_pass = model.requirements(solved).all(each => model.verdict(solved, each) == "PASS")
      return expect_solved(text, samples.text_of(solved), if all_pass { 0 } else { 1 })
    }
  )
}
