// Cuts that are refused for the way that they could move their surface.
import server/scenarios { CommandResult, run_command }
import ./messages { wrong_shift }
import ./tool { complaint, expect_refused, with_tool }

fn seat_plan(rough_size: Str) -> Text {
  """
    surfaces base seat top
    stock top from base 51 ±0.5
    cut 10 base from top 50 ±0.1
    cut 20 seat from top {rough_size} ±0.05
    cut 40 seat from base 20 ±0.01
    need base to seat 20 ±0.02
    """
}

test "a finishing cut that overlaps the roughing cut is refused" with scenarios {
  with_tool(
    () => expect_refused(
      "surfaces a b\ncut 10 b from a 40.05 ±0.2\ncut 20 b from a 40 ±0.01\nneed a to b 40 ±0.02\n",
      wrong_shift(3, "op 20 on `b`", "-0.260 to 0.160", "2 and 3"),
    )
  )
}

test "a cut that goes back the other way is refused" with scenarios {
  plan = """
    surfaces a b
    stock b from a 41 ±0.3
    cut 10 b from a 40 ±0.05
    cut 20 b from a 40.2 ±0.01
    need a to b 40.2 ±0.02
    """
  with_tool(
    () => expect_refused(
      plan,
      wrong_shift(4, "op 20 on `b`", "0.140 to 0.260", "3 and 4") + " The cut on line 3 goes left.",
    )
  )
}

test "a shift may reach zero once shared steps cancel, but not cross it" with scenarios {
  report = """
    Untitled part
    Sizes are in millimeters.

    PASS: base to seat
      + op 40  seat v2 from base v1  20.000  ±0.010
      2 shared steps cancel.
      worst case  19.990 to 20.010
      allowed     19.980 to 20.020
      It has 0.010 to spare.

    1 requirement: 1 passing, 0 exceeding, 0 with no chain.

    """
  with_tool(() => {
    expect run_command("check -", input: seat_plan("29.84"))
      == CommandResult { exit_code: 0, stdout: report }
    expect_refused(
      seat_plan("29.841"),
      wrong_shift(5, "op 40 on `seat`", "-0.319 to 0.001", "3, 4 and 5"),
    )
  })
}

test "a cut that leaves its surface where it was sets no direction" with scenarios {
  with_tool(() => {
    start = "cut 10 b from a 40 ±0\ncut 20 b from a 40 ±0\n"
    expect complaint(start + "cut 30 b from a {each("39", "41")} ±0") == ""
    expect complaint(
      start + "cut 30 b from a 41 ±0\ncut 40 b from a 42 ±0\ncut 50 b from a 42 ±0.001"
    )
      == wrong_shift(6, "op 50 on `b`", "-0.001 to 0.001", "5 and 6")
        + " The cut on line 4 goes right."
  })
}

test "an untied cut has no shift, and the surface keeps its direction past it" with scenarios {
  with_tool(() => {
    start = "cut 10 b from a 41 ±0\ncut 20 b from a 40 ±0\ncut 30 b from c 5 ±9\n"
    expect complaint(start) == ""
    expect complaint(start + "cut 40 b from a 40 ±0\ncut 50 b from a 40.001 ±0")
      == wrong_shift(6, "op 50 on `b`", "0.001 to 0.001", "5 and 6")
        + " The cut on line 3 goes left."
  })
}

test "a first cut has a shift if it's tied to the blank's surface that it replaces" with scenarios {
  with_tool(() => {
    expect complaint("cut 10 b from a 40 ±0.1\n\n// Turn it over.\ncut 20 a from b 40 ±0")
      == wrong_shift(5, "op 20 on `a`", "-0.100 to 0.100", "2 and 5")
  })
}

test "a cut that could move its surface the way it faces is refused" with scenarios {
  plan = """
    surfaces a b
    faces right b
    stock b from a 30 ±0.5
    cut 10 b from a 32 ±0.01
    need a to b 32 ±0.02
    """
  with_tool(
    () => expect_refused(
      plan,
      wrong_shift(4, "op 10 on `b`", "1.490 to 2.510", "3 and 4")
        + " The surface faces right, as line 2 says.",
    )
  )
}

test "a surface with a side may stay where it is, or be cut with no shift" with scenarios {
  with_tool(() => {
    start = "faces left a\nstock b from a 30 ±0.5\n"
    expect complaint(start + "cut 10 a from b 29.5 ±0") == ""
    expect complaint(start + "cut 10 a from c 99 ±0") == ""
    expect complaint(start + "cut 10 a from b 29.501 ±0")
      == wrong_shift(4, "op 10 on `a`", "-0.001 to 0.999", "3 and 4")
        + " The surface faces left, as line 2 says."
  })
}
