// Cuts that miss the part because they, or their datums, lie beyond one of its ends.
import server/scenarios { CommandResult, run_command }
import ./messages { cut_beyond, datum_beyond }
import ./tool { complaint, expect_refused, with_tool }

fn shortened_bar(length: Str) -> Text {
  """
    surfaces a b c d
    faces left a
    faces right b c d
    stock d from a 30 ±0.1
    cut 10 c from a 20 ±0.01
    cut 20 d from a {length} ±0.01
    cut 30 b from c 10 ±0.01
    need a to b 10 ±0.05
    """
}

test "a cut that's measured from a surface that's gone is refused" with scenarios {
  plan = """
    surfaces a b c d
    faces right b c d
    stock d from a 30 ±0.1
    cut 10 c from a 20 ±0.01
    cut 20 d from a 15 ±0.01
    cut 30 b from c 10 ±0.01
    need a to b 10 ±0.05
    need a to d 15 ±0.05
    """
  with_tool(() => expect_refused(plan, datum_beyond(6, "op 30 on `b`", "c", "right", "d")))
}

test "a datum may coincide with an end, but not lie a micrometer beyond it" with scenarios {
  report = """
    Untitled part
    Sizes are in millimeters.

    PASS: a to b
      + op 10  c v1 from a v0  20.000  ±0.010
      - op 30  b v1 from c v1  10.000  ±0.010
      worst case  9.980 to 10.020
      allowed     9.950 to 10.050
      It has 0.030 to spare.

    1 requirement: 1 passing, 0 exceeding, 0 with no chain.

    """
  with_tool(() => {
    expect run_command("check -", input: shortened_bar("19.98"))
      == CommandResult { exit_code: 0, stdout: report }
    expect_refused(shortened_bar("19.979"), datum_beyond(7, "op 30 on `b`", "c", "right", "d"))
  })
}

test "a shoulder that's cut beyond the end of the bar is refused" with scenarios {
  plan = """
    surfaces a b c
    faces left a
    faces right b c
    stock c from a 30 ±0.1
    cut 10 b from a 35 ±0.01
    need a to b 35 ±0.05
    """
  with_tool(() => expect_refused(plan, cut_beyond(5, 10, "b", "right", "c")))
}

test "an end is taken as it is just before the cut" with scenarios {
  with_tool(() => {
    start = "faces left a\nstock c from a 30 ±0.1\n"
    (shorten, shoulder) = ("cut 10 a from c 20 ±0\n", "cut 20 b from c 20.001 ±0\n")
    need = "need a to b 0 ±100\n"
    expect_refused(
      "surfaces a b c\n" + start + shorten + shoulder + "cut 30 b from c 19 ±0\n" + need,
      cut_beyond(5, 20, "b", "left", "a"),
    )
    expect complaint(start + shoulder + shorten + "cut 30 b from c 19 ±0") == ""
  })
}

test "a cut may coincide with an end, but not lie a micrometer beyond it" with scenarios {
  plan = """
    surfaces a b c
    faces left a
    stock c from a 30 ±0.1
    cut 10 a from c 20 ±0.01
    cut 20 b from c 20.021 ±0.01
    need a to c 20 ±0.05
    """
  with_tool(() => {
    expect run_command("check -", input: plan.replace("20.021", "20.02")).exit_code == 0
    expect_refused(plan, cut_beyond(5, 20, "b", "left", "a"))
  })
}

test "only a cut is compared, with an end that faces outward and is tied to it" with scenarios {
  with_tool(() => {
    (bar, shoulder) = ("stock c from a 30 ±0.1\n", "cut 10 b from a 35 ±0.01\n")
    expect complaint(each("", "faces left c\n") + bar + shoulder) == ""
    expect complaint("faces right c\n" + shoulder) == ""
    expect complaint("faces right c\n" + bar + "stock b from a 35 ±0.01") == ""
    expect complaint(bar + shoulder + "faces right c") == cut_beyond(3, 10, "b", "right", "c")
  })
}
