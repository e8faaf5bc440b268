// Plans that are refused because their sizes contradict the list of surfaces.
import server/scenarios { CommandResult, run_command }
import ./messages { out_of_order }
import ./tool { complaint, expect_refused, with_tool }

test "sizes that contradict the list of surfaces are refused" with scenarios {
  plan = """
    surfaces a b c
    cut 10 b from a 10 ±0.01
    cut 20 c from a 5 ±0.01
    need a to b 10 ±0.02
    need a to c 5 ±0.02
    """
  with_tool(() => expect_refused(plan, out_of_order(3, "c", "b")))
}

test "a surface that no need names may have been cut off" with scenarios {
  plan = """
    surfaces end grip seat land
    cut 10 grip from end 2 ±0.05
    cut 20 seat from grip 10 ±0.02
    cut 30 end from seat 9 ±0.02
    cut 40 land from end 8.97 ±0.01
    need end to seat 9 ±0.05
    need end to land 8.97 ±0.05
    """
  report = """
    Untitled part
    Sizes are in millimeters.

    PASS: end to seat
      + op 30  end v1 from seat v1  9.000  ±0.020
      2 shared steps cancel.
      worst case  8.980 to 9.020
      allowed     8.950 to 9.050
      It has 0.030 to spare.

    PASS: end to land
      + op 40  land v1 from end v1  8.970  ±0.010
      3 shared steps cancel.
      worst case  8.960 to 8.980
      allowed     8.920 to 9.020
      It has 0.040 to spare.

    2 requirements: 2 passing, 0 exceeding, 0 with no chain.

    """
  with_tool(() => {
    expect run_command("check -", input: plan) == CommandResult { exit_code: 0, stdout: report }
    expect_refused(plan + "\nneed grip to seat 10 ±1", out_of_order(4, "grip", "end"))

    // As written, land and seat could just coincide.
    expect_refused(plan.replace("8.97 ±0.01", "8.969 ±0.01"), out_of_order(5, "land", "seat"))
  })
}

test "a surface is compared with the nearest one that's tied to it, past any others"
    with scenarios {
  plan = """
    surfaces a b loose c d
    stock b from a 10 ±0.01
    stock d from a 9 ±0.01
    cut 10 c from loose 1 ±0.01
    need a to b 10 ±0.02
    need loose to c 1 ±0.02
    need c to d 1 ±0.02
    """
  with_tool(() => expect_refused(plan, out_of_order(3, "d", "b")))
}

test "a removal doesn't make its surface count in the order" with scenarios {
  with_tool(() => {
    expect complaint(
      "faces right c\nstock b from a 9 ±0\nstock c from a 9 ±0\ncut 10 c from a 5 ±0 removing 4"
    ) == ""
  })
}
