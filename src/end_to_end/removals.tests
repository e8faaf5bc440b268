// What a cut that ends with `removing` has to take off.
import server/scenarios { CommandResult, run_command }
import ./tool { expect_refused, with_tool }

test "removals follow the needs, and count in the summary and the exit code" with scenarios {
  plan = """
    surfaces base seat top
    faces left base
    faces right seat top
    stock top from base 51 ±0.5
    cut 10 base from top 50 ±0.1 removing 0.3
    cut 20 seat from top 29.7 ±0.05 removing 1
    cut 40 seat from base 20 ±0.01 removing 0.141 to 0.45
    need base to seat 20 ±0.02
    """
  report = """
    Untitled part
    Sizes are in millimeters.

    PASS: base to seat
      + op 40  seat v2 from base v1  20.000  ±0.010
      2 shared steps cancel.
      worst case  19.990 to 20.010
      allowed     19.980 to 20.020
      It has 0.010 to spare.

    PASS: removal by op 10 (base v0 to base v1)
      + stock  top v0 from base v0  51.000  ±0.500
      - op 10  base v1 from top v0  50.000  ±0.100
      worst case  0.400 to 1.600
      allowed     0.300 or more
      It has 0.100 to spare.

    NO CHAIN: removal by op 20 (seat v1 to seat v0)
      + op 20  seat v1 from top v0  29.700  ±0.050
      - stock  top v0 from base v0  51.000  ±0.500
      allowed     1.000 or more
      Nothing ties base v0 to seat v0.

    EXCEEDS: removal by op 40 (seat v2 to seat v1)
      - op 40  seat v2 from base v1  20.000  ±0.010
      + op 10  base v1 from top v0   50.000  ±0.100
      - op 20  seat v1 from top v0   29.700  ±0.050
      1 shared step cancels.
      worst case  0.140 to 0.460
      allowed     0.141 to 0.450
      It could be 0.001 short or 0.010 long.

    4 requirements: 2 passing, 1 exceeding, 1 with no chain.

    """
  with_tool(() => {
    expect run_command("check -", input: plan) == CommandResult { exit_code: 1, stdout: report }
    expect run_command("draw -", input: plan).exit_code == 1
  })
}

test "a removal from a surface with no side is refused" with scenarios {
  plan = """
    surfaces a b
    faces left a
    stock b from a 41 ±0.3
    cut 10 b from a 40 ±0.01 removing 0.2
    need a to b 40 ±0.02
    """
  with_tool(
    () => expect_refused(
      plan,
      "line 4: `removing` needs a `faces` line above, to say which way `b` looks",
    )
  )
}
