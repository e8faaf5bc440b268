// How `stock` lines describe the blank.
import server/scenarios { CommandResult, run_command }
import ./tool { expect_refused, with_tool }

test "stock lines tie together the surfaces that they name, and no others" with scenarios {
  plan = """
    surfaces a b c d e
    stock b from a 10 ±0.1
    stock c from b 5 ±0.1
    stock d from c 10 ±0.1
    need a to d 25 ±0.3
    need d to e 1 ±1
    """
  report = """
    Untitled part
    Sizes are in millimeters.

    PASS: a to d
      + stock  b v0 from a v0  10.000  ±0.100
      + stock  c v0 from b v0   5.000  ±0.100
      + stock  d v0 from c v0  10.000  ±0.100
      worst case  24.700 to 25.300
      allowed     24.700 to 25.300
      It has 0.000 to spare.

    NO CHAIN: d to e
      - stock  d v0 from c v0  10.000  ±0.100
      - stock  c v0 from b v0   5.000  ±0.100
      - stock  b v0 from a v0  10.000  ±0.100
      allowed     0.000 to 2.000
      Nothing ties a v0 to e v0.

    2 requirements: 1 passing, 0 exceeding, 1 with no chain.

    """
  with_tool(() => {
    expect run_command("check -", input: plan) == CommandResult { exit_code: 1, stdout: report }
  })
}

test "a stock line can't join two groups, either way round" with scenarios {
  (surface, datum) = each(("c", "b"), ("b", "c"))
  plan = """
    surfaces a b c d
    stock b from a 10 ±0.1
    stock d from c 10 ±0.1
    stock {surface} from {datum} 5 ±0.1
    need a to d 25 ±0.3
    """
  message = "line 4: `{surface}` is in an earlier stock line, "
    + "so it can only come after `from` in this one"
  with_tool(() => expect_refused(plan, message))
}
