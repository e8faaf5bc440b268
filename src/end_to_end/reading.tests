// What the commands make of a plan's text. parser.tests has each kind of line.
import server/scenarios { run_command }
import ../length
import ./tool { expect_refused, expect_solved, refusal, spacer_plan, with_tool }

test "a plan that can't be read gives 2, and no verdicts" with scenarios {
  with_tool(() => {
    expect run_command("check x") == refusal("\"x\": no such file or folder")
    expect run_command("check -", input: [0xff]) == refusal("the plan isn't UTF-8 text")
    expect run_command("check -", input: spacer_plan + "surfaces a")
      == refusal("line 5: `a` is listed twice")
    expect run_command("check -")
      == refusal("the plan has no `need` line, so there's nothing to check")
  })
}

test "an unknown first word is told every word that can begin a line" with scenarios {
  plan = """
    surfaces a b
    face right b
    cut 10 b from a 10 ±0.02
    need a to b 10 ±0.05
    """
  message = "line 2: expected part, surfaces, faces, stock, cut or need, but found `face`"
  with_tool(() => expect_refused(plan, message))
}

test "a size that's wholly negative is refused" with scenarios {
  with_tool(() => {
    message = "line 2: the size's upper limit is below zero"
    expect_refused("surfaces a b\ncut 10 b from a 5 -6/-7\nneed a to b 0 ±3\n", message)
    expect_refused("surfaces a b\nstock b from a 5 -5.001/-7\nneed a to b 0 ±3\n", message)
    expect_refused("surfaces a b\nneed a to b 0 -0.001/-1\n", message)

    reaches_zero = "surfaces a b\ncut 10 b from a {each("0 ±0.01", "5 -5/-7")}\nneed a to b 0 ±3\n"
    expect run_command("check -", input: reaches_zero).exit_code == 0
  })
}

test "a negative size is named before a mistake in its tolerance" with scenarios {
  plan = "surfaces a b\ncut 10 b from a -5 0.01\nneed a to b 5 ±0.02\n"
  with_tool(() => expect_refused(plan, "line 2: " + length.Problem.negative_size.message))
}

test "a pasted line may have no-break spaces, and solve keeps them" with scenarios {
  plan = "surfaces a b\ncut 10 b from a ?\u{202f}±0.01\nneed a to b 10\u{a0}±0.05\n"
  with_tool(() => expect_solved(plan, plan.replace("?", "10.000"), 0))
}
