// Cuts that miss the part because their surface could pass an earlier version of itself.
import server/scenarios { CommandResult, run_command }
import ./messages { grows_back }
import ./tool { complaint, expect_refused, with_tool }

fn recut_plan(size: Str) -> Text {
  """
    surfaces a b c
    faces right b
    cut 10 b from a 40 ±0.01
    cut 20 b from c 5 ±0.01
    cut 30 b from a {size} ±0.01
    need a to b 40 ±0.05
    """
}

test "a surface can't grow back by way of an untied cut" with scenarios {
  plan = recut_plan("45").replace("to b 40", "to b 45")
  with_tool(() => expect_refused(plan, grows_back(5, 30, "b v3", "5.020", "right", "b v1")))
}

test "a surface may just reach an earlier version, but not pass it" with scenarios {
  report = """
    Untitled part
    Sizes are in millimeters.

    PASS: a to b
      + op 30  b v3 from a v0  39.980  ±0.010
      worst case  39.970 to 39.990
      allowed     39.950 to 40.050
      It has 0.020 to spare.

    1 requirement: 1 passing, 0 exceeding, 0 with no chain.

    """
  with_tool(() => {
    expect run_command("check -", input: recut_plan("39.98"))
      == CommandResult { exit_code: 0, stdout: report }
    expect_refused(recut_plan("39.981"), grows_back(5, 30, "b v3", "0.001", "right", "b v1"))
  })
}

test "an untied cut is compared with the latest version that it's tied to" with scenarios {
  with_tool(() => {
    start = "faces right b\nstock b from a 42 ±0\n"
    loose = "cut 20 b from c 5 ±0\n"
    expect complaint(start + loose + "cut 30 b from a 42 ±0") == ""
    expect complaint(start + loose + "cut 30 b from a 42 +0.001/-1")
      == grows_back(5, 30, "b v2", "0.001", "right", "b v0")
    expect complaint(start + "cut 10 b from a 40 ±0\n" + loose + "cut 30 b from a 41 ±0")
      == grows_back(6, 30, "b v3", "1.000", "right", "b v1")
    expect complaint(start + loose + "cut 30 b from a 40 ±0\ncut 40 b from c 4 ±0")
      == grows_back(6, 40, "b v3", "1.000", "right", "b v1")
  })
}

test "a surface of the blank that no step placed can't grow back either" with scenarios {
  with_tool(() => {
    cuts = "cut 10 b from a 10 ±0\ncut 20 a from c 5 ±0\ncut 30 a from b 11 ±0"
    expect complaint("faces left a\n" + cuts) == grows_back(5, 30, "a v2", "1.000", "left", "a v0")
    expect complaint(cuts) == ""
  })
}

test "a cut that's only tied to an older version still has no chain for its removal"
    with scenarios {
  plan = recut_plan("39").replace("39 ±0.01", "39 ±0.01 removing 0.5")
  with_tool(() => {
    result = run_command("check -", input: plan)
    expect result.exit_code == 1
      and result.stdout.contains("NO CHAIN: removal by op 30 (b v3 to b v2)")
  })
}
