// The command line and its exit codes. end_to_end/ tries the commands on each rule, by subject.
import server/scenarios { CommandResult, run_command }
import ./model
import ./samples
import ./end_to_end/tool { screw_report, spacer_plan, with_tool }

test "check prints each chain, and exits with 1 unless all of them pass" with scenarios {
  with_tool(() => {
    expect run_command("check screw") == CommandResult { exit_code: 1, stdout: screw_report }
    expect run_command("check spacer").exit_code == 0
    expect run_command("check -", input: spacer_plan) == run_command("check spacer")
  })
}

const readme: Str = embed "../README.md"
const pin_plan: Str = embed "../examples/pin.plan"

fn indented(text: Str) -> Text {
  text.lines().map(line => if line.is_empty() { "\n" } else { "    {line}\n" }).join("")
}

test "the README's first plan gives the report that it shows" with scenarios {
  with_tool(() => {
    result = run_command("check -", input: pin_plan)
    expect result.exit_code == 1 and result.stderr == ""
    for text in [pin_plan, result.stdout[..]] { expect readme.contains("\n\n{indented(text)}\n") }
  })
}

test "a missing chain is enough to exit with 1" with scenarios {
  with_tool(() => {
    expect run_command("check -", input: spacer_plan + "surfaces c\nneed a to c 9 ±9").exit_code
      == 1
  })
}

test "each command exits with 0 just when the model passes every requirement" (
  sketch: samples.Sketch,
) with scenarios {
  plan = sketch.machinable_plan()
  all_pass = model.requirements(plan).all(each => model.verdict(plan, each) == "PASS")
  with_tool(
    () => for command in ["check -", "draw -", "solve -"] {
      expect run_command(command, input: samples.text_of(plan)).exit_code
        == if all_pass { 0 } else { 1 }
    }
  )
}

test "a bad command line gives 2, and no verdicts" with scenarios {
  with_tool(() => {
    result = run_command(each("", "check", "drill spacer", "check spacer screw", "draw spacer -o"))
    expect result.exit_code == 2 and result.stdout == ""
  })
}
