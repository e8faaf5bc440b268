// Runs the real main on a simulated machine, for the tests in this folder and those of main.
import server/scenarios { CommandResult, read_file, run_command }
import ../main

pub const screw_plan: Str = embed "../../examples/bone-screw.plan"
pub const screw_report: Str = embed "../../examples/bone-screw.txt"
pub const screw_picture: Str = embed "../../examples/bone-screw.svg"
pub const abutment_plan: Str = embed "../../examples/abutment.plan"
pub const spacer_plan = "part Spacer\nsurfaces a b\ncut 10 b from a 5 ±0.01\nneed a to b 5 ±0.02\n"

pub fn with_tool(scene: fn()) {
  scenarios.run(
    main.main,
    autostart: false,
    files: [("screw", screw_plan), ("spacer", spacer_plan)],
    scene,
  )
}

pub fn refusal(message: Str) -> CommandResult {
  CommandResult { exit_code: 2, stderr: "chains: {message}\n" }
}

// Every command refuses the plan with this message, and none prints or saves anything else.
pub fn expect_refused(plan: Str, message: Str) {
  for command in ["check -", "draw -", "draw - -o refused.svg", "solve -"] {
    expect run_command(command, input: plan) == refusal(message)
  }

  expect read_file("refused.svg") is none
}

// Returns what `check` complains of in these steps, which start on line 2.
pub fn complaint(steps: Str) -> Text {
  result = run_command("check -", input: "surfaces a b c\n{steps}\nneed a to b 0 ±100")
  result.stderr.trim_prefix("chains: ").trim_end()
}

// `solve` prints this, and the other commands say the same of that as of the plan.
pub fn expect_solved(plan: Str, solved: Str, exit_code: u8) {
  expect run_command("solve -", input: plan) == CommandResult { exit_code, stdout: solved }
  for command in ["check -", "draw -", "solve -"] {
    expect run_command(command, input: plan) == run_command(command, input: solved)
  }
}
