// The command line. This is the only module that touches files.
import cli
import io
import system
import ./chart
import ./parser
import ./plan { Plan }
import ./report
import ./verdict

// Finds the chain of cuts behind each finished dimension of a machining plan.
type Command =
  | check(plan: cli.FileOrDash)       // print each requirement's chain and verdict
  | draw(plan: cli.FileOrDash, Draw)  // draw the cuts and chains as an SVG

data Draw {
  out: cli.File?,  // save the picture here instead of printing it
}

Command is cli.Cli
Draw is cli.Cli { out as "-o --out FILE" }

type Failure = bad_input(Text) | write_failed(Text)

fn load(path: Path?) -> Plan {
  bytes = io.reader_or_stdin(path).read_all() catch e { fail Failure.bad_input("{e}") }
  text = bytes.utf8() else fail Failure.bad_input("the plan isn't UTF-8 text")
  parser.parse(text) catch e {
    fail Failure.bad_input(
      if e.line is some(line) { "line {line}: {e.message}" } else { e.message }
    )
  }
}

fn write(out: Path?, text: Str) {
  io.save_or_print(out, add => add(text)) catch e { fail Failure.write_failed("{e}") }
}

fn refuse_to_overwrite(plan_path: Path?, out: Path?) {
  (some(input), some(output)) = (plan_path, out) else return
  is_same = io.is_same_file(input, output) catch e { fail Failure.write_failed("{e}") }
  if is_same { fail Failure.bad_input("--out would overwrite the plan") }
}

// Returns whether every requirement passes.
fn run(command: Command) -> Bool {
  claim if succeeds {
    last verdict.analyze returned analysis
      and result == every finding in analysis.findings { finding.verdict is :passes(_) }
  }

  match command {
    :check(file) => {
      analysis = verdict.analyze(load(file.path()))
      write(none, report.write(analysis))
      analysis.all_pass()
    }
    :draw(file, options) => {
      analysis = verdict.analyze(load(file.path()))
      refuse_to_overwrite(file.path(), options.out?.path())
      write(options.out?.path(), chart.draw(analysis))
      analysis.all_pass()
    }
  }
}

fn report_error(exit_code: u8, message: Str) -> u8 {
  io.report(exit_code, "chains: {system.unquoted_line(message)}")
}

fn main() -> u8 {
  // Once it has a command to run, it exits with 0 just when every requirement passes.
  claim if run called { (result == 0) == (run returned true) }
  claim if run called { (result == 1) == (run returned false) }

  command = cli.read<Command>("chains") catch e { return cli.report(e) }
  all_pass = run(command) catch failure {
    return match failure {
      :bad_input(message) => report_error(2, message)
      :write_failed(message) => report_error(3, message)
    }
  }

  if all_pass { 0 } else { 1 }
}
