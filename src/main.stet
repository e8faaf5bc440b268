// The command line. This is the only module that touches files.
import cli
import io
import system
import ./parser
import ./plan { Plan }
import ./report
import ./verdict

// Finds the chain of cuts behind each finished dimension of a machining plan.
type Command =
  | check(plan: cli.FileOrDash)  // print each requirement's chain and verdict

Command is cli.Cli

type Failure = bad_input(Text) | write_failed(Text)

fn load(path: Path?) -> Plan {
  bytes = io.reader_or_stdin(path).read_all() catch e { fail Failure.bad_input("{e}") }
  text = bytes.utf8() else fail Failure.bad_input("the plan isn't UTF-8 text")
  parser.parse(text) catch e {
    fail Failure.bad_input(
      if e.line is some(line) { "line {line}: {e.message}" } else { e.message }
    )
  }
}

fn print(text: Str) {
  io.with_stdout(add => add(text)) catch e { fail Failure.write_failed("{e}") }
}

// Returns whether every requirement passes.
fn run(command: Command) -> Bool {
  match command {
    :check(file) => {
      analysis = verdict.analyze(load(file.path()))
      print(report.write(analysis))
      analysis.all_pass()
    }
  }
}

fn report_error(exit_code: u8, message: Str) -> u8 {
  io.report(exit_code, "chains: {system.unquoted_line(message)}")
}

fn main() -> u8 {
  command = cli.read<Command>("chains") catch e { return cli.report(e) }
  all_pass = run(command) catch failure {
    return match failure {
      :bad_input(message) => report_error(2, message)
      :write_failed(message) => report_error(3, message)
    }
  }

  if all_pass { 0 } else { 1 }
}
