// The command line. This is the only module that reads a plan or writes an answer.
import cli
import io
import system
import ./chart
import ./fault
import ./machining { is_machinable }
import ./overwrite
import ./parser
import ./plan { Plan }
import ./report
import ./sizing
import ./verdict { Analysis }
import ./wording

// A plan that can't be machined as written never gets a report or a picture, and isn't printed.
claim before report.write(analysis) { is_machinable(analysis.plan) }
claim before chart.draw(analysis) { is_machinable(analysis.plan) }
claim before parser.fill_in(_, _, solved) { is_machinable(solved) }

// Nor does one that still has a stand-in for a size.
claim before verdict.analyze(plan) {
  every step in plan.steps { not step.is_unknown }
}

// A picture is only saved where it has just been found to lose nothing, and no file is changed in
// any other way.
claim before io.save_or_print(out, _) {
  if out is some(path) { last overwrite.objection(path, _, _) returned none }
}

claim never uses files except [files.read, io.save_or_print]

// Finds the chain of cuts behind each finished dimension of a machining plan.
type Command =
  | check(plan: cli.FileOrDash)       // print each requirement's chain and verdict
  | draw(plan: cli.FileOrDash, Draw)  // draw the cuts and chains as an SVG
  | solve(plan: cli.FileOrDash)       // print the plan with the size that's found for each ?

data Draw {
  out: cli.File?,  // save the picture here instead of printing it
}

Command is cli.Cli
Draw is cli.Cli { out as "-o --out FILE" }

type Failure = bad_input(Text) | write_failed(Text)

// Returns none for standard input.
fn Command.plan_path(self) -> Path? {
  match self {
    :check(file) | :draw(file, _) | :solve(file) => file.path()
  }
}

fn read_input(path: Path?) -> List<u8> {
  io.reader_or_stdin(path).read_all() catch e { fail Failure.bad_input("{e}") }
}

fn parse(text: Str) -> Plan {
  parser.parse(text) catch e {
    fail Failure.bad_input(
      if e.line is some(line) { "line {line}: {e.message}" } else { e.message }
    )
  }
}

fn with_sizes_found(take plan: Plan) -> Plan {
  sizing.solve(plan) catch e { fail Failure.bad_input(wording.size_refusal(e)) }
}

fn analyze_or_refuse(take plan: Plan) -> Analysis {
  claim succeeds == is_machinable(old plan)

  if fault.find(plan) is some(found) { fail Failure.bad_input(wording.refusal(plan, found)) }
  verdict.analyze(plan)
}

fn write(out: Path?, text: Str) {
  io.save_or_print(out, add => add(text)) catch e { fail Failure.write_failed("{e}") }
}

fn refuse_to_overwrite(out: Path, plan_path: Path?, plan_bytes: [u8]) {
  found = overwrite.objection(out, plan_path, plan_bytes) catch e {
    fail Failure.write_failed("{e}")
  }

  if found is some(objection) { fail Failure.bad_input(objection.message) }
}

// Returns whether every requirement passes.
fn run(command: Command) -> Bool {
  claim if succeeds {
    last verdict.analyze returned analysis
      and result == every finding in analysis.findings { finding.verdict is :passes(_) }
  }

  plan_path = command.plan_path()
  var text =
    read_input(plan_path).into_text() else fail Failure.bad_input("the plan isn't UTF-8 text")
  written = parse(text)
  unknowns = written.unknown_steps()
  if command is :check(_) { text = "" }  // Only the others need it again, and it may be large.
  analysis = analyze_or_refuse(with_sizes_found(written))

  match command {
    :check(_) => write(none, report.write(analysis))
    :solve(_) => write(none, parser.fill_in(text, unknowns, analysis.plan))
    :draw(_, options) => {
      picture = chart.draw(analysis)
      out = options.out?.path()
      if out is some(path) { refuse_to_overwrite(path, plan_path, text) }
      write(out, picture)
    }
  }

  analysis.all_pass()
}

fn report_error(exit_code: u8, message: Str) -> u8 {
  io.report(exit_code, "chains: {system.unquoted_line(message)}")
}

fn main() -> u8 {
  // Once it has a command to run, it exits with 0 just when every requirement passes.
  claim if run called { (result == 0) == (run returned true) }
  claim if run called { (result == 1) == (run returned false) }

  command = cli.read<Command>("chains") catch e { return cli.report(e) }
  all_pass = run(command) catch failure {
    return match failure {
      :bad_input(message) => report_error(2, message)
      :write_failed(message) => report_error(3, message)
    }
  }

  if all_pass { 0 } else { 1 }
}
