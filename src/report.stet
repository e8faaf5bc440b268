// Writes the findings as plain text.
import unicode
import ./chain { Link }
import ./length
import ./verdict { Analysis, Finding }
import ./wording

pub fn write(analysis: Analysis) -> Text {
  var report = "{analysis.plan.title}\nSizes are in millimeters.\n\n"
  for finding in analysis.findings { report.add("{section(analysis, finding)}\n") }
  report.add("{wording.summary(analysis)}\n")
  report
}

fn section(analysis: Analysis, finding: Finding) -> Text {
  title = wording.title(analysis.plan, finding)
  var text = "{wording.verdict_label(finding.verdict)}: {title}\n"

  rows = finding.chain.path().map(link => link_row(analysis, link))
  for line in unicode.format_table(rows, [:left, :left, :right]).lines() { text.add("  {line}\n") }
  if wording.cancellation(analysis, finding) is some(note) { text.add("  {note}\n") }

  if finding.verdict.worst_case() is some(worst) { text.add("  worst case  {worst.text()}\n") }
  text.add("  allowed     {finding.requirement.limits().text()}\n")
  text.add("  {wording.explanation(analysis, finding)}\n")
  text
}

fn link_row(analysis: Analysis, link: Link) -> List<Text> {
  step = analysis.plan.steps[link.step]
  measurement = analysis.history.measurements[link.step]
  [
    "{link.sign()} {wording.source_label(step.source)}",
    "{measurement.made.name(analysis.plan)} from {measurement.datum.name(analysis.plan)}",
    length.millimeters(step.dimension.nominal),
    step.dimension.tolerance_text(),
  ]
}
