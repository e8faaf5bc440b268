import ./length { Range }
import ./model { millimeters }
import ./parser
import ./plan { Plan, Removal, Requirement }
import ./samples { Sketch }
import ./verdict

fn report_on(plan: Plan) -> Text { write(verdict.analyze(plan)) }

test "a report on uneven tolerances, stock, and chains that are off center" {
  expect report_on(parser.parse("""
    surfaces a b c
    stock  c from a 40 +0.3/-0.1
    cut 10 b from c 10 0/-0.05
    need a to b 30 +0.36/-0.2
    need a to b 30 +0.34/-0.07
    need b to c 10 -0.02/-0.1
    """))
    == """
      Untitled part
      Sizes are in millimeters.

      PASS: a to b
        + stock  c v0 from a v0  40.000  +0.300/-0.100
        - op 10  b v1 from c v0  10.000  0.000/-0.050
        worst case  29.900 to 30.350
        allowed     29.800 to 30.360
        It has 0.010 to spare.

      EXCEEDS: a to b
        + stock  c v0 from a v0  40.000  +0.300/-0.100
        - op 10  b v1 from c v0  10.000  0.000/-0.050
        worst case  29.900 to 30.350
        allowed     29.930 to 30.340
        It could be 0.030 short or 0.010 long.

      EXCEEDS: b to c
        + op 10  b v1 from c v0  10.000  0.000/-0.050
        1 shared step cancels.
        worst case  9.950 to 10.000
        allowed     9.900 to 9.980
        It could be 0.020 long.

      3 requirements: 1 passing, 2 exceeding, 0 with no chain.

      """
}

// Returns the lines about each requirement, with single spaces between their words.
fn sections(plan: Plan) -> List<List<Text>> {
  report = report_on(plan)
  paragraphs = report.split_text("\n\n").list()
  paragraphs[1..paragraphs.size - 1].map(paragraph => {
    paragraph.lines().map(line => line.words().list().join(" "))
  })
}

fn expected_section(plan: Plan, requirement: Requirement) -> List<Text> {
  distance = model.measure(plan, requirement)
  var lines: List<Text> = ["{model.verdict(plan, requirement)}: {model.title(plan, requirement)}"]
  for at in distance.steps() {
    step = plan.steps[at]
    made = model.version_name(plan, step.surface, at + 1)
    datum = model.version_name(plan, step.datum, at)
    lines.push("{distance.caption(plan, at)} {made} from {datum} {model.size(step.dimension)}")
  }

  if distance.cancellation() is some(note) { lines.push(note) }
  if distance.worst_case(plan) is some(worst) { lines.push("worst case {model.range(worst)}") }
  lines.push("allowed {model.allowed(requirement)}")
  lines.push(model.explanation(plan, requirement))
  lines
}

test "every word of a report is what plain algebra gives" (sketch: Sketch) {
  plan = sketch.plan()
  expect sections(plan)
    == model.requirements(plan).map(requirement => expected_section(plan, requirement))

  report = report_on(plan)
  expect report.starts_with("{plan.title}\n") and report.ends_with("\n{model.summary(plan)}\n")
}

// Reads a length that's printed with three places.
fn microns(word: Str) -> Int {
  word.replace(".", "").to_int() else panic("expected a length")
}

// Reads the least and the most that a row such as "- op 10 b v1 from a v0 5.000 ±0.010" adds.
fn row_range(row: Str) -> Range {
  words = row.words().list()
  size = microns(words[words.size - 2])
  (upper, lower) = words[words.size - 1].trim_prefix("±").cut('/')
  low = size + (lower.map(word => microns(word)) else -microns(upper))
  high = size + microns(upper)
  if words[0] == "+" { Range { low, high } } else { Range { low: -high, high: -low } }
}

test "a planner who adds up the printed rows gets the printed worst case" (sketch: Sketch) {
  for lines in sections(sketch.plan()) {
    worst = lines.first_where(line => line.starts_with("worst case")) else continue
    rows = lines.filter(line => line.starts_with("+ ") or line.starts_with("- ")).map(row_range)
    low = rows.sum(row => row.low)
    high = rows.sum(row => row.high)
    expect worst == "worst case {millimeters(low)} to {millimeters(high)}"
  }
}

// Returns the word that comes before `next` in the last line about a requirement, as a length.
fn amount_before(next: Str, lines: [Text]) -> Int? {
  words = lines[lines.size - 1].trim_suffix(".").words().list()
  microns(words[(try words.find(next)) - 1])
}

fn passes(plan: Plan, at: Int) -> Bool {
  model.verdict(plan, model.requirements(plan)[at]) == "PASS"
}

fn with_looser_step(take plan: Plan, step: Int, amount: Int) -> Plan {
  plan.steps[step].dimension.upper += amount
  plan.steps[step].dimension.lower -= amount
  plan
}

test "any step of a chain can be loosened by the amount to spare, and no more" (sketch: Sketch) {
  plan = sketch.plan()
  for at, lines in sections(plan) {
    if not passes(plan, at) { continue }
    spare = amount_before("to", lines) else panic("a chain that passes has an amount to spare")
    for step in model.measure(plan, model.requirements(plan)[at]).steps() {
      expect passes(with_looser_step(plan, step, spare), at)
      expect not passes(with_looser_step(plan, step, spare + 1), at)
    }
  }
}

// The requirement with limits that give way so much, unless that makes a removal's negative.
fn widened(requirement: Requirement, below: Int, above: Int) -> Requirement? {
  match requirement {
    :need(need) => {
      var wider = copy need
      wider.dimension.upper += above
      wider.dimension.lower -= below
      :need(wider)
    }
    :removal(removal) if below > removal.least => none
    :removal(removal) => :removal(Removal {
      ..removal,
      least: removal.least - below,
      most: removal.most.map(most => most + above),
    })
  }
}

test "limits that give way by the amounts short and long are just enough" (sketch: Sketch) {
  plan = sketch.plan()
  for at, lines in sections(plan) {
    if not lines[0].starts_with("EXCEEDS") { continue }
    short = amount_before("short", lines) else 0
    long = amount_before("long", lines) else 0
    for (below, above) in [(short, long), (max(short - 1, 0), long), (short, max(long - 1, 0))] {
      wider = widened(model.requirements(plan)[at], below, above) else continue
      expect (model.verdict(plan, wider) == "PASS") == (below == short and above == long)
    }
  }
}
