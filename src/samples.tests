// Builds plans for generated tests. There are few surfaces, so that they're often cut again.
import ./length { Dimension, Range }
import ./model
import ./plan { Direction, Facing, Need, Plan, Removal, Step }

pub type Place = Int where 0 <= it <= 4
pub type Deviation = Int where -20 <= it <= 20

pub data Span { from: Place, to: Place, upper: Deviation, lower: Deviation } where from != to

// Sizes are as if the surfaces were a millimeter apart, so a verdict turns on the deviations.
fn Span.dimension(self, scale: Int) -> Dimension {
  Dimension {
    nominal: (@to - @from).abs() * 1000,
    upper: max(@upper, @lower) * scale,
    lower: min(@upper, @lower) * scale,
  }
}

pub fn plan_of(cuts: [Span], spans: [Span]) -> Plan {
  var steps = List<Step>()
  for at, cut in cuts {
    steps.push(Step {
      line: at + 3,  // as `text_of` writes it
      source: :cut("{10 * (at + 1)}"),
      surface: cut.to,
      datum: cut.from,
      dimension: cut.dimension(1),
    })
  }

  needs = spans.map(need => Need {
    name: "",
    left: min(need.from, need.to),
    right: max(need.from, need.to),
    dimension: need.dimension(3),
  })

  Plan { title: "Sample", surfaces: ["a", "b", "c", "d", "e"], steps, needs }
}

// How far a requirement's limit is beyond its worst case, in micrometers. It's near zero, so that
// long chains pass as often as they exceed, and are seldom centered.
type Slack = Int where -3 <= it <= 9

// Some characters are in the picture's font, and a browser takes the rest from wider ones.
pub table Letter | text: Str {
  ascii          | "x"
  latin          | "Ø"
  greek          | "α"
  cyrillic       | "Ж"
  chinese        | "面"
  circled        | "①"
  unit           | "℃"
  emoji          | "✅"
  numeral        | "Ⅷ"
  inuktitut      | "ᙱ"
}

// A name has this many letters more than it needs.
data Padding { size: Int, letter: Letter } where 0 <= size <= 40

data Allowance { below: Slack, above: Slack? }
data Cut { span: Span, is_stock: Bool, offset: Deviation, name: Padding, removal: Allowance? }
data Wish { span: Span, below: Slack, above: Slack, name: Padding? }

// A plan with all that a planner can write: stock, sides, removals, uneven tolerances, and names of
// any length.
pub data Sketch {
  title: Padding,
  surfaces: [Padding; 5],
  sides: [Direction?; 5],
  cuts: List<Cut>,
  needs: [Wish; 3],
}

fn Padding.after(self, start: Str) -> Text { start + @letter.text.repeat(@size) }

pub fn Sketch.plan(self) -> Plan { @with_needs_aimed(@with_removals(@unaimed_plan())) }

// The same, without the cuts that would get it refused.
pub fn Sketch.machinable_plan(self) -> Plan {
  var plan = @unaimed_plan()
  while model.refusal(plan) is some(refusal) { plan = without_step(plan, refusal.step) }
  @with_needs_aimed(@with_removals(plan))
}

fn Sketch.unaimed_plan(self) -> Plan {
  cuts = @cuts.first_items(16)
  var plan = plan_of(cuts.map(cut => cut.span), @needs.map(need => need.span))
  plan.title = @title.after("Part")
  for at, name in @surfaces { plan.surfaces[at] = name.after(plan.surfaces[at]) }

  for at, cut in cuts {
    operation = cut.name.after("{at / 2}")
    plan.steps[at].source = if cut.is_stock and can_be_stock(plan, at) {
      :stock
    } else {
      :cut(operation)
    }

    plan.steps[at].dimension.nominal += cut.offset
  }

  with_sides(plan, @sides)
}

// Each side gets a line of its own, before the steps.
fn with_sides(take plan: Plan, sides: [Direction?]) -> Plan {
  for surface, side in sides {
    direction = side else continue
    plan.facings[surface] = Facing { direction, line: 3 + plan.facings.size }
  }

  count = plan.facings.size
  for edit step in plan.steps { step.line += count }
  plan
}

fn Sketch.with_needs_aimed(self, take plan: Plan) -> Plan {
  for at, need in @needs {
    plan.needs[at].name = need.name.map(name => name.after("press fit")) else ""
    plan.needs[at].dimension = need.aimed(plan, plan.needs[at])
  }

  plan
}

fn Sketch.with_removals(self, take plan: Plan) -> Plan {
  for at in 0..plan.steps.size {
    allowance = @cuts[at].removal else continue
    facing = plan.facings.get(plan.steps[at].surface) else continue
    if plan.steps[at].source is :stock { continue }
    plan.removals.push(allowance.aimed(plan, Removal {
      cut: at,
      faces: facing.direction,
      least: 0,
      most: none,
    }))
  }

  plan
}

fn Allowance.aimed(self, plan: Plan, removal: Removal) -> Removal {
  worst = model.measure(plan, :removal(removal)).worst_case(plan) else Range { low: 100, high: 200 }
  least = max(Int(worst.low) - @below, 0)
  Removal { ..removal, least, most: @above.map(above => max(least, Int(worst.high) + above)) }
}

// The parser refuses stock that follows a cut, or that moves a surface which is in use.
fn can_be_stock(plan: Plan, at: Int) -> Bool {
  surface = plan.steps[at].surface
  plan.steps[..at].all(earlier => {
    earlier.source is :stock and earlier.surface != surface and earlier.datum != surface
  })
}

fn Wish.aimed(self, plan: Plan, requirement: Need) -> Dimension {
  worst = model.measure(plan, :need(requirement)).worst_case(plan) else return requirement.dimension
  nominal = requirement.dimension.nominal
  lower = Int(worst.low) - @below - nominal
  Dimension { nominal, lower, upper: max(lower, Int(worst.high) + @above - nominal) }
}

// Sizes of a few micrometers, so that versions often overlap, just touch, or pass each other.
type Tiny = Int where 0 <= it <= 6

data CloseCut { from: Place, to: Place, size: Tiny, is_loose: Bool, is_stock: Bool }
  where from != to

// A plan that's likely to have faults.
pub data Tangle { sides: [Direction?; 5], cuts: [CloseCut; 14], needs: [Span; 2] }

pub fn Tangle.plan(self) -> Plan {
  var plan =
    plan_of(@cuts.map(cut => Span { from: cut.from, to: cut.to, upper: 0, lower: 0 }), @needs)
  for at, cut in @cuts {
    plan.steps[at].dimension = Dimension {
      nominal: cut.size,
      upper: if cut.is_loose { 1 } else { 0 },
      lower: 0,
    }

    if cut.is_stock and can_be_stock(plan, at) { plan.steps[at].source = :stock }
  }

  with_sides(plan, @sides)
}

// The same steps, on a part whose first and last surfaces are its ends. Its need is between those,
// so that the order of the others doesn't get it refused first.
pub fn Tangle.plan_with_ends(self) -> Plan {
  var sides = @sides
  sides[0] = :left
  sides[4] = :right
  Tangle { ..self, sides, needs: [Span { from: 0, to: 4, upper: 0, lower: 0 }; 2] }.plan()
}

// The same sizes, but only the three middle surfaces are cut, and mostly from the outer two.
// Nothing ties those, so a surface is often tied to an earlier version and not to the one just
// before.
pub fn Tangle.plan_with_loose_datums(self) -> Plan {
  var cuts = @cuts
  for edit cut in cuts {
    to = 1 + cut.to % 3
    cut = CloseCut {
      ..cut,
      to,
      from: if cut.from == to { 0 } else if cut.from == 3 { 4 } else { cut.from },
    }
  }

  Tangle { ..self, cuts, needs: [Span { from: 0, to: 4, upper: 0, lower: 0 }; 2] }.plan()
}

pub fn without_step(take plan: Plan, at: Int) -> Plan {
  var removals = replace(edit plan.removals, []).filter(removal => removal.cut != at)
  for edit removal in removals {
    if removal.cut > at { removal.cut -= 1 }
  }

  plan.steps.remove(at)
  for edit step in plan.steps[at..] { step.line -= 1 }
  plan.removals = removals
  plan
}

// Writes a plan as a planner would. `wants_limits` picks the steps, and then the needs, that are
// written as LOW..HIGH if they can be.
pub fn text_of(plan: Plan, wants_limits: [Bool] = []) -> Text {
  names = plan.surfaces
  var lines: List<Text> = ["part {plan.title}", "surfaces {names.join(" ")}"]
  for surface, facing in plan.facings {
    lines.push("faces {facing.direction.name} {names[surface]}")
  }

  for at, step in plan.steps {
    start: Text = if step.source is :cut(operation) { "cut {operation}" } else { "stock" }
    size: Text = if step.is_unknown {
      "? {model.tolerance(step.dimension)}"
    } else {
      size_text(step.dimension, wants_limits.get(at) == true)
    }

    lines.push(
      "{start} {names[step.surface]} from {names[step.datum]} {size}{removal_text(plan, at)}"
    )
  }

  for at, need in plan.needs {
    size = size_text(need.dimension, wants_limits.get(plan.steps.size + at) == true)
    name: Text = if need.name.is_empty() { "" } else { " as {need.name}" }
    lines.push("need {names[need.left]} to {names[need.right]} {size}{name}")
  }

  lines.join("\n")
}

fn size_text(dimension: Dimension, wants_limits: Bool) -> Text {
  Range { low, high } = dimension.range()
  if not wants_limits or low < 0 { return model.size(dimension) }
  "{model.millimeters(low)}..{model.millimeters(high)}"
}

// Returns the plan with the sizes that are shown for the limits that `text_of` writes.
pub fn as_shown(take plan: Plan, wants_limits: [Bool]) -> Plan {
  for at in 0..plan.steps.size {
    if plan.steps[at].is_unknown { continue }
    plan.steps[at].dimension = shown(plan.steps[at].dimension, wants_limits[at])
  }

  for at in 0..plan.needs.size {
    plan.needs[at].dimension = shown(plan.needs[at].dimension, wants_limits[plan.steps.size + at])
  }

  plan
}

fn shown(dimension: Dimension, wants_limits: Bool) -> Dimension {
  if wants_limits and dimension.range().low >= 0 {
    model.middle(dimension.range())
  } else {
    dimension
  }
}

fn removal_text(plan: Plan, at: Int) -> Text {
  removal = plan.removals.first_where(each => each.cut == at) else return ""
  " removing {model.allowed(:removal(removal)).trim_suffix(" or more")}"
}
