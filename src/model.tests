// Works out a requirement by plain algebra, for the tests to compare with. It knows nothing of
// versions or trails. It keeps each surface's position as a sum of unknowns, and subtracts.
import ./length { Dimension, Limits, Range }
import ./plan { Plan, Removal, Requirement, Surface }

// A surface of the blank, plus each step's size times its factor, which is -1, 0 or 1.
pub data Position { origin: Surface, factors: List<Int> }

// How far `right` lies to the right of `left`.
pub data Distance { left: Position, right: Position }

// Where each surface lies once `time` steps are done.
pub fn positions(plan: Plan, time: Int) -> List<Position> {
  var places = List.filled_by(plan.surfaces.size, origin => Position {
    origin,
    factors: List.filled(plan.steps.size, 0),
  })

  for at, step in plan.steps[..time] {
    var position = copy places[step.datum]
    position.factors[at] = if step.surface > step.datum { 1 } else { -1 }
    places[step.surface] = position
  }

  places
}

pub fn requirements(plan: Plan) -> List<Requirement> {
  plan.needs.map(need => Requirement.need(need))
    + plan.removals.map(each => Requirement.removal(each))
}

pub fn measure(plan: Plan, requirement: Requirement) -> Distance {
  finished = positions(plan, plan.steps.size)
  match requirement {
    :need(need) => Distance { left: finished[need.left], right: finished[need.right] }
    :removal(removal) => {
      moved = shift(plan, removal.cut)
      if removal.faces is :left { moved } else { Distance { left: moved.right, right: moved.left } }
    }
  }
}

// Where a step's surface lies just after it, less where it lay just before.
pub fn shift(plan: Plan, at: Int) -> Distance {
  surface = plan.steps[at].surface
  Distance { left: positions(plan, at)[surface], right: positions(plan, at + 1)[surface] }
}

// How much the dimension grows when that step's size does.
pub fn Distance.factor(self, step: Int) -> Int { @right.factors[step] - @left.factors[step] }

// The steps that affect the dimension: back from the left end, and then forward to the right one.
pub fn Distance.steps(self) -> List<Int> {
  used = List.filled_by(@left.factors.size, at => Int(at)).filter(at => @factor(at) != 0)
  used.filter(at => @left.factors[at] != 0).reversed() + used.filter(at => @right.factors[at] != 0)
}

pub fn Distance.shared_count(self) -> Int {
  List.filled_by(@left.factors.size, at => @left.factors[at] * @right.factors[at]).sum()
}

// Returns none if the dimension depends on where the blank's surfaces happened to lie.
pub fn Distance.worst_case(self, plan: Plan) -> Range? {
  if @left.origin != @right.origin { return none }
  var total = Range { low: 0, high: 0 }
  for at, step in plan.steps {
    size = step.dimension
    ends =
      [size.lower, size.upper].map(deviation => { @factor(at) * (i128(size.nominal) + deviation) })
    total.low += min(ends[0], ends[1])
    total.high += max(ends[0], ends[1])
  }

  total
}

pub fn limits(requirement: Requirement) -> Limits {
  match requirement {
    :need(need) => {
      size = need.dimension
      Limits { low: i128(size.nominal) + size.lower, high: i128(size.nominal) + size.upper }
    }
    :removal(removal) => Limits { low: removal.least, high: removal.most.map(most => i128(most)) }
  }
}

// How far a worst case passes each limit, which is negative if it doesn't.
fn overshoots(requirement: Requirement, worst: Range) -> (i128, i128?) {
  (limits(requirement).low - worst.low, limits(requirement).high.map(high => worst.high - high))
}

pub fn verdict(plan: Plan, requirement: Requirement) -> Str {
  worst = measure(plan, requirement).worst_case(plan) else return "NO CHAIN"
  (short, long) = overshoots(requirement, worst)
  if short <= 0 and (long else 0) <= 0 { "PASS" } else { "EXCEEDS" }
}

// Writes a length by moving its decimal point.
pub fn millimeters(microns: i128) -> Text {
  var digits = "{microns}".trim_prefix("-").pad_start(4, '0')
  digits.insert(digits.size - 3, ".")
  if microns < 0 { "-{digits}" } else { digits }
}

pub fn tolerance(size: Dimension) -> Text {
  if i128(size.upper) == -i128(size.lower) { return "±{millimeters(size.upper)}" }
  [size.upper, size.lower]
    .map(deviation => "{if deviation > 0 { "+" } else { "" }}{millimeters(deviation)}")
    .join("/")
}

pub fn size(dimension: Dimension) -> Text {
  "{millimeters(dimension.nominal)} {tolerance(dimension)}"
}

// The size that's shown for two limits. They close in on it a micrometer at a time, the high one
// first.
pub fn middle(limits: Range) -> Dimension {
  var low = limits.low, high = limits.high
  while low < high {
    high -= 1
    if low < high { low += 1 }
  }

  Dimension { nominal: Int(low), upper: Int(limits.high - low), lower: Int(limits.low - low) }
}

pub fn range(lengths: Range) -> Text { "{millimeters(lengths.low)} to {millimeters(lengths.high)}" }

pub fn allowed(requirement: Requirement) -> Text {
  Limits { low, high } = limits(requirement)
  if high is some(most) { range(Range { low, high: most }) } else { "{millimeters(low)} or more" }
}

// How many cuts a surface has had once `time` steps are done.
pub fn cut_count(plan: Plan, surface: Surface, time: Int) -> Int {
  plan.steps[..time].count(step => step.surface == surface and step.source is :cut(_))
}

pub fn version_name(plan: Plan, surface: Surface, time: Int) -> Text {
  "{plan.surfaces[surface]} v{cut_count(plan, surface, time)}"
}

pub fn step_name(plan: Plan, at: Int) -> Text {
  if plan.steps[at].source is :cut(operation) { "op {operation}" } else { "stock" }
}

pub fn Distance.caption(self, plan: Plan, at: Int) -> Text {
  "{if @factor(at) > 0 { "+" } else { "-" }} {step_name(plan, at)}"
}

pub fn Distance.cancellation(self) -> Text? {
  if @shared_count() == 0 { return none }
  "{@shared_count().with_noun("shared step cancels", "shared steps cancel")}."
}

// When a removal's left version exists, and when its right one does. The older is on the outside.
pub fn times(removal: Removal) -> List<Int> {
  if removal.faces is :left {
    [removal.cut, removal.cut + 1]
  } else {
    [removal.cut + 1, removal.cut]
  }
}

pub fn title(plan: Plan, requirement: Requirement) -> Text {
  match requirement {
    :need(need) => {
      ends = [need.left, need.right].map(end => plan.surfaces[end]).join(" to ")
      if need.name == "" { ends } else { "{need.name} ({ends})" }
    }
    :removal(removal) => {
      surface = plan.steps[removal.cut].surface
      ends = times(removal).map(time => version_name(plan, surface, time))
      "removal by {step_name(plan, removal.cut)} ({ends.join(" to ")})"
    }
  }
}

pub fn explanation(plan: Plan, requirement: Requirement) -> Text {
  distance = measure(plan, requirement)
  worst = distance.worst_case(plan) else {
    ends = [distance.left, distance.right].map(end => version_name(plan, end.origin, 0))
    return "Nothing ties {ends[0]} to {ends[1]}."
  }

  (short, long) = overshoots(requirement, worst)
  match long {
    some(over) if over > 0 and short > 0 =>
      "It could be {millimeters(short)} short or {millimeters(over)} long."
    some(over) if over > 0 => "It could be {millimeters(over)} long."
    _ if short > 0 => "It could be {millimeters(short)} short."
    else => "It has {millimeters(-max(short, long else short))} to spare."
  }
}

pub fn summary(plan: Plan) -> Text {
  verdicts = requirements(plan).map(requirement => verdict(plan, requirement))
  counts = ["PASS", "EXCEEDS", "NO CHAIN"].map(word => verdicts.count(each => each == word))
  total = verdicts.size.with_noun("requirement", "requirements")
  "{total}: {counts[0]} passing, {counts[1]} exceeding, {counts[2]} with no chain."
}

// Why a plan can't be machined, and the step whose line the message begins with.
pub data Refusal { step: Int, message: Text }

pub fn refusal(plan: Plan) -> Refusal? {
  shift_refusal(plan) else order_refusal(plan) else miss_refusal(plan)
}

fn shift_refusal(plan: Plan) -> Refusal? {
  shifts = List.filled_by(plan.steps.size, at => {
    if plan.steps[at].source is :stock { none } else { shift(plan, at).worst_case(plan) }
  })

  indexes = List.filled_by(plan.steps.size, at => Int(at))
  for at, step in plan.steps {
    worst = shifts[at] else continue
    cuts = indexes[..=at].filter(cut => plan.steps[cut].surface == step.surface)
    left = cuts.first_where(cut => shifts[cut] is some(moved) and moved.low < 0)
    right = cuts.first_where(cut => shifts[cut] is some(moved) and moved.high > 0)
    facing = plan.facings.get(step.surface)
    is_refused = match facing?.direction {
      some(:left) => left == at
      some(:right) => right == at
      none => left is not none and right is not none
    }

    if not is_refused { continue }

    lines = shift(plan, at).steps().sorted().map(each => "{plan.steps[each].line}")
    var message = "line {step.line}: {step_name(plan, at)} on `{plan.surfaces[step.surface]}` "
    message.add("may find no metal, since a surface can only move one way. ")
    message.add("Its shift to the right is {range(worst)}, which adds up from lines ")
    message.add("{lines[..lines.size - 1].join(", ")} and {lines[lines.size - 1]}.")
    if left is some(cut) and cut < at {
      message.add(" The cut on line {plan.steps[cut].line} goes left.")
    }

    if right is some(cut) and cut < at {
      message.add(" The cut on line {plan.steps[cut].line} goes right.")
    }

    if facing is some(side) {
      message.add(" The surface faces {side.direction.name}, as line {side.line} says.")
    }

    return Refusal { step: at, message }
  }

  none
}

fn order_refusal(plan: Plan) -> Refusal? {
  finished = positions(plan, plan.steps.size)
  var named = List<Surface>()
  for need in plan.needs { named += [need.left, need.right] }
  named.sort()
  for right in named {
    left = named.last_where(
      each => each < right and finished[each].origin == finished[right].origin
    ) else continue
    distance = Distance { left: finished[left], right: finished[right] }
    if distance.worst_case(plan) is some(worst) and worst.high < 0 {
      at = plan.steps.find_last_where(step => step.surface == left or step.surface == right)
        else panic("only a step can tie two surfaces")
      message = "line {plan.steps[at].line}: `{plan.surfaces[right]}` is listed after "
        + "`{plan.surfaces[left]}`, but ends up left of it on every part"
      return Refusal { step: at, message }
    }
  }

  none
}

fn miss_refusal(plan: Plan) -> Refusal? {
  for at, step in plan.steps {
    if step.source is :stock { continue }
    reason = end_reason(plan, at) else growth_reason(plan, at) else continue
    return Refusal { step: at, message: "line {step.line}: {step_name(plan, at)} {reason}" }
  }

  none
}

fn end_reason(plan: Plan, at: Int) -> Text? {
  step = plan.steps[at]
  name = plan.surfaces[step.surface]
  if passed_end(plan, at, positions(plan, at)[step.datum]) is some(end) {
    return "on `{name}` is measured from `{plan.surfaces[step.datum]}`, which lies beyond {end}, on every part"
  }

  end = try passed_end(plan, at, positions(plan, at + 1)[step.surface])
  "puts `{name}` beyond {end}, on every part"
}

// Names the end that `place` is always beyond, once `time` steps are done.
fn passed_end(plan: Plan, time: Int, place: Position) -> Text? {
  places = positions(plan, time)
  last = places.size - 1
  if plan.facings.get(0)?.direction is some(:left) and is_backward(plan, places[0], place) {
    return "the left end, `{plan.surfaces[0]}`"
  }

  if plan.facings.get(last)?.direction is some(:right) and is_backward(plan, place, places[last]) {
    return "the right end, `{plan.surfaces[last]}`"
  }

  none
}

fn is_backward(plan: Plan, left: Position, right: Position) -> Bool {
  Distance { left, right }.worst_case(plan) is some(worst) and worst.high < 0
}

fn growth_reason(plan: Plan, at: Int) -> Text? {
  surface = plan.steps[at].surface
  side = (try plan.facings.get(surface)).direction
  if shift(plan, at).worst_case(plan) is not none { return none }

  made = positions(plan, at + 1)[surface]
  for time in reverse 0..at {
    distance = Distance { left: positions(plan, time)[surface], right: made }
    worst = distance.worst_case(plan) else continue
    growth = if side is :right { worst.high } else { -worst.low }
    if growth <= 0 { return none }
    return "may find no metal, since `{version_name(plan, surface, at + 1)}` could lie "
      + "{millimeters(growth)} {side.name} of the earlier `{version_name(plan, surface, time)}`, "
      + "which is the way that it faces"
  }

  none
}
