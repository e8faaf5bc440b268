// Compares the sizes with those that elimination gives, with one unknown for each step.
import ./length { Dimension }
import ./model
import ./parser
import ./samples { Sketch }

// The steps' sizes times their factors add up to `total`.
data Equation { factors: List<Int>, total: i128 }

fn Equation.less(self, other: Equation, times: Int) -> Equation {
  Equation {
    factors: List.filled_by(@factors.size, at => @factors[at] - times * other.factors[at]),
    total: @total - times * other.total,
  }
}

// Each row has a factor of 1 for the step that's its key, and no other row has that step.
data System { rows: Map<Int, Equation> = Map() }

// An equation is skipped if the rows already fix its left side.
fn System.add(edit self, take equation: Equation) {
  for step, row in @rows { equation = equation.less(row, equation.factors[step]) }
  pivot = equation.factors.find_where(factor => factor != 0) else return
  expect equation.factors[pivot].abs() == 1
  if equation.factors[pivot] < 0 { equation = equation.less(equation, 2) }
  for step in @rows.keys() {
    row = @rows.get(step) else panic("it's a key")
    @rows[step] = row.less(equation, row.factors[pivot])
  }

  @rows[pivot] = equation
}

fn System.size(self, step: Int) -> i128? {
  row = try @rows.get(step)
  if row.factors.count(factor => factor != 0) == 1 { row.total } else { none }
}

fn aim(plan: Plan, requirement: Requirement) -> Equation? {
  distance = model.measure(plan, requirement)
  worst = try distance.worst_case(plan)
  factors = List.filled_by(plan.steps.size, at => distance.factor(at))
  var nominal: i128 = 0
  for at, step in plan.steps { nominal += i128(step.dimension.nominal) * factors[at] }

  // A need starts at its lower limit, and is lengthened while that leaves as much room above.
  limits = model.limits(requirement)
  var low = limits.low
  if requirement is :need(_) and limits.high is some(high) {
    low -= worst.width()
    while low + 1 - limits.low <= high - (low + 1 + worst.width()) { low += 1 }
  }

  Equation { factors, total: nominal + low - worst.low }
}

// Returns each step's size, or none where it's left open.
fn expected_sizes(plan: Plan) -> List<i128?> {
  var system = System {}
  for at, step in plan.steps {
    if step.is_unknown { continue }
    factors = List.filled_by(plan.steps.size, each => if each == at { 1 } else { 0 })
    system.add(Equation { factors, total: step.dimension.nominal })
  }

  for requirement in model.requirements(plan) {
    if aim(plan, requirement) is some(equation) { system.add(equation) }
  }

  List.filled_by(plan.steps.size, at => system.size(at))
}

fn can_write(size: i128?, dimension: Dimension) -> Bool {
  size is some(found) and found >= 0 and found + dimension.upper >= 0
}

// Writes in each size that's refused in turn, as a planner might, until the rest are found.
test "the sizes and refusals are those that elimination gives" (
  sketch: Sketch,
  is_unknown: [Bool; 16],
) {
  var plan = sketch.plan()
  all = each(true, false)
  for at in 0..plan.steps.size { plan.steps[at].is_unknown = all or is_unknown[at] }
  loop {
    sizes = expected_sizes(plan)
    read = parser.parse(samples.text_of(plan))
    refused = List
        .filled_by(sizes.size, at => Int(at))
        .first_where(at => not can_write(sizes[at], plan.steps[at].dimension)) else {
      for at, size in sizes {
        plan.steps[at].dimension.nominal = Int(size else panic("it was found"))
        plan.steps[at].is_unknown = false
      }

      expect solve(read) == plan
      return
    }

    expect solve(read) fails Unsolved { .. }
    _ = solve(read) catch e {
      expect e.step == read.steps[refused]
      expect sizes[refused] == if e.reason is :unwritable(size, _) { size } else { none }
    }

    plan.steps[refused].is_unknown = false
  }
}

fn sizes_of(lines: Str) -> List<Int> {
  solve(parser.parse("surfaces a b c\n{lines}")).steps.map(step => step.dimension.nominal)
}

test "of two micrometers that are equally near, the dimension gets the shorter" {
  expect sizes_of("cut 10 b from a ? +0.001/0\nneed a to b 5 ±0.1") == [4_999]
  expect sizes_of("cut 10 b from a ? ±0\nneed b to a 5 +0.001/0") == [5_000]

  // Here a larger size makes the dimension shorter.
  expect sizes_of("stock c from a 9 ±0\ncut 10 b from c ? ±0\nneed a to b 5 +0.001/0")
    == [9_000, 4_000]
}

test "a need comes before a removal wherever it's written, and an aim with no chain is skipped" {
  expect sizes_of("""
    faces right b
    stock b from a 10 ±0
    cut 10 b from a ? ±0 removing 1
    need b to c 3 ±0
    need a to b 8 ±0
    need a to b 7 ±0
    """)
    == [10_000, 8_000]
}
