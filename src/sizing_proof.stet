// Why the sizes that are found meet their aims. Nothing here is compiled.
part of sizing

// The number of the version that `surface` has once `time` steps are done.
spec fn node_at(plan: Plan, surface: Int, time: Int) -> Int {
  born = last_placed(plan.steps, surface, time)
  if born == 0 { surface } else { plan.surfaces.size + born - 1 }
}

spec fn end_node(plan: Plan, requirement: Requirement, direction: Direction) -> Int {
  end = requirement_end(plan, requirement, direction)
  node_at(plan, end.surface, end.time)
}

// Where the version with that number lies on one part.
spec fn place(plan: Plan, part: Part, number: Int) -> Int {
  at = number - plan.surfaces.size
  step = plan.steps.get(at) else return position(plan.steps, part, number, 0)
  position(plan.steps, part, step.surface, at + 1)
}

// How much farther to the right of its datum step `at` puts its surface.
spec fn step_move(plan: Plan, moves: Differences, at: Int) -> Int {
  step = plan.steps.get(at) else return 0
  moves.value(plan.surfaces.size + at) - moves.value(node_at(plan, step.datum, at))
}

spec fn end_move(plan: Plan, moves: Differences, requirement: Requirement) -> Int {
  moves.value(end_node(plan, requirement, :right)) - moves.value(end_node(plan, requirement, :left))
}

spec fn keeps_written(plan: Plan, moves: Differences, time: Int) -> Bool {
  time <= plan.steps.size and every at in 0..time {
    if not plan.steps[at].is_unknown {
      moves.is_fixed(node_at(plan, plan.steps[at].datum, at), plan.surfaces.size + at)
        and step_move(plan, moves, at) == 0
    }
  }
}

// The change moves two versions alike wherever their difference is fixed.
spec fn moves_together(plan: Plan, moves: Differences, change: Part) -> Bool {
  every a in 0..moves.count() {
    every b in 0..moves.count() {
      if moves.is_fixed(a, b) { place(plan, change, a) == place(plan, change, b) }
    }
  }
}

// The moves are fixed so as to take the requirement's worst case to its aim.
spec fn is_aimed(plan: Plan, moves: Differences, requirement: Requirement) -> Bool {
  are_tied(plan, requirement)
    and moves.is_fixed(end_node(plan, requirement, :left), end_node(plan, requirement, :right))
    and reaches_aim(plan, requirement, end_move(plan, moves, requirement))
}

spec fn reaches_aim(plan: Plan, requirement: Requirement, longer: Int) -> Bool {
  any least: Part {
    any most: Part {
      are_extremes(plan, requirement, least, most)
        and is_on_aim(
          requirement,
          measured(plan, least, requirement) + longer,
          measured(plan, most, requirement) + longer,
        )
    }
  }
}

// `sized` is step `at`, with the size that the moves call for.
spec fn follows(plan: Plan, moves: Differences, at: Int, sized: Step) -> Bool {
  step = plan.steps.get(at) else return false
  growth = sized.dimension.nominal - step.dimension.nominal
  step_move(plan, moves, at) == if step.surface > step.datum { growth } else { -growth }
}

spec fn is_moved(plan: Plan, solved: Plan, moves: Differences) -> Bool {
  fills_in(plan, solved) and every at, sized in solved.steps { follows(plan, moves, at, sized) }
}

// Each step of `twin` is as far from its size in `to` as that of `part` is from its size in `from`.
spec fn errs_alike(from: Plan, part: Part, to: Plan, twin: Part) -> Bool {
  twin.blank == part.blank and from.steps.size == to.steps.size and every at, step in from.steps {
    size_of(twin, at) - to.steps[at].dimension.nominal == size_of(part, at) - step.dimension.nominal
  }
}

spec fn twin_of(from: Plan, part: Part, to: Plan) -> Part {
  Part {
    blank: part.blank,
    sizes: range_list(0, min(from.steps.size, to.steps.size)).map(at => {
      size_of(part, at) - from.steps[at].dimension.nominal + to.steps[at].dimension.nominal
    }),
  }
}

// On a part that errs alike, the new sizes move each version by its amount, less its origin's.
proof fn version_moves(
  plan: Plan,
  solved: Plan,
  moves: Differences,
  part: Part,
  twin: Part,
  surface: Int,
  time: Int,
) {
  require is_moved(plan, solved, moves) and errs_alike(plan, part, solved, twin)
  require 0 <= time <= plan.steps.size
  decreases time
  claim position(solved.steps, twin, surface, time) - position(plan.steps, part, surface, time)
    == moves.value(node_at(plan, surface, time)) - moves.value(origin(plan.steps, surface, time))

  if time > 0 {
    step = plan.steps[time - 1]
    version_moves(
      plan,
      solved,
      moves,
      part,
      twin,
      if step.surface == surface { step.datum } else { surface },
      time - 1,
    )
  }
}

proof fn requirement_moves(
  plan: Plan,
  solved: Plan,
  moves: Differences,
  part: Part,
  twin: Part,
  requirement: Requirement,
) {
  require is_moved(plan, solved, moves) and errs_alike(plan, part, solved, twin)
  require is_about(plan, requirement) and are_tied(plan, requirement)
  claim measured(solved, twin, requirement)
    == measured(plan, part, requirement) + end_move(plan, moves, requirement)
  claim is_in_tolerance(solved.steps, twin) == is_in_tolerance(plan.steps, part)

  left = requirement_end(plan, requirement, :left)
  right = requirement_end(plan, requirement, :right)
  version_moves(plan, solved, moves, part, twin, left.surface, left.time)
  version_moves(plan, solved, moves, part, twin, right.surface, right.time)
}

// The extreme parts' twins are the extremes with the new sizes.
proof fn extremes_move(
  plan: Plan,
  solved: Plan,
  moves: Differences,
  requirement: Requirement,
  least: Part,
  most: Part,
) {
  require is_moved(plan, solved, moves)
    and is_about(plan, requirement)
    and are_tied(plan, requirement)
  require are_extremes(plan, requirement, least, most)

  spec longer = end_move(plan, moves, requirement)
  claim if is_on_aim(
    requirement,
    measured(plan, least, requirement) + longer,
    measured(plan, most, requirement) + longer,
  ) {
    meets_aim(solved, requirement)
  }

  requirement_moves(plan, solved, moves, least, twin_of(plan, least, solved), requirement)
  requirement_moves(plan, solved, moves, most, twin_of(plan, most, solved), requirement)
  prove every part: Part {
    if is_in_tolerance(solved.steps, part) {
      measured(plan, least, requirement)
        <= measured(solved, part, requirement) - longer
        <= measured(plan, most, requirement)
    }
  } by {
    requirement_moves(plan, solved, moves, twin_of(solved, part, plan), part, requirement)
  }
}

proof fn moves_meet_the_aim(
  plan: Plan,
  solved: Plan,
  moves: Differences,
  requirement: Requirement,
) {
  require is_moved(plan, solved, moves)
    and is_about(plan, requirement)
    and is_aimed(plan, moves, requirement)
  claim meets_aim(solved, requirement)

  spec longer = end_move(plan, moves, requirement)
  prove every least: Part {
    every most: Part {
      if are_extremes(plan, requirement, least, most)
          and is_on_aim(
            requirement,
            measured(plan, least, requirement) + longer,
            measured(plan, most, requirement) + longer,
          ) {
        meets_aim(solved, requirement)
      }
    }
  } by {
    if are_extremes(plan, requirement, least, most) {
      extremes_move(plan, solved, moves, requirement, least, most)
    }
  }
}

// If no size changes, each version stays with its origin.
proof fn stays_with_origin(steps: [Step], change: Part, surface: Int, time: Int) {
  require 0 <= time <= steps.size and every at in 0..steps.size { size_of(change, at) == 0 }
  decreases time
  claim position(steps, change, surface, time)
    == position(steps, change, origin(steps, surface, time), 0)

  if time > 0 {
    step = steps[time - 1]
    stays_with_origin(
      steps,
      change,
      if step.surface == surface { step.datum } else { surface },
      time - 1,
    )
  }
}

proof fn written_sizes_fix_all(plan: Plan, requirements: [Requirement]) {
  require every step in plan.steps { not step.is_unknown }
  require every requirement in requirements { is_about(plan, requirement) }
  claim every at in 0..requirements.size { is_skipped(plan, requirements, at) } by {
    // Both ends stay with the origin that they share.
    left = requirement_end(plan, requirements[at], :left)
    right = requirement_end(plan, requirements[at], :right)
    prove every change: Part {
      if is_free(plan, requirements, at, change) and are_tied(plan, requirements[at]) {
        measured(plan, change, requirements[at]) == 0
      }
    } by {
      if is_free(plan, requirements, at, change) {
        stays_with_origin(plan.steps, change, left.surface, left.time)
        stays_with_origin(plan.steps, change, right.surface, right.time)
      }
    }
  }
}
