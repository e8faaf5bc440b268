// Finds the chain of steps between two versions of surfaces, and adds up its worst case.
import ./history {
  History, Version, distance, is_history_of, is_real, is_requirement_end, origin_of, stays_put,
}
import ./length { Range }
import ./machining { Part, are_tied, is_in_tolerance, measured, origin_at, size_of }
import ./plan { Direction, Plan, Requirement, Step, is_about }

// A step on the left or the right `trail`. It `adds` if a larger size lengthens the requirement.
pub data Link { step: Size, trail: Direction, adds: Bool }

// The links run back in time, on a trail from each of the two ends. The origins are where the
// trails stop: where they meet, or else on two surfaces of the blank that nothing ties together.
pub data Chain {
  links: List<Link>,
  left_end: Version,
  right_end: Version,
  left_origin: Version,
  right_origin: Version,
}

pub fn trace(plan: Plan, tracked: History, requirement: Requirement) -> Chain {
  proved require is_history_of(plan, tracked) and is_about(plan, requirement)
  claim terminates
  claim result.is_connected() == are_tied(plan, requirement)
  claim runs_back(plan.steps, result.links)
  claim joins_the_ends(plan, requirement, result) and has_trails(tracked, result)
  claim if not result.is_connected() { ends_on_the_blank(plan, requirement, result) }

  // On any part at all, what's measured is the sum of the chain's steps and nothing else.
  claim if result.is_connected() {
    every part: Part {
      measured(plan, part, requirement) == stack(result.links, part)
    }
  }

  (left, right) = history.ends(plan, tracked, requirement)
  between(plan, tracked, left, right)
}

// Finds the chain between any two versions, with `from` as its left end.
pub fn between(plan: Plan, tracked: History, from: Version, to: Version) -> Chain {
  proved require is_history_of(plan, tracked)
  proved require is_real(plan.steps, from) and is_real(plan.steps, to)
  claim terminates
  claim runs_back(plan.steps, result.links)
  claim result.left_end == from and result.right_end == to and has_trails(tracked, result)
  claim result.is_connected() == (origin_of(plan.steps, from) == origin_of(plan.steps, to))
  claim if result.is_connected() {
    every part: Part {
      distance(plan.steps, part, from, to) == stack(result.links, part)
    }
  } else {
    result.left_origin.surface == origin_of(plan.steps, from)
      and result.right_origin.surface == origin_of(plan.steps, to)
      and result.left_origin.number == 0
      and result.right_origin.number == 0
  }

  var left = from, right = to, links = List<Link>()

  // Going back on the newer trail, neither can pass the version where they meet. Stopping there is
  // what cancels the steps that they share.
  while left.born != right.born {
    decreases left.born + right.born
    invariant is_real(plan.steps, left) and is_real(plan.steps, right)
    invariant every link in links { link.step >= max(left.born, right.born) }
    invariant origin_of(plan.steps, left) == origin_of(plan.steps, from)
    invariant origin_of(plan.steps, right) == origin_of(plan.steps, to)
    invariant is_trail(tracked, on_trail(links, :left), from, left)
    invariant is_trail(tracked, on_trail(links, :right), to, right)
    invariant every part: Part {
      distance(plan.steps, part, from, to)
        == stack(links, part) + distance(plan.steps, part, left, right)
    }

    trail: Direction = if left.born > right.born { :left } else { :right }
    at = max(left.born, right.born) - 1
    goes_right = plan.steps[at].surface > plan.steps[at].datum
    links.push(Link { step: at, trail, adds: goes_right == (trail is :right) })
    proof stays_put(plan.steps, plan.steps[at].datum, at)
    match trail {
      :left => left = tracked.measurements[at].datum
      :right => right = tracked.measurements[at].datum
    }
  }

  Chain { links, left_end: from, right_end: to, left_origin: left, right_origin: right }
}

pub fn Link.sign(self) -> Str {
  if @adds { "+" } else { "-" }
}

pub fn Chain.is_connected(self) -> Bool { @left_origin == @right_origin }

// Returns the least and the most that the links can add up to.
pub fn worst_case(plan: Plan, links: [Link]) -> Range {
  proved require runs_back(plan.steps, links)
  claim result.low == links.sum(link => extreme(plan.steps, link, false))
  claim result.high == links.sum(link => extreme(plan.steps, link, true))

  var total = Range { low: 0, high: 0 }
  for link in links {
    size = plan.steps[link.step].dimension.range()
    total = if link.adds { total.plus(size) } else { total.minus(size) }
  }

  total
}

// Returns the links in the order that leads from the left surface to the right one.
pub fn Chain.path(self) -> List<Link> {
  claim result == on_trail(@links, :left) + on_trail(@links, :right).reversed()
  claim is_permutation(result, @links)

  @links.filter(link => link.trail is :left)
    + @links.filter(link => link.trail is :right).reversed()
}

// Counts the steps that move both ends alike, and so aren't in the chain.
pub fn Chain.canceled_steps(self, tracked: History) -> Int {
  @left_origin.depth(tracked.measurements)
}

// What the links add up to on one real part.
pub spec fn stack(links: [Link], part: Part) -> Int { links.sum(link => term(link, part)) }

spec fn term(link: Link, part: Part) -> Int {
  if link.adds { size_of(part, link.step) } else { -size_of(part, link.step) }
}

// The most that a link can contribute if `is_high`, and otherwise the least.
pub spec fn extreme(steps: [Step], link: Link, is_high: Bool) -> Int {
  step = steps.get(link.step) else return 0
  size = limit(step, link.adds == is_high)
  if link.adds { size } else { -size }
}

spec fn limit(step: Step, is_upper: Bool) -> Int {
  step.dimension.nominal + if is_upper { step.dimension.upper } else { step.dimension.lower }
}

// The links are the plan's steps, newest first, so none is counted twice.
pub spec fn runs_back(steps: [Step], links: [Link]) -> Bool {
  (every link in links { link.step < steps.size }) and every i in 0..links.size {
    every j in 0..i { links[j].step > links[i].step }
  }
}

pub spec fn on_trail(links: [Link], trail: Direction) -> [Link] {
  links.filter(link => link.trail == trail)
}

pub spec fn joins_the_ends(plan: Plan, requirement: Requirement, chain: Chain) -> Bool {
  is_requirement_end(plan, requirement, :left, chain.left_end)
    and is_requirement_end(plan, requirement, :right, chain.right_end)
}

// Each trail's links lead back from its end to its origin.
pub spec fn has_trails(tracked: History, chain: Chain) -> Bool {
  is_trail(tracked, on_trail(chain.links, :left), chain.left_end, chain.left_origin)
    and is_trail(tracked, on_trail(chain.links, :right), chain.right_end, chain.right_origin)
}

// The first link made `start`, each other one made the datum of the one before, and the last was
// measured from `end`.
pub spec fn is_trail(tracked: History, links: [Link], start: Version, end: Version) -> Bool {
  reached(tracked, links, start, links.size) == end and every at, link in links {
    link.step < tracked.measurements.size
      and tracked.measurements[link.step].made == reached(tracked, links, start, at)
  }
}

// The version that's `count` links back along a trail.
pub spec fn reached(tracked: History, links: [Link], start: Version, count: Int) -> Version {
  link = links.get(count - 1) else return start
  measurement = tracked.measurements.get(link.step) else return start
  measurement.datum
}

// The origins are the uncut surfaces that the two ends are measured from in the end.
pub spec fn ends_on_the_blank(plan: Plan, requirement: Requirement, chain: Chain) -> Bool {
  chain.left_origin.surface == origin_at(plan, requirement, :left)
    and chain.right_origin.surface == origin_at(plan, requirement, :right)
    and chain.left_origin.number == 0
    and chain.right_origin.number == 0
}

// No part that's made in tolerance is outside the worst case.
pub proof fn worst_case_holds(steps: [Step], links: [Link], part: Part) {
  require runs_back(steps, links) and is_in_tolerance(steps, part)
  claim links.sum(link => extreme(steps, link, false)) <= stack(links, part)
  claim stack(links, part) <= links.sum(link => extreme(steps, link, true))
}

// The part on which every link errs in the same direction, as far as it may.
pub spec fn unlucky_part(steps: [Step], links: [Link], is_high: Bool) -> Part {
  Part {
    blank: [],
    sizes: range_list(0, steps.size).map(at => {
      limit(steps[at], links.any(link => link.step == at and link.adds == is_high))
    }),
  }
}

// Each end of the worst case is reached by a part that's made in tolerance.
pub proof fn worst_case_is_reached(steps: [Step], links: [Link], is_high: Bool) {
  require runs_back(steps, links)

  spec part = unlucky_part(steps, links, is_high)
  claim is_in_tolerance(steps, part)
  claim stack(links, part) == links.sum(link => extreme(steps, link, is_high))

  sum_same(links, link => term(link, part), link => extreme(steps, link, is_high))
}
