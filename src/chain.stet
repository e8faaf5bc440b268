// Finds the chain of steps between two finished surfaces, and adds up its worst case.
import ./history { History, Version }
import ./length { Range }
import ./plan { Plan, Requirement }

pub type Side = left | right

// A step behind one side of a requirement. It `adds` if a larger size lengthens the requirement.
pub data Link { step: Size, side: Side, adds: Bool }

// The links run back in time from the finished part. The origins are where the two sides' trails
// end, which is where they meet or else on two surfaces of the blank that nothing ties together.
pub data Chain { links: List<Link>, left_origin: Version, right_origin: Version }

pub fn trace(plan: Plan, history: History, requirement: Requirement) -> Chain {
  var left = history.finished[requirement.left], right = history.finished[requirement.right]
  var links = List<Link>()

  // Going back from the newer side, neither can pass the version where they meet. Stopping there is
  // what cancels the steps that they share.
  while left.born != right.born {
    side: Side = if left.born > right.born { :left } else { :right }
    at = max(left.born, right.born) - 1
    goes_right = plan.steps[at].surface > plan.steps[at].datum
    links.push(Link { step: at, side, adds: goes_right == (side is :right) })
    match side {
      :left => left = history.measurements[at].datum
      :right => right = history.measurements[at].datum
    }
  }

  Chain { links, left_origin: left, right_origin: right }
}

pub fn Chain.is_connected(self) -> Bool { @left_origin == @right_origin }

// Returns the least and the most that the links can add up to.
pub fn worst_case(plan: Plan, links: [Link]) -> Range {
  var total = Range { low: 0, high: 0 }
  for link in links {
    size = plan.steps[link.step].dimension.range()
    total = if link.adds {
      Range { low: total.low + size.low, high: total.high + size.high }
    } else {
      Range { low: total.low - size.high, high: total.high - size.low }
    }
  }

  total
}

// Returns the links in the order that leads from the left surface to the right one.
pub fn Chain.path(self) -> List<Link> {
  @links.filter(link => link.side is :left) + @links.filter(link => link.side is :right).reversed()
}

// Counts the steps that move both sides alike, and so aren't in the chain.
pub fn Chain.canceled_steps(self, history: History) -> Int {
  var count = 0, version = @left_origin
  while version.born > 0 {
    count += 1
    version = history.measurements[version.born - 1].datum
  }

  count
}
