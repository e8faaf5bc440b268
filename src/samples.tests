// Builds plans for generated tests. There are few surfaces, so that they're often cut again.
import ./length { Dimension }
import ./plan { Plan, Requirement, Step }

pub type Place = Int where 0 <= it <= 4
pub type Deviation = Int where -20 <= it <= 20

pub data Span { from: Place, to: Place, upper: Deviation, lower: Deviation } where from != to

// Sizes are as if the surfaces were a millimeter apart, so a verdict turns on the deviations.
fn Span.dimension(self, scale: Int) -> Dimension {
  Dimension {
    nominal: (@to - @from).abs() * 1000,
    upper: max(@upper, @lower) * scale,
    lower: min(@upper, @lower) * scale,
  }
}

pub fn plan_of(cuts: [Span], needs: [Span]) -> Plan {
  var steps = List<Step>()
  for at, cut in cuts {
    steps.push(Step {
      source: :cut("{10 * (at + 1)}"),
      surface: cut.to,
      datum: cut.from,
      dimension: cut.dimension(1),
    })
  }

  requirements = needs.map(need => Requirement {
    name: "",
    left: min(need.from, need.to),
    right: max(need.from, need.to),
    dimension: need.dimension(3),
  })

  Plan { title: "Sample", surfaces: ["a", "b", "c", "d", "e"], steps, requirements }
}
