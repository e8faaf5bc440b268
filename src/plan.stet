// A process plan, as the planner wrote it.
import ./length { Dimension, Limits }

// A surface's place in the plan's list, which runs from left to right along the axis.
pub type Surface = Size

pub type Direction = left | right

// The way that a surface looks, away from its metal, and the line that says so.
pub data Facing { direction: Direction, line: Int }

// A step places a surface. The blank's supplier does that for stock, and the machinist for a cut.
pub type Source = stock | cut(operation: Text)

// `surface` is placed at `dimension` from `datum`, left or right as the plan lists them. `line` is
// where the plan says so, counting from 1. If the size `is_unknown`, the dimension's is only a
// stand-in.
pub data Step {
  line: Int,
  source: Source,
  surface: Surface,
  datum: Surface,
  dimension: Dimension,
  is_unknown: Bool = false,
} where surface != datum

// A dimension that the finished part has to have. Its name may be empty.
pub data Need { name: Text, left: Surface, right: Surface, dimension: Dimension } where left < right

// How much step `cut` has to take off its surface, which `faces` that way.
pub data Removal { cut: Size, faces: Direction, least: Int, most: Int? }
  where least >= 0 and not (most is some(limit) and limit < least)

// What's traced and judged: a distance between two versions of surfaces, and its limits.
pub type Requirement = need(Need) | removal(Removal)

// The steps are in the order that they're done.
pub data Plan {
  title: Text,
  surfaces: List<Text>,
  facings: Map<Surface, Facing> = Map(),
  steps: List<Step>,
  needs: List<Need>,
  removals: List<Removal> = [],
}
  where (every step in steps { step.surface < surfaces.size and step.datum < surfaces.size })
    and (every need in needs { need.right < surfaces.size })
    and every removal in removals {
      removal.cut < steps.size
        and steps[removal.cut].source is :cut(_)
        and facings.get(steps[removal.cut].surface)?.direction == removal.faces
    }

// Returns the needs and then the removals, each as they're written.
pub fn Plan.requirements(self) -> List<Requirement> {
  claim result.size == @needs.size + @removals.size
  claim every at, need in @needs { result[at] == :need(need) }
  claim every at, removal in @removals { result[@needs.size + at] == :removal(removal) }
  claim every requirement in result { is_about(self, requirement) }

  @needs.map(need => Requirement.need(need))
    + @removals.map(removal => Requirement.removal(removal))
}

// Returns the places of the steps whose size is `?`.
pub fn Plan.unknown_steps(self) -> List<Size> {
  var places = List<Size>()
  for at, step in @steps {
    if step.is_unknown { places.push(at) }
  }

  places
}

// Returns the first or the last surface, which is an end of the part if it faces that way.
pub fn Plan.outermost(self, direction: Direction) -> Surface {
  if direction is :left { 0 } else { @surfaces.size - 1 }
}

pub fn Requirement.limits(self) -> Limits {
  match self {
    :need(need) => need.dimension.limits()
    :removal(removal) => Limits { low: removal.least, high: removal.most.map(most => i128(most)) }
  }
}

// The requirement names nothing that the plan lacks.
pub spec fn is_about(plan: Plan, requirement: Requirement) -> Bool {
  match requirement {
    :need(need) => need.right < plan.surfaces.size
    :removal(removal) => removal.cut < plan.steps.size
  }
}
