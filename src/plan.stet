// A process plan, as the planner wrote it.
import ./length { Dimension }

// A surface's place in the plan's list, which runs from left to right along the axis.
pub type Surface = Size

pub type Direction = left | right

// The way that a surface looks, away from its metal, and the line that says so.
pub data Facing { direction: Direction, line: Int }

// A step places a surface. The blank's supplier does that for stock, and the machinist for a cut.
pub type Source = stock | cut(operation: Text)

// `surface` is placed at `dimension` from `datum`, on the side where the plan lists it. `line` is
// where the plan says so, counting from 1.
pub data Step { line: Int, source: Source, surface: Surface, datum: Surface, dimension: Dimension }
  where surface != datum

// A dimension that the finished part has to have. Its name may be empty.
pub data Requirement { name: Text, left: Surface, right: Surface, dimension: Dimension }
  where left < right

// The steps are in the order that they're done.
pub data Plan {
  title: Text,
  surfaces: List<Text>,
  facings: Map<Surface, Facing> = Map(),
  steps: List<Step>,
  requirements: List<Requirement>,
}
  where (every step in steps { step.surface < surfaces.size and step.datum < surfaces.size })
    and every requirement in requirements { requirement.right < surfaces.size }
