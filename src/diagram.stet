// Decides which arrows the picture has, and the row and color of each. It knows nothing of pixels.
import ./chain { Chain }
import ./history { Version }
import ./packing { Span }
import ./plan { Surface }
import ./verdict { Analysis, Finding, Verdict }
import ./wording

pub type Tone = plain | passing | exceeding | unchained

// A step points from its datum to the version that it made. A gap stands for the step that a broken
// chain lacks.
pub type Kind = step | requirement | gap

pub data Arrow {
  kind: Kind,
  from: Version,
  to: Version,
  caption: Text,
  size: Text,
  tone: Tone = :plain,
  row: Int = 0,
  turn: Surface? = none,  // where the chain drops to this arrow from the row above
}

pub fn Arrow.span(self) -> Span { Span.between(@from.surface, @to.surface) }

pub fn tone_of(verdict: Verdict) -> Tone {
  claim (result is :passing) == (verdict is :passes(_))
  claim (result is :exceeding) == (verdict is :exceeds(_))

  match verdict {
    :passes(_) => :passing
    :exceeds(_) => :exceeding
    :no_chain => :unchained
  }
}

// Returns an arrow for each step. One is highlighted if it's in a chain that exceeds its allowance.
pub fn plan_arrows(analysis: Analysis) -> List<Arrow> {
  var arrows = List.filled_by(analysis.plan.steps.size, at => step_arrow(analysis, at))
  rows = packing.stack_rows(arrows.map(arrow => arrow.span()), analysis.plan.surfaces.size)
  for at, row in rows { arrows[at].row = row }

  for finding in analysis.findings {
    if finding.verdict is not :exceeds(_) { continue }
    for link in finding.chain.links { arrows[link.step].tone = :exceeding }
  }

  arrows
}

// Returns the requirement's own arrow, and below it the chain from its left end to its right.
pub fn chain_arrows(analysis: Analysis, finding: Finding) -> List<Arrow> {
  requirement = finding.requirement
  var legs = chain_legs(analysis, finding.chain)
  var stops: List<Surface> = [requirement.left]
  for at, leg in legs {
    stops.push(if leg.from.surface == stops[at] { leg.to.surface } else { leg.from.surface })
  }

  for at, row in packing.walk_rows(stops) {
    legs[at].row = row + 1
    legs[at].tone = tone_of(finding.verdict)
    if at > 0 and legs[at - 1].row != legs[at].row { legs[at].turn = stops[at] }
  }

  legs.insert(0, Arrow {
    kind: :requirement,
    from: analysis.history.finished[requirement.left],
    to: analysis.history.finished[requirement.right],
    caption: "need",
    size: requirement.dimension.text(),
  })

  legs
}

fn chain_legs(analysis: Analysis, chain: Chain) -> List<Arrow> {
  var legs = chain.path().map(link => {
    arrow = step_arrow(analysis, link.step)
    Arrow { ..arrow, caption: "{link.sign()} {arrow.caption}" }
  })

  if not chain.is_connected() {
    gap = Arrow {
      kind: :gap,
      from: chain.left_origin,
      to: chain.right_origin,
      caption: "no link",
      size: "?",
    }

    legs.insert(chain.links.count(link => link.side is :left), gap)
  }

  legs
}

fn step_arrow(analysis: Analysis, at: Int) -> Arrow {
  step = analysis.plan.steps[at]
  measurement = analysis.history.measurements[at]
  Arrow {
    kind: :step,
    from: measurement.datum,
    to: measurement.made,
    caption: wording.source_label(step.source),
    size: step.dimension.text(),
  }
}
