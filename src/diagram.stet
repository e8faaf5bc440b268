// Decides which arrows the picture has, and the row and color of each. It knows nothing of pixels.
import ./chain { Chain, Link, has_trails, on_trail, reached }
import ./history { History, Version }
import ./packing { Span }
import ./plan { Surface }
import ./verdict { Analysis, Finding, Verdict }
import ./wording

pub type Tone = plain | passing | exceeding | unchained

// A step points from its datum to the version that it made. A gap stands for the step that a broken
// chain lacks.
pub type Kind = step | requirement | gap

pub data Arrow {
  kind: Kind,
  from: Version,
  to: Version,
  caption: Text,
  size: Text,
  tone: Tone = :plain,
  row: Int = 0,
  turn: Surface? = none,  // where the chain drops to this arrow from the row above
}

pub fn Arrow.is_on_one_surface(self) -> Bool { @from.surface == @to.surface }

pub fn Arrow.span(self) -> Span {
  require not @is_on_one_surface()

  Span.between(@from.surface, @to.surface)
}

pub fn tone_of(verdict: Verdict) -> Tone {
  claim (result is :passing) == (verdict is :passes(_))
  claim (result is :exceeding) == (verdict is :exceeds(_))

  match verdict {
    :passes(_) => :passing
    :exceeds(_) => :exceeding
    :no_chain => :unchained
  }
}

// Returns an arrow for each step. One is highlighted if it's in a chain that exceeds its allowance.
pub fn plan_arrows(analysis: Analysis) -> List<Arrow> {
  claim result.size == analysis.plan.steps.size
  claim every at, arrow in result { shows_step(analysis, arrow, at) }
  claim every at, arrow in result {
    arrow.tone == plan_tone(is_in_exceeding_chain(analysis.findings, at))
  }

  // Arrows that touch are on different rows, with the earlier step above.
  claim every i in 0..result.size {
    every j in 0..i {
      if not are_clear(result[j], result[i], 1) { result[j].row < result[i].row }
    }
  }

  var arrows = List.filled_by(analysis.plan.steps.size, at => step_arrow(analysis, at))
  rows = packing.stack_rows(arrows.map(arrow => arrow.span()), analysis.plan.surfaces.size)
  for at, row in rows { arrows[at].row = row }

  for done, finding in analysis.findings {
    if finding.verdict is not :exceeds(_) { continue }
    for count, link in finding.chain.links {
      invariant every at, arrow in arrows {
        arrow.tone == plan_tone(
          is_in_exceeding_chain(analysis.findings[..done], at)
            or has_step(finding.chain.links[..count], at)
        )
      }

      arrows[link.step].tone = :exceeding
    }
  }

  arrows
}

// Returns the requirement's own arrow, and below it the chain from its left end to its right.
pub fn chain_arrows(analysis: Analysis, finding: Finding) -> List<Arrow> {
  proved require has_trails(analysis.history, finding.chain)
  claim result.size == 1 + leg_count(finding.chain)
  claim result[0].kind is :requirement and result[0].row == 0
  claim result[0].from == finding.chain.left_end and result[0].to == finding.chain.right_end

  // The legs lead from one end of the requirement to the other, in the verdict's color.
  claim stop(analysis.history, finding, 0) == result[0].from
  claim stop(analysis.history, finding, leg_count(finding.chain)) == result[0].to
  claim every at in 1..result.size {
    is_leg(analysis.history, finding, result[at], at - 1)
      and result[at].tone == tone_of(finding.verdict)
  }

  // Arrows on the same row share at most an end.
  claim every i in 0..result.size {
    every j in 0..i {
      if result[j].row == result[i].row { are_clear(result[j], result[i], 0) }
    }
  }

  var legs = chain_legs(analysis, finding)
  var stops: List<Surface> = [finding.chain.left_end.surface]
  for at, leg in legs {
    invariant every i, surface in stops { surface == stop(analysis.history, finding, i).surface }

    stops.push(if leg.from.surface == stops[at] { leg.to.surface } else { leg.from.surface })
  }

  rows = packing.walk_rows(stops)
  for at, row in rows {
    invariant every i in 0..at {
      legs[i].row == rows[i] + 1 and legs[i].tone == tone_of(finding.verdict)
    }

    legs[at].row = row + 1
    legs[at].tone = tone_of(finding.verdict)
    if at > 0 and legs[at - 1].row != legs[at].row { legs[at].turn = stops[at] }
  }

  prove every i, leg in legs {
    min(leg.from.surface, leg.to.surface) == min(stops[i], stops[i + 1])
      and max(leg.from.surface, leg.to.surface) == max(stops[i], stops[i + 1])
  }

  prove every i in 0..legs.size {
    every j in 0..i {
      if legs[j].row == legs[i].row { are_clear(legs[j], legs[i], 0) }
    }
  }

  legs.insert(0, requirement_arrow(finding))
  legs
}

fn requirement_arrow(finding: Finding) -> Arrow {
  (caption, size) = match finding.requirement {
    :need(need) => ("need", need.dimension.text())
    :removal(_) => ("removal", finding.requirement.limits().text())
  }

  Arrow {
    kind: :requirement,
    from: finding.chain.left_end,
    to: finding.chain.right_end,
    caption,
    size,
  }
}

fn chain_legs(analysis: Analysis, finding: Finding) -> List<Arrow> {
  proved require has_trails(analysis.history, finding.chain)
  claim result.size == leg_count(finding.chain)
  claim every at, leg in result { is_leg(analysis.history, finding, leg, at) }

  chain = finding.chain
  var legs = chain.path().map(link => {
    arrow = step_arrow(analysis, link.step)
    Arrow { ..arrow, caption: "{link.sign()} {arrow.caption}" }
  })

  if not chain.is_connected() {
    gap = Arrow {
      kind: :gap,
      from: chain.left_origin,
      to: chain.right_origin,
      caption: "no link",
      size: "?",
    }

    legs.insert(chain.links.count(link => link.trail is :left), gap)
  }

  legs
}

fn step_arrow(analysis: Analysis, at: Int) -> Arrow {
  step = analysis.plan.steps[at]
  measurement = analysis.history.measurements[at]
  Arrow {
    kind: :step,
    from: measurement.datum,
    to: measurement.made,
    caption: wording.source_label(step.source),
    size: step.dimension.text(),
  }
}

// The arrow points from the version that the step was measured from to the one that it made.
spec fn shows_step(analysis: Analysis, arrow: Arrow, at: Int) -> Bool {
  measurement = analysis.history.measurements.get(at) else return false
  arrow.kind is :step and arrow.from == measurement.datum and arrow.to == measurement.made
}

spec fn is_in_exceeding_chain(findings: [Finding], step: Int) -> Bool {
  any finding in findings {
    finding.verdict is :exceeds(_) and has_step(finding.chain.links, step)
  }
}

spec fn has_step(links: [Link], step: Int) -> Bool {
  any link in links { link.step == step }
}

spec fn plan_tone(is_red: Bool) -> Tone {
  if is_red { :exceeding } else { :plain }
}

spec fn leg_count(chain: Chain) -> Int {
  chain.links.size + if chain.is_connected() { 0 } else { 1 }
}

// The version that's `count` legs along a chain from its left end.
spec fn stop(tracked: History, finding: Finding, count: Int) -> Version {
  chain = finding.chain
  if count <= on_trail(chain.links, :left).size {
    reached(tracked, on_trail(chain.links, :left), chain.left_end, count)
  } else {
    reached(tracked, on_trail(chain.links, :right), chain.right_end, leg_count(chain) - count)
  }
}

// A leg joins one stop to the next. It's a gap just where a broken chain's left trail ends.
spec fn is_leg(tracked: History, finding: Finding, arrow: Arrow, at: Int) -> Bool {
  (here, next) = (stop(tracked, finding, at), stop(tracked, finding, at + 1))
  is_gap = not finding.chain.is_connected() and at == on_trail(finding.chain.links, :left).size
  arrow.kind == (if is_gap { :gap } else { :step })
    and ((arrow.from == here and arrow.to == next) or (arrow.from == next and arrow.to == here))
}

// Whether one arrow ends at least `gap` lines before the other begins.
spec fn are_clear(a: Arrow, b: Arrow, gap: Int) -> Bool {
  max(a.from.surface, a.to.surface) + gap <= min(b.from.surface, b.to.surface)
    or max(b.from.surface, b.to.surface) + gap <= min(a.from.surface, a.to.surface)
}
