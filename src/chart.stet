// Lays out the SVG: a card for the whole plan, and then one for each requirement.
import markup
import ./chain
import ./diagram { Arrow, Tone }
import ./panel { Panel }
import ./shapes { Columns, text_width }
import ./verdict { Analysis, Finding }
import ./wording

const style: Html = embed "chart_style.html"
const margin = 20
const title_height = 76
const heading_height = 34
const content_top = heading_height + 10
const badge_width = 96

data Card { badge: Text, heading: Text, tone: Tone, arrows: List<Arrow>, panel: Panel }

pub fn draw(analysis: Analysis) -> Text {
  proved require analysis.has_trails()

  var cards: List<Card> = [plan_card(analysis)]
  for finding in analysis.findings { cards.push(finding_card(analysis, finding)) }

  // All cards share their columns, so that a surface is in the same place down the whole page.
  columns = Columns.fitting(analysis.plan.surfaces, cards.flat_map(card => card.arrows))
  title = analysis.plan.title
  summary = wording.summary(analysis)
  var card_width = max(text_width(title, 20), text_width(summary))
  for card in cards { card_width = max(card_width, card.width(columns)) }

  var body = List<Html>(), y = title_height
  for card in cards {
    body.push(shifted(margin, y, card.draw(analysis, columns, card_width)))
    y += card.height() + margin
  }

  width = card_width + 2 * margin
  page: Html = """
    <svg xmlns='http://www.w3.org/2000/svg' class='plain' width='{width}' height='{y}' viewBox='0 0 {width} {y}'>
    <title>{title}</title>
    {style}<rect class='page' width='{width}' height='{y}'/>
    <text class='title' x='{margin}' y='36'>{title}</text>
    <text x='{margin}' y='58'>{summary}</text>
    {body}</svg>

    """
  page.xml()
}

fn plan_card(analysis: Analysis) -> Card {
  Card {
    badge: "PLAN",
    heading: "what each cut is measured from",
    tone: :plain,
    arrows: diagram.plan_arrows(analysis),
    panel: panel.key(),
  }
}

fn finding_card(analysis: Analysis, finding: Finding) -> Card {
  proved require chain.has_trails(analysis.history, finding.chain)
  claim result.badge == wording.verdict_label(finding.verdict)
  claim result.tone == diagram.tone_of(finding.verdict)

  Card {
    badge: wording.verdict_label(finding.verdict),
    heading: wording.title(analysis.plan, finding),
    tone: diagram.tone_of(finding.verdict),
    arrows: diagram.chain_arrows(analysis, finding),
    panel: panel.for_finding(analysis, finding),
  }
}

fn notes_left(columns: Columns) -> Int { columns.width + 2 * margin }

fn Card.width(self, columns: Columns) -> Int {
  claim notes_left(columns) + @panel.width < result

  max(columns.width + margin + @panel.width, badge_width + text_width(@heading, 14)) + 2 * margin
}

fn Card.height(self) -> Int {
  claim content_top + shapes.figure_height(@arrows) < result
  claim content_top + @panel.height < result

  heading_height + max(shapes.figure_height(@arrows), @panel.height) + margin
}

fn Card.draw(self, analysis: Analysis, columns: Columns, width: Int) -> Html {
  figure = shifted(margin, content_top, shapes.figure(analysis, columns, @arrows))
  notes = shifted(notes_left(columns), content_top, @panel.svg)
  """
    <rect class='card {@tone.name}' width='{width}' height='{@height()}'/>
    <g class='{@tone.name}'>
    <rect class='tint' width='{width}' height='{heading_height}'/>
    <rect class='solid' width='{badge_width}' height='{heading_height}'/>
    <text class='middle reversed' x='{badge_width / 2}' y='21'>{@badge}</text>
    <text class='heading' x='{badge_width + 14}' y='22'>{@heading}</text>
    </g>
    {figure}{notes}
    """
}

fn shifted(x: Int, y: Int, content: Html) -> Html {
  "<g transform='translate({x} {y})'>\n{content}</g>\n"
}
