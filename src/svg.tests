// Reads a picture back as a browser would, so that tests can ask what's where and in what color.
// It knows only as much of SVG and CSS as the picture uses, and shares nothing with the drawing
// code.
import unicode

// `style` is what the style sheet gives it, and `x` and `y` are the page's shift of its origin.
pub data Element {
  tag: Text = "",
  attributes: Map<Text, Text> = Map(),
  classes: List<Text> = [],
  style: Map<Text, Text> = Map(),
  x: Int = 0,
  y: Int = 0,
  text: Text = "",
  children: List<Element> = [],
}

// One step of a selector, such as `rect` or `.card.exceeding`.
data Pattern { tag: Text, classes: List<Text> }
data Rule { selector: List<Pattern>, properties: List<(Text, Text)> }

pub fn parse(svg: Str) -> Element {
  rules = parse_rules(between(svg, "<style>", "</style>"))
  var open: List<Element> = [Element {}]
  for piece in svg.split('<').list()[1..] {
    (tag, some(text)) = piece.cut('>') else panic("a tag is closed")
    if not tag.starts_with("/") {
      open.push(parse_tag(tag, open[open.size - 1]))
      apply_rules(rules, edit open)
      open[open.size - 1].text = unescaped(text)
    }

    if tag.starts_with("/") or tag.ends_with("/") {
      element = open.pop() else panic("an element is open")
      expect tag.ends_with("/") or tag == "/{element.tag}"
      open[open.size - 1].children.push(element)
    }
  }

  expect open.size == 1 and open[0].children.size == 1
  open[0].children[0]
}

fn unescaped(text: Str) -> Text {
  text
    .replace("&lt;", "<")
    .replace("&gt;", ">")
    .replace("&#39;", "'")
    .replace("&quot;", "\"")
    .replace("&amp;", "&")
}

fn between(text: Str, start: Str, end: Str) -> Str {
  (_, some(rest)) = text.cut_text(start) else panic("it has that part")
  rest.cut_text(end).0
}

fn number(word: Str) -> Int { word.to_int() else panic("pixels are whole numbers") }

fn parse_tag(tag: Str, parent: Element) -> Element {
  var element = Element { tag: tag.cut(' ').0, style: parent.style, x: parent.x, y: parent.y }
  for pair in tag[element.tag.size..].split('\'').list().chunks(2) {
    if pair is [name, value] { element.attributes[name.trim().trim_suffix("=")] = value }
  }

  if element.attributes.get("class") is some(names) {
    for name in names.words() { element.classes.push(name) }
  }

  if element.attributes.get("transform") is some(transform) {
    shift = between(transform, "translate(", ")").words().map(word => number(word))
    element.x += shift[0]
    element.y += shift[1]
  }

  element
}

// Returns the rules in the order that they're applied, which is the most specific last.
fn parse_rules(sheet: Str) -> List<Rule> {
  var rules = List<Rule>()
  for line in sheet.lines() {
    (selectors, some(body)) = line.trim_suffix("}").cut('{') else continue
    properties = body.split(';').map(declaration => parse_property(declaration))
    for selector in selectors.split(',') {
      rules.push(Rule { selector: selector.words().map(word => parse_pattern(word)), properties })
    }
  }

  rules.sorted_by(rule => {
    (rule.selector.sum(step => step.classes.size), rule.selector.count(step => step.tag != ""))
  })
}

fn parse_property(declaration: Str) -> (Text, Text) {
  (name, some(value)) = declaration.trim().cut_text(": ") else panic("a property has a value")
  if name == "font" { ("font-size", value.cut(' ').0) } else { (name, value) }
}

fn parse_pattern(word: Str) -> Pattern {
  names = word.split('.').list()
  Pattern { tag: names[0], classes: names[1..].map(name => "{name}") }
}

fn Pattern.matches(self, element: Element) -> Bool {
  (@tag == "" or @tag == element.tag) and @classes.all(name => element.classes.has(name))
}

// Styles the innermost of the open elements.
fn apply_rules(rules: [Rule], edit open: List<Element>) {
  last = open.size - 1
  for rule in rules {
    applies = match rule.selector[..] {
      [own] => own.matches(open[last])
      [outer, own] => own.matches(open[last]) and open[..last].any(each => outer.matches(each))
      else => panic("a selector has one step or two")
    }

    if not applies { continue }
    for (name, value) in rule.properties { open[last].style[name] = value }
  }
}

// Returns the children with this tag, and this class if one is given.
pub fn Element.all(self, tag: Str, class: Str = "") -> List<Element> {
  @children.filter(child => child.tag == tag and (class == "" or child.classes.has(class)))
}

pub fn Element.only(self, tag: Str, class: Str = "") -> Element {
  found = @all(tag, class)
  expect found.size == 1
  found[0]
}

// Whether the element has this class, or anything inside it does.
pub fn Element.uses_class(self, class: Str) -> Bool {
  @classes.has(class) or @children.any(child => child.uses_class(class))
}

pub fn Element.number(self, name: Str) -> Int { number(@attributes.get(name) else return 0) }

// Returns the color of the element's "fill" or "stroke", as the style sheet writes it.
pub fn Element.paint(self, property: Str) -> Str {
  value = @style.get(property) else return "none"
  if value == "currentColor" { @paint("color") } else { value }
}

pub data Area { left: Int, top: Int, right: Int, bottom: Int }

pub fn Area.holds(self, inner: Area) -> Bool {
  @left <= inner.left and inner.right <= @right and @top <= inner.top and inner.bottom <= @bottom
}

pub fn Area.is_clear_of(self, other: Area) -> Bool {
  @right <= other.left or other.right <= @left or @bottom <= other.top or other.bottom <= @top
}

pub fn expect_apart(areas: [Area]) {
  for at, area in areas {
    expect areas[..at].first_where(earlier => not area.is_clear_of(earlier)) == none
  }
}

pub fn expect_within(outer: Area, areas: [Area]) {
  expect areas.filter(area => not outer.holds(area)) == []
}

// Returns what the element covers on the page. A line has no thickness here.
pub fn Element.area(self) -> Area {
  (x1, y1, x2, y2) = match @tag {
    "svg" | "rect" => {
      (x, y) = (@number("x"), @number("y"))
      (x, y, x + @number("width"), y + @number("height"))
    }
    "line" => (@number("x1"), @number("y1"), @number("x2"), @number("y2"))
    "path" => @arrowhead_corners()
    "text" => @text_corners()
    else => panic("it's something that's drawn")
  }

  Area {
    left: @x + min(x1, x2),
    top: @y + min(y1, y2),
    right: @x + max(x1, x2),
    bottom: @y + max(y1, y2),
  }
}

pub fn areas_of(elements: [Element]) -> List<Area> { elements.map(element => element.area()) }

// The first corner is level with the tip.
pub fn Element.arrowhead_corners(self) -> (Int, Int, Int, Int) {
  path = @attributes.get("d") else panic("a path has an outline")
  [x, y, across, up, down] = path.words().filter_map(word => word.trim_chars(letters).to_int())
    else panic("an arrowhead is a triangle")
  (x, y + up, x + across, y + up + down)
}

const letters = ascii_set("Mlvz")

// A character's width in thousandths of the font's size. DejaVu Sans Mono's are all alike, and a
// browser takes those that it lacks from other fonts. The ones here were measured in Chromium.
fn advance(char: Char) -> Int {
  match char {
    '①' => 900
    '℃' => 1120
    '✅' => 1250
    'Ⅷ' => 1320
    'ᙱ' => 1630
    else => unicode.char_width(char) * 602
  }
}

// Characters reach 0.8 of the font's size up, and 0.25 down.
fn Element.text_corners(self) -> (Int, Int, Int, Int) {
  size = number((@style.get("font-size") else panic("text has a size")).trim_suffix("px"))
  width = (@text.char_list().sum(advance) * size).ceil_div(1000)
  left = @number("x") - if @style.get("text-anchor") == "middle" { width / 2 } else { 0 }
  (left, @number("y") - (size * 4).ceil_div(5), left + width, @number("y") + size.ceil_div(4))
}

// One card of the page, in its parts.
pub data Card { frame: Element, header: Element, figure: Element, notes: Element }

pub fn Element.cards(self) -> List<Card> {
  @all("g").map(group => {
    [frame, header, figure, notes] = group.children else panic("a card has four parts")
    Card { frame, header, figure, notes }
  })
}
