// Reads a plan's text. README.md describes the format.
import ./length
import ./lexer { Line }
import ./plan { Direction, Facing, Need, Plan, Removal, Source, Step, Surface }

// `line` is none if the mistake is in the plan as a whole.
pub data Error { line: Int?, message: Text }

// A mistake in the line that's being read.
data Mistake { message: Text }

table Keyword | form: Str {
  part        | "part TITLE"
  surfaces    | "surfaces NAME NAME ..."
  faces       | "faces left|right NAME ..."
  stock       | "stock SURFACE from DATUM (SIZE TOLERANCE | LOW..HIGH)"
  cut         | "cut OPERATION SURFACE from DATUM (SIZE TOLERANCE | LOW..HIGH) [removing LEAST [to MOST]]"
  need        | "need SURFACE to SURFACE (SIZE TOLERANCE | LOW..HIGH) [as NAME]"
}

// The two words, or the one, in which a line gives a size.
type WrittenSize = toleranced(size: Str, tolerance: Str) | limits(Str)

// What has been read so far.
type Draft {
  line: Int = 0,  // the number of the one that's being read
  title: Text? = none,
  surfaces: Map<Text, Surface> = Map(),
  facings: Map<Surface, Facing> = Map(),
  steps: List<Step> = [],
  needs: List<Need> = [],
  removals: List<Removal> = [],
  used_surfaces: Set<Surface> = Set(),  // those that a step has placed or measured from
  cut_surfaces: Set<Surface> = Set(),
}

pub fn parse(text: Str) -> Plan {
  var draft = Draft {}
  for line in lexer.lines(text) {
    draft.read_line(line) catch e {
      message: Text = match e {
        Mistake(mistake) => mistake.message
        length.Problem(problem) => problem.message
        lexer.Problem(problem) => problem.message
      }

      fail Error { line: line.number, message }
    }
  }

  // A plan with nothing to check would otherwise look like one that passes.
  if draft.needs.is_empty() {
    fail Error { line: none, message: "the plan has no `need` line, so there's nothing to check" }
  }

  Plan {
    title: draft.title else "Untitled part",
    surfaces: draft.surfaces.keys(),
    facings: draft.facings,
    steps: draft.steps,
    needs: draft.needs,
    removals: draft.removals,
  }
}

// Returns a plan's text, with the `?` of each step in `unknowns` replaced by its size in `solved`.
pub fn fill_in(text: Str, unknowns: [Size], solved: Plan) -> Text {
  var sizes = Map<Int, Int>()  // by line
  for at in unknowns {
    sizes[solved.steps[at].line] = solved.steps[at].dimension.nominal
  }

  var filled = ""
  for line in lexer.lines(text) {
    match sizes.get(line.number) {
      // A name may have a `?` too, but only a comment can have one after the size.
      some(size) => filled.add(line.replace_last_mark(length.millimeters(size)))
      none => filled.add(line.text)
    }
  }

  filled
}

fn Draft.read_line(edit self, line: Line) {
  @line = line.number
  content = line.content()
  words = content.words().list()
  first = words.first() else return
  keyword = Keyword.from_name(first) else fail Mistake {
    message: "expected part, surfaces, faces, stock, cut or need, but found `{first}`",
  }

  match keyword {
    :part => @read_part(words[1..])
    :surfaces => @read_surfaces(words[1..])
    :faces => @read_faces(words[1..])
    :stock => @read_stock(words[1..])
    :cut => @read_cut(words[1..])
    :need => @read_need(words[1..])
  }
}

// Each of these reads the words that follow its keyword.
fn Draft.read_part(edit self, words: [Str]) {
  if words.is_empty() { fail misshapen(:part) }
  if @title is not none { fail Mistake { message: "the part already has a title" } }
  @title = words.join(" ")
}

fn Draft.read_surfaces(edit self, names: [Str]) {
  if names.is_empty() { fail misshapen(:surfaces) }
  for name in names { @add_surface(name) }
}

fn Draft.read_faces(edit self, words: [Str]) {
  [side, _, ..] = words else fail misshapen(:faces)
  direction = Direction.from_name(side) else fail misshapen(:faces)
  for name in words[1..] { @add_facing(name, direction) }
}

fn Draft.read_stock(edit self, words: [Str]) {
  [surface, "from", datum, ..] = words else fail misshapen(:stock)
  (size, rest) = split_size(words[3..]) else fail misshapen(:stock)
  if not rest.is_empty() { fail misshapen(:stock) }
  @add_step(:stock, surface, datum, size)
}

fn Draft.read_cut(edit self, words: [Str]) {
  [operation, surface, "from", datum, ..] = words else fail misshapen(:cut)
  (size, rest) = split_size(words[4..]) else fail misshapen(:cut)
  if rest is not [] | ["removing", ..] { fail misshapen(:cut) }
  @add_step(:cut(operation), surface, datum, size)
  if not rest.is_empty() { @add_removal(surface, rest[1..]) }
}

fn Draft.read_need(edit self, words: [Str]) {
  [one, "to", other, ..] = words else fail misshapen(:need)
  (size, rest) = split_size(words[3..]) else fail misshapen(:need)

  // Without the `as`, the unit in "±5 um" would be read as a name, and 5 mm would be allowed.
  name: Text = match rest {
    [] => ""
    ["as", _, ..] => rest[1..].join(" ")
    else => fail misshapen(:need)
  }

  @add_need(name, one, other, size.dimension())
}

fn misshapen(keyword: Keyword) -> Mistake { Mistake { message: "expected `{keyword.form}`" } }

// Returns the size that `words` begin with and the words after it, or none if there are too few.
fn split_size(words: [Str]) -> (WrittenSize, [Str])? {
  first = try words.first()
  if not first.contains("..") { return (:toleranced(first, try words.get(1)), words[2..]) }
  if words.get(1) is some(next) and length.is_tolerance(next) {
    fail Mistake { message: "a tolerance can't follow LOW..HIGH, since the limits already give it" }
  }

  (:limits(first), words[1..])
}

fn WrittenSize.dimension(self) -> length.Dimension {
  match self {
    :toleranced(size, tolerance) => length.parse_dimension(size, tolerance)
    :limits(limits) => length.parse_limits(limits)
  }
}

fn Draft.add_surface(edit self, name: Str) {
  if @surfaces.has(name) { fail Mistake { message: "`{name}` is listed twice" } }
  @surfaces[name] = @surfaces.size
}

fn Draft.find_surface(self, name: Str) -> Surface {
  @surfaces.get(name)
    else fail Mistake { message: "`{name}` isn't among the surfaces listed above" }
}

fn Draft.add_facing(edit self, name: Str, direction: Direction) {
  surface = @find_surface(name)
  if @facings.get(surface) is some(earlier) {
    fail Mistake { message: "`{name}` was already given a side, on line {earlier.line}" }
  }

  if @cut_surfaces.has(surface) {
    fail Mistake { message: "the side that `{name}` faces has to come before its first cut" }
  }

  @facings[surface] = Facing { direction, line: @line }
}

fn Draft.add_step(
  edit self,
  take source: Source,
  surface_name: Str,
  datum_name: Str,
  size: WrittenSize,
) {
  (dimension, is_unknown) = match size {
    :toleranced("?", tolerance) => (length.parse_stand_in(tolerance), true)
    else => (size.dimension(), false)
  }

  surface = @find_surface(surface_name)
  datum = @find_surface(datum_name)
  if surface == datum {
    fail Mistake { message: "`{surface_name}` can't be measured from itself" }
  }

  if source is :stock { @check_stock(surface, surface_name) } else { @cut_surfaces.add(surface) }

  @used_surfaces.add(surface)
  @used_surfaces.add(datum)
  @steps.push(Step { line: @line, source, surface, datum, dimension, is_unknown })
}

// Stock describes the blank, so it can't move a surface that an earlier step relied on.
fn Draft.check_stock(self, surface: Surface, name: Str) {
  if @steps.last()?.source is some(:cut(_)) {
    fail Mistake { message: "stock has to come before the first cut" }
  }

  if @used_surfaces.has(surface) {
    fail Mistake {
      message: "`{name}` is in an earlier stock line, so it can only come after `from` in this one",
    }
  }
}

// Reads the words after `removing`, for the cut that was just added.
fn Draft.add_removal(edit self, surface_name: Str, amounts: [Str]) {
  (least, most): (Int, Int?) = match amounts {
    [low] => (length.parse_length(low), none)
    [low, "to", high] => (length.parse_length(low), length.parse_length(high))
    else => fail misshapen(:cut)
  }

  facing = @facings.get(@find_surface(surface_name)) else fail Mistake {
    message: "`removing` needs a `faces` line above, to say which way `{surface_name}` looks",
  }

  if least < 0 {
    fail Mistake { message: "the least removal can't be negative" }
  }

  if most is some(limit) and limit < least {
    fail Mistake { message: "the most removal is below the least" }
  }

  @removals.push(Removal { cut: @steps.size - 1, faces: facing.direction, least, most })
}

fn Draft.add_need(edit self, name: Str, one: Str, other: Str, dimension: length.Dimension) {
  a = @find_surface(one)
  b = @find_surface(other)
  if a == b {
    fail Mistake { message: "a dimension needs two different surfaces" }
  }

  @needs.push(Need { name, left: min(a, b), right: max(a, b), dimension })
}
