import ./length { Dimension }
import ./samples

const sample = """
  // A pin with a shoulder.
  part  Pin #4
  surfaces head shoulder
  surfaces tip

  stock tip from head 42 ±0.5
  cut 10 shoulder from tip 30 +0.02/-0.01  // turned
  need tip to shoulder 30 +-0.05 as shank length
  """

test "every kind of line is read" {
  expect parse(sample) == Plan {
    title: "Pin #4",
    surfaces: ["head", "shoulder", "tip"],
    steps: [
      Step {
        line: 6,
        source: :stock,
        surface: 2,
        datum: 0,
        dimension: Dimension { nominal: 42_000, upper: 500, lower: -500 },
      },
      Step {
        line: 7,
        source: :cut("10"),
        surface: 1,
        datum: 2,
        dimension: Dimension { nominal: 30_000, upper: 20, lower: -10 },
      },
    ],
    needs: [
      Need {
        name: "shank length",
        left: 1,
        right: 2,
        dimension: Dimension { nominal: 30_000, upper: 50, lower: -50 },
      },
    ],
  }
}

test "any plan reads back as it was written" (sketch: samples.Sketch) {
  expect parse(samples.text_of(sketch.plan())) == sketch.plan()
}

test "a file from Windows, or with tabs, reads the same" {
  expect parse("\u{feff}" + sample.replace("\n", "\r\n").replace(" ", "\t")) == parse(sample)
}

test "a CR only ends a line before an LF, and a byte order mark only begins a file" {
  expect complaint("need a to b 1 ±1{each("\r", "\r\r\n")}") == "the line has a control character"
  expect complaint("\u{feff}need a to b 1 ±1").starts_with("expected part, surfaces")
  expect parse("\u{feff}".repeat(3) + sample) fails Error { line: 1, .. }
}

const spaces = "\u{a0}\u{202f}\u{2000}\u{2001}\u{2002}\u{2003}\u{2004}\u{2005}\u{2006}\u{2007}\u{2008}\u{2009}\u{200a} \t"

test "any run of any kind of space separates words, or pads a line" (
  sketch: samples.Sketch,
  choices: [u8; 16],
) {
  kinds = spaces.char_list()
  var text = "", count = 0
  for char in " {samples.text_of(sketch.plan()).replace("\n", " \n ")} ".chars {
    if char != ' ' {
      text.push_char(char)
      continue
    }

    choice = Int(choices[count % choices.size])
    for extra in 0..=choice / 128 { text.push_char(kinds[(choice + extra) % kinds.size]) }
    count += 1
  }

  expect parse(text) == sketch.plan()
}

test "other characters that look like a space stay in a word" {
  name = "a{each("\u{1680}", "\u{1fff}", "\u{200b}", "\u{205f}", "\u{3000}")}b"
  expect parse("surfaces {name} c\nneed {name} to c 1 ±1").surfaces == [name, "c"]
}

// Returns the complaint about the last of `lines`, which follow a list of three surfaces.
fn complaint(lines: Str) -> Text {
  _ = parse("surfaces a b c\n{lines}") catch e {
    expect e.line == 1 + lines.lines().size
    return e.message
  }

  "accepted"
}

const stock_form = "expected `stock SURFACE from DATUM (SIZE TOLERANCE | LOW..HIGH)`"
const need_form = "expected `need SURFACE to SURFACE (SIZE TOLERANCE | LOW..HIGH) [as NAME]`"

const cut_form = "expected `cut OPERATION SURFACE from DATUM (SIZE TOLERANCE | LOW..HIGH) "
  + "[removing LEAST [to MOST]]`"

test "a line of the wrong shape is refused, with its number" {
  expect complaint("drill a")
    == "expected part, surfaces, faces, stock, cut or need, but found `drill`"
  expect complaint(each("cut a from b 1 ±1", "cut 10 a from b 1 ±1 ±2", "cut 10 a from b 1"))
    == cut_form
  expect complaint(each("\n\nneed a b 1 ±1", "need a to b 1 ±5 um", "need a to b 1 ±1 as"))
    == need_form
  expect complaint("need a to b 1 ±0.0001") == length.Problem.bad_length.message
  expect complaint("part \u{1b}[2J") == "the line has a control character"
  expect complaint("part one\npart two") == "the part already has a title"
}

test "a space inside a number doesn't give a shorter one" {
  expect complaint("need a to b 1\u{202f}000 ±1") == need_form
  expect complaint("need a to b 1\u{202f}000") == length.Problem.bad_tolerance.message
}

test "a comment can't hide what an editor shows as the next line" {
  line_break = each("\r", "\u{b}", "\u{c}", "\u{85}", "\u{2028}", "\u{2029}")
  expect complaint("cut 10 b from a 5 ±0  // finish{line_break}cut 20 b from a 5 ±1")
    == "the comment has a line break that isn't LF or CR LF"
  expect parse(sample.replace("// turned", "// turned \u{200f}\r\r")) == parse(sample)
}

test "surfaces have to be listed once, and differ" {
  expect complaint("surfaces b") == "`b` is listed twice"
  expect complaint("cut 10 a from d 1 ±1") == "`d` isn't among the surfaces listed above"
  expect complaint("cut 10 a from a 1 ±1") == "`a` can't be measured from itself"
  expect complaint("need a to a 1 ±1") == "a dimension needs two different surfaces"
}

test "stock can't move a surface that's in use" {
  expect complaint("cut 10 a from b 1 ±1\nstock c from a 1 ±1")
    == "stock has to come before the first cut"
  expect complaint("stock a from b 1 ±1\nstock {each("a", "b")} from c 1 ±1")
    .contains("is in an earlier stock line")
}

test "a side is given once, and before its surface's first cut" {
  expect complaint("faces left a\nfaces {each("left", "right")} b a")
    == "`a` was already given a side, on line 2"
  expect complaint("faces left a a") == "`a` was already given a side, on line 2"
  expect complaint("cut 10 a from b 1 ±1\nfaces left a")
    == "the side that `a` faces has to come before its first cut"
  expect complaint("faces left d") == "`d` isn't among the surfaces listed above"
  expect complaint(each("faces", "faces left", "faces up a", "faces a left"))
    == "expected `faces left|right NAME ...`"
}

test "a side may follow stock, and cuts that only measure from its surface" {
  plan = parse(sample + "\nfaces right tip head")
  facing = Facing { direction: :right, line: 9 }
  expect plan.facings == Map.of_pairs([(2, facing), (0, facing)])
}

test "a removal needs a side above it, and amounts that are in order" {
  cut = "faces left a\ncut 10 a from b 1 ±1 removing"
  expect complaint("{cut} -0.001") == "the least removal can't be negative"
  expect complaint("{cut} 0.2 to 0.199") == "the most removal is below the least"
  expect complaint("{cut} {each("?", "0.0001", "1 to x")}") == length.Problem.bad_length.message
  expect complaint(cut + each("", " 1 to", " 1 2", " 1 to 2 um")) == cut_form
  expect complaint("faces left b\ncut 10 a from b 1 ±1 removing 1")
    == "`removing` needs a `faces` line above, to say which way `a` looks"
  expect complaint("faces left a\nstock a from b 1 ±1 removing 1") == stock_form
}

test "a removal may be exactly zero, but doesn't take the place of a need" {
  cut = "surfaces a b\nfaces left a\ncut 10 a from b 1 ±1 removing 0 to 0\n"
  expect parse(cut + "need a to b 1 ±1").removals
    == [Removal { cut: 0, faces: :left, least: 0, most: 0 }]
  expect parse(cut) fails Error { line: none, .. }
}

test "limits read as their middle and tolerance do, whatever follows them" {
  start = "surfaces a b c\nfaces left a\nneed a to c 1 ±1\n"
  line = each(
    "stock a from b SIZE",
    "cut 10 a from b SIZE// 1...5",
    "cut 10 a from b SIZE removing 0.1",
    "cut 10 a from b SIZE removing 0.1 to 0.2",
    "need b to a SIZE",
    "need a to b SIZE as as",
    "need a to b SIZE as ±1 fit",
  )
  expect parse(start + line.replace("SIZE", "9.98..10.02"))
    == parse(start + line.replace("SIZE", "10 ±0.02"))
}

test "two dots only mean limits in a size" {
  plan = parse("surfaces 1..2 ...\ncut 3..4 ... from 1..2 5 ±1\nneed 1..2 to ... 4..6 as 7..8")
  expect plan.surfaces == ["1..2", "..."] and plan.needs[0].name == "7..8"
  expect plan.steps[0].source == :cut("3..4")
  expect plan.steps[0].dimension == plan.needs[0].dimension
  expect complaint("faces left a\ncut 10 a from b 1..2 removing 0.1..0.2")
    == length.Problem.bad_length.message
}

test "a mistake in a line's limits is named" {
  start = each("stock a from b", "cut 10 a from b", "need a to b")
  expect complaint("{start} -1..2") == length.Problem.negative_low.message
  expect complaint("{start} 2..1") == length.Problem.high_below_low.message
  expect complaint("{start} 1..") == length.Problem.missing_limit.message
  expect complaint("{start} ?..2") == length.Problem.unknown_limit.message
  expect complaint("{start} 1...5") == length.Problem.three_dots.message
}

test "limits can't have a tolerance as well" {
  tolerance = each("±0.1", "+-0.1", "+/-0.1", "0/-0.1")
  expect complaint(
    each(
      "stock a from b 1..2 {tolerance}",
      "cut 10 a from b 1..2 {tolerance}",
      "faces left a\ncut 10 a from b 1..2 {tolerance} removing 1",
      "need a to b 1..2 {tolerance}",
      "need a to b 1..2 {tolerance} as fit",
    )
  ) == "a tolerance can't follow LOW..HIGH, since the limits already give it"
}

test "a misshapen line with limits is shown its form" {
  expect complaint("stock a from b {each("", "1..2 um", "1..2 removing 1")}") == stock_form
  expect complaint("need a to b {each("", "1..2 um", "1..2 as", "1 .. 2")}") == need_form
  expect complaint("cut 10 a from b 1..2 {each("um", "as fit", "removing", "removing 1 to")}")
    == cut_form
}

test "a plan that asks for nothing is refused" {
  expect parse(each("", "surfaces a b\ncut 10 a from b 1 ±1")) fails Error { line: none, .. }
}

test "a damaged plan is read or refused, and never panics" (position: u16, new_byte: u8?) {
  var bytes = copy sample.bytes
  at = Int(position) % bytes.size
  if new_byte is some(byte) { bytes[at] = byte } else { bytes.truncate(at) }
  _ = parse(bytes.utf8_lossy()) catch _ { return }
}
