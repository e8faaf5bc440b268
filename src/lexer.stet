// Splits a plan's text into numbered lines, and separates each one's words from its comment.

// `number` counts from 1. `text` is just as it was written, up to and including any LF, so a plan's
// lines add up to its text again.
pub data Line { number: Int, text: Str }

pub table Problem   | message: Str {
  hidden_line       | "the comment has a line break that isn't LF or CR LF"
  control_character | "the line has a control character"
}

const byte_order_mark = "\u{feff}"

pub type Lines { rest: Str, count: Int = 0 }

pub fn lines(text: Str) -> Lines { Lines { rest: text } }

pub Lines is Iterator {
  fn next(edit self) -> Line? {
    if @rest.is_empty() { return none }
    size = if @rest.find('\n') is some(at) { at + 1 } else { @rest.size }
    text = @rest[..size]
    @rest = @rest[size..]
    @count += 1
    Line { number: @count, text }
  }
}

// Returns the line's words, with only plain spaces and tabs around them.
pub fn Line.content(self) -> Text {
  (content, comment) = @bare().cut_text("//")

  // An editor may show what follows as a line of its own, and a cut that's missed could pass a
  // plan.
  if comment is some(remark) and remark.trim_end().chars.any(is_line_break) {
    fail Problem.hidden_line
  }

  // Names are printed as they're written, so a control character could garble a report or a
  // message.
  var plain = ""
  plain.reserve(content.size)
  for char in content.chars {
    if char != '\t' and char.is_unsafe_to_print() { fail Problem.control_character }
    plain.push_char(if is_typeset_space(char) { ' ' } else { char })
  }

  plain
}

// Returns the line as it was written, but with `replacement` for the last `?` before any comment.
pub fn Line.replace_last_mark(self, replacement: Str) -> Text {
  mark = @text.cut_text("//").0.find_last('?') else panic("the line has a `?`")
  "{@text[..mark]}{replacement}{@text[mark + 1..]}"
}

// Leaves out the line's LF or CR LF, and the one or two byte order marks that a file may begin
// with.
fn Line.bare(self) -> Str {
  bare = @text.strip_suffix("\r\n") else @text.trim_suffix("\n")
  if @number == 1 {
    bare.trim_prefix(byte_order_mark).trim_prefix(byte_order_mark)
  } else {
    bare
  }
}

// No-break spaces, and those of set widths, come with text that's pasted from a drawing.
fn is_typeset_space(char: Char) -> Bool { char is '\u{a0}' | '\u{202f}' | '\u{2000}'..='\u{200a}' }

fn is_line_break(char: Char) -> Bool {
  char is '\r' | '\u{b}' | '\u{c}' | '\u{85}' | '\u{2028}' | '\u{2029}'
}
