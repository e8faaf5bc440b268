// The refusals that several tests expect. They're written out here, apart from the real ones.

pub fn left_open(line: Int, step: Str) -> Text {
  "line {line}: the size of {step} is left open, since the needs and removals don't fix it"
}

pub fn wrong_shift(line: Int, cut: Str, shift: Str, lines: Str) -> Text {
  "line {line}: {cut} may find no metal, since a surface can only move one way. "
    + "Its shift to the right is {shift}, which adds up from lines {lines}."
}

pub fn out_of_order(line: Int, surface: Str, neighbor: Str) -> Text {
  "line {line}: `{surface}` is listed after `{neighbor}`, but ends up left of it on every part"
}

pub fn datum_beyond(line: Int, cut: Str, datum: Str, end: Str, end_surface: Str) -> Text {
  "line {line}: {cut} is measured from `{datum}`, which lies {beyond(end, end_surface)}"
}

pub fn cut_beyond(line: Int, operation: Int, surface: Str, end: Str, end_surface: Str) -> Text {
  "line {line}: op {operation} puts `{surface}` {beyond(end, end_surface)}"
}

fn beyond(end: Str, surface: Str) -> Text { "beyond the {end} end, `{surface}`, on every part" }

pub fn grows_back(
  line: Int,
  operation: Int,
  made: Str,
  amount: Str,
  side: Str,
  earlier: Str,
) -> Text {
  "line {line}: op {operation} may find no metal, since `{made}` could lie {amount} {side} of "
    + "the earlier `{earlier}`, which is the way that it faces"
}
