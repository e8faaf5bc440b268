// Lengths are written in millimeters, and kept as whole micrometers so that they add exactly.

// A length that's read fits in 64 bits, so a sum of them can't overflow this.
pub type Microns = i128

// Every length from `low` to `high`, including both.
pub data Range { low: Microns, high: Microns }

// What a requirement allows. With no `high`, nothing is too long.
pub data Limits { low: Microns, high: Microns? }

// A size as a drawing gives it. The deviations are signed, so 12 +0.02/-0.01 has a `lower` of -10.
// Some length of zero or more is always within its limits.
pub data Dimension { nominal: Int, upper: Int, lower: Int }
  where nominal >= 0 and lower <= upper and upper >= -nominal

pub table Problem | message: Str {
  bad_length      | "expected millimeters, such as 12.5, in whole micrometers"
  negative_size   | "a size can't be negative, since the order of the surfaces gives its direction"
  bad_tolerance   | "expected a tolerance, such as ±0.05, +-0.05 or +0.02/-0.01"
  reversed_limits | "the upper deviation has to come first, as in +0.02/-0.01"
  negative_limits | "the size's upper limit is below zero"
  too_large       | "a size in micrometers has to fit in 64 bits"
  three_dots      | "three dots in a row could be read two ways, so write limits as in 1..5 or 0.1..0.5"
  missing_limit   | "a limit is missing, so write both, as in 9.98..10.02"
  unknown_limit   | "a limit can't be `?`, so give a size that's to be found a tolerance, as in ? ±0.02"
  negative_low    | "the low limit can't be negative"
  high_below_low  | "the high limit is below the low one, which has to come first, as in 9.98..10.02"
}

type Millimeters = Decimal(3)

pub fn Range.width(self) -> Microns { @high - @low }

// The worst cases of a sum and of a difference, for two lengths that vary independently.
pub fn Range.plus(self, other: Range) -> Range {
  Range { low: @low + other.low, high: @high + other.high }
}

pub fn Range.minus(self, other: Range) -> Range {
  Range { low: @low - other.high, high: @high - other.low }
}

pub fn Dimension.range(self) -> Range {
  claim result.low == @nominal + @lower and result.high == @nominal + @upper

  Range { low: i128(@nominal) + @lower, high: i128(@nominal) + @upper }
}

pub fn Dimension.limits(self) -> Limits { Limits { low: @range().low, high: @range().high } }

pub fn Limits.cover(self, range: Range) -> Bool {
  @low <= range.low and not (@high is some(high) and range.high > high)
}

// Reads a size and its tolerance, such as "12.5" and "±0.05".
pub fn parse_dimension(size: Str, tolerance: Str) -> Dimension {
  nominal = parse_length(size)

  // `dimension` would refuse this too, but only once the tolerance has been read. Testing it here
  // names the size first if both are wrong, as in "-5 0.01".
  if nominal < 0 { fail Problem.negative_size }
  (upper, lower) = parse_deviations(tolerance)
  dimension(nominal, upper, lower)
}

// Reads the tolerance of a size that's yet to be found. The largest size stands in for that, since
// it suits every tolerance that any size does.
pub fn parse_stand_in(tolerance: Str) -> Dimension {
  (upper, lower) = parse_deviations(tolerance)
  dimension(Int.max_value(), upper, lower)
}

// Reads a size that's given as its two limits, such as "9.98..10.02".
pub fn parse_limits(text: Str) -> Dimension {
  if text.contains("...") { fail Problem.three_dots }
  (low, some(high)) = text.cut_text("..") else fail Problem.missing_limit
  if low.is_empty() or high.is_empty() { fail Problem.missing_limit }
  if low == "?" or high == "?" { fail Problem.unknown_limit }
  between(parse_length(low), parse_length(high))
}

// Returns the middle of two limits, with the tolerance that reaches them. A middle that falls
// between two micrometers is taken as the shorter, and the upper deviation makes up for it.
fn between(low: Int, high: Int) -> Dimension {
  claim succeeds == (0 <= low <= high)
  claim if succeeds { result.upper + result.lower == (high - low) % 2 }

  // No part is let in or left out by the way that its limits are shown.
  claim if succeeds { result.range() == Range { low, high } }

  if low < 0 { fail Problem.negative_low }
  if high < low { fail Problem.high_below_low }
  middle = low + (high - low) / 2
  Dimension { nominal: middle, upper: high - middle, lower: low - middle }
}

// Fails if a plan couldn't have this dimension, whether its size was written or found.
pub fn dimension(size: Microns, upper: Int, lower: Int) -> Dimension {
  if size < 0 { fail Problem.negative_size }
  if size > Int.max_value() { fail Problem.too_large }
  if upper < lower { fail Problem.reversed_limits }
  if upper < -size { fail Problem.negative_limits }
  Dimension { nominal: Int(size), upper, lower }
}

pub fn parse_length(text: Str) -> Int {
  length = Millimeters.read(text) else fail Problem.bad_length
  length.units
}

pub fn is_tolerance(text: Str) -> Bool {
  _ = parse_deviations(text) catch _ { return false }
  true
}

// Returns the upper deviation and then the lower one.
fn parse_deviations(text: Str) -> (Int, Int) {
  for prefix in ["±", "+-", "+/-"] {
    amount = text.strip_prefix(prefix) else continue
    if has_sign(amount) { fail Problem.bad_tolerance }
    deviation = parse_length(amount)
    return (deviation, -deviation)
  }

  (upper, some(lower)) = text.cut('/') else fail Problem.bad_tolerance
  (parse_deviation(upper), parse_deviation(lower))
}

// Only zero may go without a sign, since +0.02/0.01 could mean either of two things.
fn parse_deviation(text: Str) -> Int {
  deviation = parse_length(text)
  if deviation != 0 and not has_sign(text) { fail Problem.bad_tolerance }
  deviation
}

fn has_sign(text: Str) -> Bool { text.starts_with("+") or text.starts_with("-") }

// Returns millimeters with all three places, as in "12.500".
pub fn millimeters(length: Microns) -> Text {
  if length < 0 { return "-{millimeters(-length)}" }
  "{length / 1000}.{Int(length % 1000).zero_pad(3)}"
}

fn signed_millimeters(length: Microns) -> Text {
  if length > 0 { "+{millimeters(length)}" } else { millimeters(length) }
}

pub fn Range.text(self) -> Text { "{millimeters(@low)} to {millimeters(@high)}" }

pub fn Limits.text(self) -> Text {
  high = @high else return "{millimeters(@low)} or more"
  Range { low: @low, high }.text()
}

pub fn Dimension.tolerance_text(self) -> Text {
  if i128(@upper) + @lower == 0 { return "±{millimeters(@upper)}" }
  "{signed_millimeters(@upper)}/{signed_millimeters(@lower)}"
}

pub fn Dimension.text(self) -> Text { "{millimeters(@nominal)} {@tolerance_text()}" }
