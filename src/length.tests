import ./model

test "a tolerance can be even or uneven" {
  expect parse_dimension("12.5", each("±0.05", "+-0.05", "+/-0.050", "+0.05/-0.05")).range()
    == Range { low: 12_450, high: 12_550 }
  expect parse_dimension("12", "0/-0.02").range() == Range { low: 11_980, high: 12_000 }
  expect parse_dimension("12", "+0.03/+0.01").range() == Range { low: 12_010, high: 12_030 }
  expect parse_dimension("0", "±0.001").range() == Range { low: -1, high: 1 }
}

test "a fraction of a micrometer is refused, and never rounded" {
  expect parse_dimension("12.0004", "±0.01") fails :bad_length
  expect parse_dimension("12", "±0.0005") fails :bad_length
  expect parse_dimension("12.0000", "±0.0050").text() == "12.000 ±0.005"
}

test "a dimension that's unclear is refused" {
  expect parse_dimension(
    each("", "12mm", "1,5", "nan", "99999999999999999"),
    "±1",
  ) fails :bad_length
  expect parse_dimension("-1", "±1") fails :negative_size
  expect parse_dimension("1", each("0.05", "+0.05", "±-1", "+0.02/0.01")) fails :bad_tolerance
  expect parse_dimension("1", "-0.01/+0.02") fails :reversed_limits
}

test "lengths are shown to the micrometer" {
  expect millimeters(0) == "0.000" and millimeters(-7) == "-0.007"
  expect millimeters(40_050) == "40.050"
  expect parse_dimension("3", "0/-0.02").text() == "3.000 0.000/-0.020"
}

test "a dimension reads back as it's shown" (dimension: Dimension) {
  expect parse_dimension(millimeters(dimension.nominal), dimension.tolerance_text()) == dimension
}

test "any length is shown digit for digit, even past 64 bits" (dimension: Dimension, count: u16) {
  sum = i128(dimension.lower) * count
  expect millimeters(sum) == model.millimeters(sum)
  expect dimension.tolerance_text() == model.tolerance(dimension)
}

test "a size is read just when its limits allow a length of zero or more" (
  nominal: u8,
  deviations: [Int; 2],
) {
  lower = min(deviations[0], deviations[1])
  for upper in [max(deviations[0], deviations[1]), -Int(nominal), -Int(nominal) - 1] {
    if upper < lower { continue }
    tolerance = [upper, lower].map(deviation => signed_millimeters(deviation)).join("/")
    is_read = {
      _ = parse_dimension(model.millimeters(nominal), tolerance)
      true
    } catch _ {
      false
    }

    expect is_read == (i128(nominal) + upper >= 0)
  }
}

test "limits are shown as their middle, with an equal tolerance each way" {
  expect parse_limits("9.98..10.02").text() == "10.000 ±0.020"
  expect parse_limits("11..11").text() == "11.000 ±0.000"
  expect parse_limits(each("0..0.5", "0..+.5", "-0..0.5000")).text() == "0.250 ±0.250"
  expect parse_limits(".5..2.").text() == "1.250 ±0.750"
}

test "limits whose middle is half a micrometer don't move" {
  expect parse_limits("10..10.005").text() == "10.002 +0.003/-0.002"
  expect parse_limits("0..0.001").text() == "0.000 +0.001/0.000"
}

test "limits may be as large as any other length" {
  most = millimeters(Int.max_value())
  expect parse_limits("{most}..{most}").text() == "{most} ±0.000"
  expect parse_limits("0..{most}").range() == Range { low: 0, high: Int.max_value() }
  expect parse_limits("0..9223372036854775.808") fails :bad_length
}

test "limits that are unclear or out of order are refused" {
  expect parse_limits(each("1...5", "0...5", "1....5", "...5", "1...")) fails :three_dots
  expect parse_limits(each("..5", "1..", "..")) fails :missing_limit
  expect parse_limits(each("?..5", "1..?", "?..?")) fails :unknown_limit
  expect parse_limits(each("-0.001..5", "-2..-1")) fails :negative_low
  expect parse_limits(each("5..4.999", "0..-0.001")) fails :high_below_low
  expect parse_limits(
    each("1..2..3", "1..2mm", "1..2±1", "1.0005..2", "1..2.0005")
  ) fails :bad_length
}

test "any two limits are read exactly, or refused" (low: Int, high: Int) {
  text = "{model.millimeters(low)}..{model.millimeters(high)}"
  if 0 <= low <= high {
    expect parse_limits(text).range() == Range { low, high }
  } else {
    expect parse_limits(text) fails _
  }
}
