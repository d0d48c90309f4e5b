test "reads each spelling of a float" {
  expect parse(each("1.5", "+1.5", "01.50", "15e-1", ".15E+1")) == 1_500_000_000
  expect parse(each("-2", "-2.", "-2.000000000000")) == -2 * one_point
  expect parse("0.000000001") == 1
}

test "refuses what isn't a number" {
  text = each("", "-", ".", "1,5", "1.2.3", "1e", "e1", "1e1.5", "--1", "-+1", "0x10", "inf", "1 2")
  expect parse(text) fails :not_a_number
}

test "reads no spelling that XML Schema doesn't have" {
  marks: List<Text> = ["", "0", "1", ".", "+", "-", "e", "E", " ", "_"]
  var texts = marks
  for _ in 0..4 {
    texts = texts.flat_map(start => marks.map(mark => start + mark))
  }

  for text in texts {
    if not is_decimal(text) { expect parse(text) fails :not_a_number }
  }
}

test "never rounds" {
  expect parse(each("0.3333333333", "1e-10", "1e10", "1e9999", "INF", "NaN")) fails :not_exact
}

test "tenths add up exactly" { expect parse("0.1") + parse("0.7") == parse("0.8") }

test "shows a score" {
  expect show(0) == "0"
  expect show(10 * one_point) == "10"
  expect show(-one_point / 4) == "-0.25"
  expect show(Score(Int.max_value()) * 10) == "92233720368.54775807"
  expect show(Score.min_value()) == "-170141183460469231731687303715.884105728"
  expect show(1) == "0.000000001" and show(100 * one_point + 10) == "100.00000001"
  expect show_with_unit(one_point) == "1 point"
  expect show_with_unit(one_point / 2) == "0.5 points"
}

test "what's shown reads back the same" (points: Points) { expect parse(show(points)) == points }
