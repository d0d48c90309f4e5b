// Exact points. QTI writes them as floats, but in floats 0.1 + 0.7 falls short of 0.8, which would
// flag a sound question. So they're counted in whole billionths.
import decimal

pub const one_point = 1_000_000_000

// A number that a file gives, in billionths of a point.
pub type Points = Int

// A sum of any number of Points, in the same unit.
pub type Score = i128

pub type NumberError =
  | not_a_number
  | not_exact  // It's a valid float, but is too large, too precise or not finite.

type Billionths = Decimal(9)

// Reads a number in the syntax of XML Schema's `double`.
pub fn parse(text: Str) -> Points {
  claim if succeeds { decimal.read(text, 9) == result }
  claim if fails { decimal.read(text, 9) is none }

  if Billionths.read(text) is some(number) { return number.units }
  if text is "INF" | "-INF" | "NaN" or is_decimal(text) { fail NumberError.not_exact }
  fail NumberError.not_a_number
}

// Whether the text is digits with an optional sign, however many there are.
pub fn is_integer(text: Str) -> Bool { is_digits(without_sign(text)) }

fn is_decimal(text: Str) -> Bool {
  (mantissa, exponent) = text.cut_in(exponent_marks)
  if exponent is some(power) and not is_integer(power) { return false }
  is_digits(without_sign(mantissa).replace_first(".", ""))
}

const exponent_marks = ascii_set("eE")

fn without_sign(text: Str) -> Str { text.strip_prefix("-") else text.trim_prefix("+") }

fn is_digits(text: Str) -> Bool {
  not text.is_empty() and text.bytes.all(byte => byte.is_digit())
}

// A score with all nine of its decimal places, less the zeros and any point that it ends with.
pub spec fn in_decimal(score: Int) -> [u8] {
  trimmed = fixed_point_text(score, 9).trim_end_chars("0")
  if trimmed.ends_with(".") { trimmed[..trimmed.size - 1] } else { trimmed }
}

pub spec fn with_unit(score: Int) -> [u8] {
  if score == 1_000_000_000 { "1 point" } else { in_decimal(score) + " points" }
}

// Writes a score in full, with no trailing zeros.
pub fn show(score: Score) -> Text {
  claim result == in_decimal(score)

  sign = if score < 0 { "-" } else { "" }
  whole = if score < 0 { -(score / one_point) } else { score / one_point }
  fraction = Int(score % one_point).abs().zero_pad(9)
  "{sign}{whole}.{fraction}".trim_end_chars("0").trim_suffix(".")
}

// Writes a score with its unit, as in "1 point" or "2.5 points".
pub fn show_with_unit(score: Score) -> Text {
  claim result == with_unit(score)

  if score == one_point { "1 point" } else { "{show(score)} points" }
}
