// Writes numbers and formulas as a physicist would.
import big { Integer }

import ./complex { Complex }
import ./exact { Parts }
import ./grid { Point }
import ./marks { Factors }
import ./reading { Value }

const raised_digits: List<Text> = ["⁰", "¹", "²", "³", "⁴", "⁵", "⁶", "⁷", "⁸", "⁹"]

// A fraction with a larger number than this in it says less than its decimals do.
const largest_in_fraction = 9999

pub fn whole(number: Int) -> Text {
  if number < 0 { "−{-number}" } else { "{number}" }
}

pub fn signed(number: Int) -> Text {
  if number > 0 { "+{number}" } else { whole(number) }
}

pub fn raised(power: Int) -> Text {
  digits = "{power.abs()}".bytes.map(digit => raised_digits[digit - '0']).join("")
  if power < 0 { "⁻{digits}" } else { digits }
}

// Rounds to significant digits, so that nothing but zero is ever written as 0.
pub fn real(number: F64, digits: Int) -> Text {
  if number < 0.0 { return "−{real(-number, digits)}" }
  if number == 0.0 { return "0" }

  var exponent = number.log10().floor().to_int_clamped()
  if (number / 10.0.powi(exponent)).round_to(digits - 1) >= 10.0 { exponent += 1 }
  if -3 <= exponent < digits { return trimmed(number, digits - 1 - exponent) }
  "{trimmed(number / 10.0.powi(exponent), digits - 1)}×10{raised(exponent)}"
}

fn trimmed(number: F64, places: Int) -> Text {
  var text = number.to_fixed(places)
  while text.has('.') and (text.ends_with("0") or text.ends_with(".")) {
    text.truncate(text.size - 1)
  }

  text
}

pub fn decimal(number: Complex, digits: Int = 4) -> Text {
  sum_of_parts(real(number.re, digits), real(number.im, digits))
}

fn sum_of_parts(re: Str, im: Str) -> Text {
  if im == "0" { return re }
  if re == "0" { return multiple(im, "i") }
  if im.strip_prefix("−") is some(size) { return "{re} − {multiple(size, "i")}" }
  "{re} + {multiple(im, "i")}"
}

pub fn multiple(count: Str, symbol: Str) -> Text {
  match count {
    "1" => symbol
    "−1" => "−{symbol}"
    else => "{count}{symbol}"
  }
}

// Gives a text such as "2πi" or "(3 − 4i)π/25", or none if that would be unwieldy.
pub fn exactly(value: Value) -> Text? {
  (re, im, denominator) = try lowest_terms(value.times_pi.parts())
  if re == 0 and im == 0 { return "0" }
  top = match (re, im) {
    (_, 0) => multiple(whole(re), "π")
    (0, _) => multiple(whole(im), "πi")
    else => "({sum_of_parts(whole(re), whole(im))})π"
  }

  if denominator == 1 { top } else { "{top}/{denominator}" }
}

// The exact form if there's a short one, and otherwise the decimal.
pub fn briefly(value: Value) -> Text { exactly(value) else decimal(value.rounded()) }

// A greatest common divisor would be slow on long numbers. So floats propose the denominator, and
// exact division confirms it.
fn lowest_terms(parts: Parts) -> (Int, Int, Int)? {
  re = try parts.re.divide_to_float(parts.denominator)
  im = try parts.im.divide_to_float(parts.denominator)
  for denominator in 1..=largest_in_fraction {
    if looks_whole(re * F64(denominator)) and looks_whole(im * F64(denominator)) {
      return (
        try small_quotient(parts.re.mul_int(denominator), parts.denominator),
        try small_quotient(parts.im.mul_int(denominator), parts.denominator),
        denominator,
      )
    }
  }

  none
}

fn looks_whole(number: F64) -> Bool { number.is_near(number.round(), 1e-9) }

fn small_quotient(top: Integer, bottom: Integer) -> Int? {
  division = try top.div_rem_truncated(bottom)
  quotient = try division.quotient.to_int()
  if division.remainder.is_zero() and -largest_in_fraction <= quotient <= largest_in_fraction {
    quotient
  } else {
    none
  }
}

// The factors above and below the line of a function's formula.
pub fn numerator(factors: Factors) -> List<Text> { factors_with_sign(factors, 1) }
pub fn denominator(factors: Factors) -> List<Text> { factors_with_sign(factors, -1) }

fn factors_with_sign(factors: Factors, sign: Int) -> List<Text> {
  var texts = List<Text>()
  for place, power in factors {
    if power * sign > 0 { texts.push(factor(place, power * sign)) }
  }

  texts
}

fn factor(place: Point, power: Int) -> Text {
  offset = decimal(-Complex.at(place))
  base = match offset.strip_prefix("−") {
    some(rest) => "(z − {rest})"
    none if offset == "0" => "z"
    none => "(z + {offset})"
  }

  if power == 1 { base } else { base + raised(power) }
}
