import random

expect Reading(Estimate { counts: each(0.0, 29.9, 30.0), error: 10.0 }, 0.5) == :undetected
expect Reading(Estimate { counts: 31.0, error: 10.0 }, 0.5) == :strength(62.0)

test "what a tare leaves is undetected unless it's above the noise limit" {
  estimate = Estimate { counts: 400.0, error: 20.0 }
  expect Reading(estimate, 0.5, tare: 678.0) == :strength(122.0)
  expect Reading(estimate, 0.5, tare: each(680.0, 799.0, 800.0, 801.0, 1e6)) == :undetected
}

expect Reading.undetected.word() == "nd"
expect Reading.strength(1234567.8).word() == "1234568"
expect Reading.strength(999.94).word() == "999.9"
expect Reading.strength(999.96).word() == "1000"
expect Reading.strength(12.3456).word() == "12.35"
expect Reading.strength(3.0 / 3600.0).word() == "0.0008333"

// The rule for printing a strength, judged from the word alone.
fn expect_four_digits(rate: F64) {
  word = Reading.strength(rate).word()
  (whole, after_point) = word.cut('.')
  fraction = after_point else ""
  digits = "{whole}{fraction}"
  expect digits.bytes.all(byte => byte.is_digit())
  expect whole == "0" or whole.get(0) is some('1'..='9')
  expect not word.ends_with(".")

  printed = word.to_float() else panic("{word} isn't a number")
  zeros = digits.bytes.find_where(byte => byte != '0') else panic("{rate} prints as zero")
  if printed < 10_000.0 { expect digits.size - zeros == 4 } else { expect after_point is none }

  // It's within half of its last digit, and of the strength's fourth. The small term allows for
  // reading the word back.
  miss = (printed - rate).abs() - 1e-14 * rate
  expect miss <= 0.5 / 10.0.powi(fraction.size)
  expect miss <= 0.0005 * 10.0.pow(rate.log10().floor())
}

// Reading.new is proved to give at least 10⁻⁴. The fullest spectrum in the shortest time has under
// 10²⁰ counts a second.
type Exponent = Int where -4 <= it <= 30

test "any strength prints as a positive number that is right to four digits" (
  exponent: Exponent,
  seed: u64,
) {
  var rng = random.new(seed)
  for _ in 0..50 {
    expect_four_digits((1.0 + 9.0 * rng.float()) * 10.0.powi(exponent))
  }
}

test "a strength has four digits where it rounds up to a power of ten, and on either side" {
  for exponent in -4..=30 {
    for leading in [1.0, 1.0005, 9.999, 9.9994, 9.9995, 9.9996] {
      bits = (leading * 10.0.powi(exponent)).bits()
      for nearby in bits - 16..=bits + 16 { expect_four_digits(F64.from_bits(nearby)) }
    }
  }
}
