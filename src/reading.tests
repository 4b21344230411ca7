import random
import ./basis { Basis }
import ./fit { Fit }
import ./references { Reference, References }
import ./simulated/counting { noiseless, noisy }
import ./simulated/detector { coarse }
import ./simulated/fresco { coarse_spot, metals }
import ./simulated/labs { draw_lab, draw_scale }

expect Reading(Estimate { counts: each(0.0, 29.9, 30.0), error: 10.0 }, 0.5) == :undetected
expect Reading(Estimate { counts: 31.0, error: 10.0 }, 0.5) == :strength(62.0)

test "what a tare leaves is undetected unless it's above the noise limit" {
  estimate = Estimate { counts: 400.0, error: 20.0 }
  expect Reading(estimate, 0.5, tare: 678.0) == :strength(122.0)
  expect Reading(estimate, 0.5, tare: each(680.0, 799.0, 800.0, 801.0, 1e6)) == :undetected
}

expect Reading.undetected.word() == "nd"
expect Reading.strength(1234567.8).word() == "1234568"
expect Reading.strength(999.94).word() == "999.9"
expect Reading.strength(999.96).word() == "1000"
expect Reading.strength(12.3456).word() == "12.35"
expect Reading.strength(3.0 / 3600.0).word() == "0.0008333"

// The rule for printing a strength, judged from the word alone.
fn expect_four_digits(rate: F64) {
  word = Reading.strength(rate).word()
  (whole, after_point) = word.cut('.')
  fraction = after_point else ""
  digits = "{whole}{fraction}"
  expect digits.bytes.all(byte => byte.is_digit())
  expect whole == "0" or whole.get(0) is some('1'..='9')
  expect not word.ends_with(".")

  printed = word.to_float() else panic("{word} isn't a number")
  zeros = digits.bytes.find_where(byte => byte != '0') else panic("{rate} prints as zero")
  if printed < 10_000.0 { expect digits.size - zeros == 4 } else { expect after_point is none }

  // It's within half of its last digit, and of the strength's fourth. The small term allows for
  // reading the word back.
  miss = (printed - rate).abs() - 1e-14 * rate
  expect miss <= 0.5 / 10.0.powi(fraction.size)
  expect miss <= 0.0005 * 10.0.pow(rate.log10().floor())
}

// Reading.new is proved to give at least 10⁻⁴. The fullest spectrum in the shortest time has under
// 10²⁰ counts a second.
type Exponent = Int where -4 <= it <= 30

test "any strength prints as a positive number that is right to four digits" (
  exponent: Exponent,
  seed: u64,
) {
  var rng = random.new(seed)
  for _ in 0..50 {
    expect_four_digits((1.0 + 9.0 * rng.float()) * 10.0.powi(exponent))
  }
}

test "a strength has four digits where it rounds up to a power of ten, and on either side" {
  for exponent in -4..=30 {
    for leading in [1.0, 1.0005, 9.999, 9.9994, 9.9995, 9.9996] {
      bits = (leading * 10.0.powi(exponent)).bits()
      for nearby in bits - 16..=bits + 16 { expect_four_digits(F64.from_bits(nearby)) }
    }
  }
}

fn read_all(basis: Basis, spectrum: List<u32>, dwell: Dwell) -> List<Reading> {
  Fit(basis, spectrum).estimates.map(estimate => Reading(estimate, dwell))
}

test "the same paint has the same strength however long the probe stays" {
  dwell = each(0.01, 1.0, 600.0)
  spectrum = noiseless(coarse_spot([(:lead, 1e6 * dwell)], background: 5000.0 * dwell))
  readings = read_all(Basis(coarse.references([:iron, :lead])), spectrum, dwell)
  expect readings is [:undetected, :strength(rate)] and (rate - 1e6).abs() < 1000.0
}

// A thousand chances at one in 700 would give six false detections about once in 300 tries.
test "absent elements are rarely detected, even under lead, and a faint one is" {
  set_time_limit(120s)
  basis = Basis(coarse.references(metals))
  spot = coarse_spot([(:copper, 1000.0), (:lead, 200_000.0)], background: each(0.0, 2.0, 500.0))
  var rng = random.new(2), false_detections = 0
  for _ in 0..333 {
    [iron, copper, mercury, arsenic, _] =
      read_all(basis, noisy(edit rng, spot), 1.0) else panic("there are five elements")
    expect copper is :strength(_)
    false_detections += [iron, mercury, arsenic].count(reading => reading is not :undetected)
  }

  expect false_detections < 6
}

// With no background, 60 counts scatter by about 8, however many channels they fall in.
test "a faint element is detected however finely the detector divides its peaks" {
  split = each(1, 4, 16)
  lead = coarse_spot([(:lead, 1.0 / F64(split))]).flat_map(mean => List.filled(split, mean))
  var references = References(), rng = random.new(6)
  references.add(Reference { name: "lead", spectrum: noiseless(lead.map(mean => 1e9 * mean)) })
  basis = Basis(references)
  for _ in 0..50 {
    expect read_all(basis, noisy(edit rng, lead.map(mean => 60.0 * mean)), 1.0) is [:strength(_)]
  }
}

// At one in 700, 6,000 chances would give 20 false detections about once in 1,500 tries.
test "in drawn faint spots, stray counts rarely pass for an absent element" {
  set_time_limit(120s)
  (fewest, most) = each((16, 200), (200, 2000))
  var rng = random.new(fewest), absent = 0, false_detections = 0
  while absent < 6000 {
    lab = draw_lab(edit rng, rng.between(fewest, most))
    for _ in 0..20 {
      truth =
        lab.shapes.map(_ => if rng.chance(0.7) { 0.0 } else { draw_scale(edit rng, 3.0, 1e3) })
      background = lab.draw_background(edit rng, draw_scale(edit rng, 0.001, 3.0))
      for i, reading in read_all(lab.basis, noisy(edit rng, lab.means(truth, background)), 1.0) {
        if truth[i] == 0.0 { absent += 1 }
        if truth[i] == 0.0 and reading is :strength(_) { false_detections += 1 }
      }
    }
  }

  expect false_detections < 20
}
