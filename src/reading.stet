// Decides what to report for one element at one spot.
import ./estimate { Estimate }

// The noise limit, in standard errors. Noise alone passes it at about one spot in 700.
const noise_limit = 3.0

pub const min_dwell = 0.000001
pub const max_dwell = 3600.0

// The time that the probe spent at a spot, in seconds.
pub type Dwell = F64 where min_dwell <= it <= max_dwell

pub const max_tare = 1_000_000.0

// The counts a second that the scanner itself adds to an element's peaks.
pub type Tare = F64 where 0.0 <= it <= max_tare

pub type Reading = undetected | strength(counts_per_second: F64)

pub fn Reading.new(estimate: Estimate, dwell: Dwell, tare: Tare = 0.0) -> Reading {
  claim (result is :undetected) == (estimate.counts - tare * dwell <= 3.0 * estimate.error)
  claim if result is :strength(rate) { identical(rate, (estimate.counts - tare * dwell) / dwell) }

  // A tare of 0 changes nothing, even by rounding.
  claim if tare == 0.0 {
    (result is :undetected) == (estimate.counts <= 3.0 * estimate.error)
      and if result is :strength(rate) { identical(rate, estimate.counts / dwell) }
  }

  // A strength is never negative, or so faint that `word` would run out of places for it.
  claim if result is :strength(rate) { rate >= 0.0001 }

  // The scanner's counts are as noisy as the wall's, so taking them off leaves the error as it is.
  from_wall = estimate.counts - tare * dwell
  if from_wall > noise_limit * estimate.error { :strength(from_wall / dwell) } else { :undetected }
}

// A strength has at least four significant digits, so a faint one isn't rounded to zero.
pub fn Reading.word(self) -> Text {
  :strength(rate) = self else return "nd"
  magnitude = (rate / 0.99995).log10().floor()  // 999.96 rounds up to the next power of ten.
  rate.to_fixed((3.0 - magnitude).to_int_clamped(0, 12))
}
