// Curves that have a height in each channel, which simulated spectra are built from.
import math

// A bell curve's width at half height is this many of its standard deviations.
pub const deviations_per_width = (8.0 * 2.0.ln()).sqrt()

// The center is in channels from the first one's lower edge, and the width is at half height.
pub fn bell_curve(channels: Size, center: F64, width: F64, height: F64) -> List<F64> {
  deviation = width / deviations_per_width
  List.filled_by(channels, channel => {
    distance = (F64(channel) + 0.5 - center) / deviation
    height * (-distance * distance / 2.0).exp()
  })
}

pub fn with_total(counts: F64, heights: [F64]) -> List<F64> {
  total = math.sum(heights)
  heights.map(height => counts * height / total)
}

pub fn add(a: [F64], b: [F64]) -> List<F64> { List.filled_by(a.size, i => a[i] + b[i]) }
