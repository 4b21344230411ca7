// A spectrum is a list of X-ray counts, one for each energy channel of the detector.

pub const min_channels = 16
pub const max_channels = 8192

pub type Spectrum = List<u32> where min_channels <= it.size <= max_channels

// Returns how many channels of the tallest peak reach at least half of its height.
pub fn peak_width(spectrum: [F64]) -> Size {
  top = spectrum.find_max_by(count => count) else panic("a spectrum has channels")
  half = spectrum[top] / 2.0
  before = spectrum[..top].find_last_where(count => count < half) else -1
  after = spectrum[top..].find_where(count => count < half) else spectrum.size - top
  top + after - before - 1
}
