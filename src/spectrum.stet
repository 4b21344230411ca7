// A spectrum is a list of X-ray counts, one for each energy channel of the detector.

pub const min_channels = 16
pub const max_channels = 8192

pub type Spectrum = List<u32> where min_channels <= it.size <= max_channels

// The channels of the tallest peak that reach a level.
pub data Crest { start: Int, width: Size, level: F64 }

// `share` is the level, as a share of the peak's height.
pub fn Crest.new(spectrum: [F64], share: F64) -> Crest {
  top = spectrum.find_max_by(count => count) else panic("a spectrum has channels")
  level = share * spectrum[top]
  before = spectrum[..top].find_last_where(count => count < level) else -1
  after = spectrum[top..].find_where(count => count < level) else spectrum.size - top
  Crest { start: before + 1, width: top + after - before - 1, level }
}

// Returns how many channels of the tallest peak reach at least half of its height.
pub fn peak_width(spectrum: [F64]) -> Size { Crest(spectrum, share: 0.5).width }
