// A spectrum is a list of X-ray counts, one for each energy channel of the detector.
import ./runs { Crest }

pub const min_channels = 16
pub const max_channels = 8192

pub type Spectrum = List<u32> where min_channels <= it.size <= max_channels

// Returns how many channels of the tallest peak reach at least half of its height.
pub fn peak_width(spectrum: [F64]) -> Size { Crest(spectrum, share: 0.5).width }
