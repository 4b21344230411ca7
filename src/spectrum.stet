// A spectrum is a list of X-ray counts, one for each energy channel of the detector.

pub const min_channels = 16
pub const max_channels = 8192

pub type Spectrum = List<u32> where min_channels <= it.size <= max_channels
