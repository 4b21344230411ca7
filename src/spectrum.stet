// A spectrum is a list of X-ray counts, one for each energy channel of the detector.

pub const min_channels = 16
pub const max_channels = 8192

pub type Spectrum = List<u32> where min_channels <= it.size <= max_channels

// A number of channels that grows with the spectrum, such as a fifth of them plus 8.
pub data Span { one_in: Int, plus: Int = 0 }

pub fn Span.among(self, channels: Size) -> Int { channels / @one_in + @plus }
