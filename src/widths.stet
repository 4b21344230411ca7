// Measures the references' peaks, whatever their shape, so that the background won't follow them. A
// width is in whole channels, at half of a peak's height.
import ./runs { Crest, Run, runs_where }

// A reference's peaks cover the channels that reach this share of its highest.
const min_height = 0.01

// Returns the width of the narrowest among the shapes' tallest peaks.
pub fn narrowest(shapes: [List<F64>]) -> F64 {
  shapes.map(shape => measure(shape)).min() else panic("a scan has references")
}

// Returns the width of the widest peak that covers each channel, or the narrowest where none does.
pub fn by_channel(shapes: [List<F64>], channels: Size) -> List<F64> {
  var widths = List.filled(channels, narrowest(shapes))
  for shape in shapes {
    foot = min_height * (shape.max() else panic("a spectrum has channels"))
    for Run { start, end } in runs_where(channels, i => shape[i] >= foot) {
      own = measure(shape[start..end])
      for edit width in widths[start..end] { width = max(width, own) }
    }
  }

  widths
}

// Equal peaks can have a channel more or less above half their height, by how they fall on the
// channels. Following their sides between the channels gives them equal widths.
fn measure(heights: [F64]) -> F64 {
  Crest { start, width, level } = Crest(heights, share: 0.5)
  (first, last) = (heights[start], heights[start + width - 1])
  (before, after) = (heights.get(start - 1) else 0.0, heights.get(start + width) else 0.0)
  (F64(width - 1) + (first - level) / (first - before) + (last - level) / (last - after)).round()
}
