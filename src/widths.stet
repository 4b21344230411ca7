// Measures how wide the references' peaks are, in channels at half of their height. There are three
// measures. They give different answers, so swapping one for another would change the maps.
//
// - `counted_width` counts the channels that reach half height. It can be a channel off, which is
//   good enough to size the steps of the search for a gain, and those of a redrawn tail.
// - `interpolated_width` follows a peak's sides between the channels, so equal peaks get equal
//   widths however they fall. It takes a peak of any shape, and keeps the background from following
//   one.
// - `Bell.fit`, in bell.stet, is good to a small part of a channel and knows its own doubt, but
//   only takes a clear bell curve. It's the only one that's fine enough to show how peaks widen.
import ./bell
import ./runs { Crest, Run, runs_where }
import ./widening

// A reference's peaks cover the channels that reach this share of its highest.
const covering_share = 0.01

pub data Widths {
  detector: List<F64>,      // for each channel, the width that an element's peak would have there
  covering: List<F64>,      // for each channel, the width of the references' widest peak there
  narrowest_counted: Size,  // the least among the references' tallest peaks
}

// The shapes are the signatures, scaled. A bell's doubt needs the counts as they were measured.
pub fn Widths.new(signatures: [List<F64>], shapes: [List<F64>], channels: Size) -> Widths {
  // The narrowest peak is measured twice. The background compares it with the other peaks, so it
  // has to have their measure. The search for a gain spaces its guesses and breaks its ties by the
  // count.
  narrowest =
    shapes.map(shape => interpolated_width(shape)).min() else panic("a scan has references")
  narrowest_counted =
    shapes.map(shape => counted_width(shape)).min() else panic("a scan has references")

  bells = signatures.flat_map(signature => bell.find(signature))
  Widths {
    detector: widening.detector_widths(bells, narrowest, channels),
    covering: covering_widths(shapes, narrowest, channels),
    narrowest_counted,
  }
}

// Returns the width of the widest peak that covers each channel, or `narrowest` where none does.
fn covering_widths(shapes: [List<F64>], narrowest: F64, channels: Size) -> List<F64> {
  var widths = List.filled(channels, narrowest)
  for shape in shapes {
    foot = covering_share * (shape.max() else panic("a spectrum has channels"))
    for Run { start, end } in runs_where(shape.size, i => shape[i] >= foot) {
      own = interpolated_width(shape[start..end])
      for edit width in widths[start..end] { width = max(width, own) }
    }
  }

  widths
}

// Measures the tallest peak.
pub fn counted_width(heights: [F64]) -> Size { Crest(heights, share: 0.5).width }

// Measures the tallest peak, and rounds its width to whole channels.
fn interpolated_width(heights: [F64]) -> F64 {
  Crest { start, width, level } = Crest(heights, share: 0.5)
  (first, last) = (heights[start], heights[start + width - 1])
  (before, after) = (heights.get(start - 1) else 0.0, heights.get(start + width) else 0.0)
  (F64(width - 1) + (first - level) / (first - before) + (last - level) / (last - after)).round()
}
