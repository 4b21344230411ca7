// The background is the smooth curve that a spectrum's peaks stand on. It's modelled as a cubic
// spline: a sum of overlapping humps, each several times wider than a peak.
import math
import ./cholesky { Cholesky }
import ./vectors { multiply, subtract }

// Wider pieces can't follow the steep edge that a filter gives the tube's background, and narrower
// ones begin to follow the peaks.
const peaks_per_piece = 3

const min_piece_channels = 8
const max_pieces = 128

// A cubic B-spline, which is zero outside its channels.
type Hump { start: Int, heights: List<F64> }

fn Hump.end(self) -> Int { @start + @heights.size }

pub type Background { channels: Size, humps: List<Hump> }

// peak_width is in channels, at half of a typical peak's height.
pub fn Background.new(channels: Size, peak_width: Size) -> Background {
  piece_channels = max(peaks_per_piece * peak_width, min_piece_channels)
  pieces = min(channels.ceil_div(piece_channels), max_pieces)
  humps = List.filled_by(pieces + 3, i => hump_at(i - 1, pieces, channels))
  Background { channels, humps }
}

// Returns the hump whose top is at a knot. The knots from 0 to `pieces` divide the channels evenly.
fn hump_at(knot: Int, pieces: Int, channels: Size) -> Hump {
  start = max(knot - 2, 0) * channels / pieces
  end = (min(knot + 2, pieces) * channels).ceil_div(pieces)
  heights = List.filled_by(end - start, i => {
    distance = ((F64(start + i) + 0.5) * F64(pieces) / F64(channels) - F64(knot)).abs()
    max(2.0 - distance, 0.0).powi(3) - 4.0 * max(1.0 - distance, 0.0).powi(3)
  })

  Hump { start, heights }
}

// Takes the background out of spectra whose channels have been multiplied by the same scales.
pub type Remover { humps: List<Hump>, overlaps: Cholesky }

pub fn Background.remover(self, scales: [F64]) -> Remover {
  require scales.size == @channels

  humps = @humps.map(hump => {
    Hump { ..hump, heights: multiply(hump.heights, scales[hump.start..hump.end()]) }
  })

  overlaps = cholesky.stabilize(humps.map(a => humps.map(b => overlap(a, b))))
  Remover { humps, overlaps: Cholesky(overlaps) }
}

fn overlap(a: Hump, b: Hump) -> F64 {
  start = max(a.start, b.start)
  end = min(a.end(), b.end())
  if start >= end { return 0.0 }
  math.dot(a.heights[start - a.start..end - a.start], b.heights[start - b.start..end - b.start])
}

// Subtracts the curve that is nearest by least squares. That takes a little off each peak too,
// which cancels out when the references get the same treatment as the spectrum.
pub simd fn Remover.remove(self, take values: List<F64>) -> List<F64> {
  targets = @humps.map(hump => math.dot(hump.heights, values[hump.start..hump.end()]))
  for i, amount in @overlaps.solve(targets) {
    hump = @humps[i]
    subtract(edit values[hump.start..hump.end()], amount, hump.heights)
  }

  values
}
