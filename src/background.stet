// The background is the smooth curve that a spectrum's peaks stand on. It's modelled as a cubic
// spline: a sum of overlapping B-splines, each of which spans four of its pieces.
import math
import ./cholesky { Cholesky }
import ./vectors { multiply, subtract }

// Pieces that span fewer peak widths than this begin to follow the peaks.
const usual_widths = 3.0

// Even those take something off a faint peak. So where peaks narrow toward low energies, the pieces
// keep the length that they have in the middle of the spectrum, up to this many widths.
const most_widths = 4.0

// A filter gives the tube's background an edge, which is steeper the lower it lies. To follow
// that, a piece spans only a share of the channels below it, down to the fewest peak widths.
pub table Flex | share: F64 | fewest_widths: F64 {
  stiff        | 0.2        | 2.0
  supple       | 0.125      | 0.9
}

// However narrow the peaks are, no piece is much shorter than either of these allows.
const min_piece_channels = 8.0
const max_pieces = 128.0

// A smooth cubic curve that is zero outside its channels.
type BSpline { start: Int, heights: List<F64> }

fn BSpline.end(self) -> Int { @start + @heights.size }

pub type Background { channels: Size, splines: List<BSpline> }

// Both lists have a width for each channel, as in `Widths`. The background mustn't follow either.
pub fn Background.new(detector_widths: [F64], covering_widths: [F64], flex: Flex) -> Background {
  require detector_widths.size == covering_widths.size

  channels = covering_widths.size

  // The outer B-splines need three more knots at each end. Any would give the same curves.
  end = F64(channels)
  var knots: List<F64> = [end + 3.0, end + 2.0, end + 1.0, end], knot = end
  while knot > 0.0 {
    // Each stretch takes the knots of its own width, so a wide peak moves no distant ones.
    own = knots_for(detector_widths, covering_widths[knot.to_int_clamped(0, channels - 1)], flex)
    nearest = own.find_min_by(other => (other - knot).abs()) else panic("the ends are knots")
    knot = own[min(nearest + 1, own.size - 1)]
    knots.push(knot)
  }

  knots.extend([-1.0, -2.0, -3.0])
  knots.reverse()
  splines = List.filled_by(knots.size - 4, i => spline_on(knots[i..i + 5], channels))
  Background { channels, splines }
}

// Returns where the pieces meet under peaks of one width, from the spectrum's end down to 0.
fn knots_for(detector_widths: [F64], peak_width: F64, flex: Flex) -> List<F64> {
  channels = detector_widths.size
  shortest = max(min_piece_channels, F64(channels) / max_pieces)
  midway = usual_widths * detector_widths[channels / 2]
  var knot = F64(channels)
  var knots: List<F64> = [knot]
  while knot > 0.0 {
    width = detector_widths[knot.to_int_clamped(0, channels - 1)]
    usual = midway.clamp(usual_widths * width, most_widths * width)

    // Scatter needs longer pieces to stand out. A peak that's only a little too wide gets none,
    // since an edge that they can't follow may pass for pigment.
    longest = max(usual, usual_widths * (peak_width - width))
    wanted = max(min(flex.share * knot, longest), flex.fewest_widths * peak_width)

    // Dividing what's left evenly leaves no sliver. The small term allows for rounding.
    knot -= knot / (knot / max(wanted, shortest) - 1e-9).ceil()
    knots.push(knot)
  }

  knots
}

// Returns the B-spline that spans five knots, by Cox and de Boor's formula.
fn spline_on(knots: [F64], channels: Size) -> BSpline {
  start = knots[0].floor().to_int_clamped(0, channels)
  end = knots[4].ceil().to_int_clamped(0, channels)
  heights = List.filled_by(end - start, offset => {
    x = F64(start + offset) + 0.5
    var parts = [0.0; 4]
    for i in 0..4 {
      if knots[i] <= x < knots[i + 1] { parts[i] = 1.0 }
    }

    for degree in 1..=3 {
      for i in 0..4 - degree {
        rise = (x - knots[i]) / (knots[i + degree] - knots[i])
        fall = (knots[i + degree + 1] - x) / (knots[i + degree + 1] - knots[i + 1])
        parts[i] = rise * parts[i] + fall * parts[i + 1]
      }
    }

    parts[0]
  })

  BSpline { start, heights }
}

// Takes the background out of spectra whose channels have been multiplied by the same scales.
pub type Remover { splines: List<BSpline>, overlaps: Cholesky }

pub fn Background.remover(self, scales: [F64]) -> Remover {
  require scales.size == @channels

  splines = @splines.map(spline => {
    BSpline { ..spline, heights: multiply(spline.heights, scales[spline.start..spline.end()]) }
  })

  overlaps = cholesky.stabilize(splines.map(a => splines.map(b => overlap(a, b))))
  Remover { splines, overlaps: Cholesky(overlaps) }
}

fn overlap(a: BSpline, b: BSpline) -> F64 {
  start = max(a.start, b.start)
  end = min(a.end(), b.end())
  if start >= end { return 0.0 }
  math.dot(a.heights[start - a.start..end - a.start], b.heights[start - b.start..end - b.start])
}

// Subtracts the curve that is nearest by least squares. That takes a little off each peak too,
// which cancels out when the references get the same treatment as the spectrum.
pub simd fn Remover.remove(self, take values: List<F64>) -> List<F64> {
  targets = @splines.map(spline => math.dot(spline.heights, values[spline.start..spline.end()]))
  for i, amount in @overlaps.solve(targets) {
    spline = @splines[i]
    subtract(edit values[spline.start..spline.end()], amount, spline.heights)
  }

  values
}
