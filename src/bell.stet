// Measures a reference's peaks to a small part of a channel, by fitting a bell curve to each.
// widths.stet says what this measure and the others are for.
import math
import ./cholesky { Cholesky }
import ./runs { Crest, runs_where }
import ./vectors { multiply, subtract }

// Peaks are parted by the channels below this share of the reference's highest.
const parting_share = 0.05

// Below this share of its own height, a peak's sides may run into a tail or a neighbor.
const crest_share = 0.25

// An element has only a few strong lines, so a reference with hundreds needn't slow a scan down.
const max_bells = 3

// Noise seldom moves a measure by more standard errors than this.
const deviations = 3.0

// A lesser line that has merged with a peak skews its counts by some share, and widens it by up to
// about this many times as much.
const doubt_per_skew = 10.0

// The center and the width at half height are in channels. `doubt` is the share by which noise or
// a lesser line may have put the width off.
pub data Bell { center: F64, width: F64, doubt: F64 }

// Returns the surest peaks in counts that have no background, starting with the very surest. Of
// peaks that run together, only the tallest is measured.
pub fn find(counts: [F64]) -> List<Bell> {
  foot = parting_share * (counts.max() else panic("a spectrum has channels"))
  var bells = runs_where(counts.size, i => counts[i] > foot)
    .filter_map(run => Bell.fit(counts[run.start..run.end], run.start))
  bells.sort_by(bell => bell.doubt)
  bells.truncate(max_bells)
  bells
}

// Fits a cubic to the logarithms of the counts, in a run that starts at channel `first`. A bell
// curve's would be a parabola. Returns none if the peak is too narrow, or doesn't clearly bend.
fn Bell.fit(run: [F64], first: Int) -> Bell? {
  Crest { start, width, .. } = Crest(run, crest_share)
  if width < 3 { return none }

  counts = run[start..start + width]
  middle = F64(width) / 2.0
  powers = List.filled_by(4, n => List.filled_by(width, i => (F64(i) + 0.5 - middle).powi(n)))

  // The variance of a count's logarithm is one over the count.
  weighted = powers.map(power => multiply(power, counts))
  logarithms = counts.map(count => count.ln())
  target = weighted.map(power => math.dot(power, logarithms))
  factor = Cholesky(cholesky.stabilize(weighted.map(a => powers.map(b => math.dot(a, b)))))
  bend = -factor.solve(target)[2]
  bend_doubt = deviations * factor.inverse_diagonal()[2].sqrt()
  if bend <= bend_doubt { return none }

  // This is how far the cubic's last term lowers chi-square, beyond what noise would.
  lopsided = max(factor.half_solve(target)[3].powi(2) - deviations.powi(2), 0.0)
  Bell {
    center: F64(first + start) + middle,
    width: 2.0 * (2.0.ln() / bend).sqrt(),
    doubt: bend_doubt / bend / 2.0 + doubt_per_skew * (lopsided / math.sum(counts)).sqrt(),
  }
}
