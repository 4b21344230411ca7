// Decides whether a stretch of a reference is a peak, by comparing it with the channels beside it.
// Those are its flanks, and each is half as wide as the stretch.
import math
import ./tube_hump { could_be_hump }

// Rounding a smooth curve to whole counts can leave bumps of nearly this height.
const min_height = 2.0

// The background under a peak is a line from one flank's center to the other's, which is bent to
// follow their slopes.
type Baseline { left: F64, right: F64, level: F64, slope: F64, bend: F64 = 0.0 }

fn Baseline.at(self, channel: F64) -> F64 {
  @level + (channel - @left) * (@slope + @bend * (channel - @right))
}

// Clarity is the peak's mean height over the scatter of its flanks. It's greatest when the stretch
// ends just where the tails sink into that scatter.
pub type Peak {
  pub readonly start: Int,
  pub readonly end: Int,
  pub readonly clarity: F64,
  baseline: Baseline,
}

pub fn Peak.background(self, channel: Int) -> F64 { @baseline.at(F64(channel)) }

// `noise` is the variance of a channel for each count in it.
pub fn Peak.between(counts: [F64], start: Int, end: Int, noise: F64) -> Peak? {
  // At either end of the spectrum a flank is cut short, and a wide peak is too like a slope.
  width = end - start
  room = min(start, counts.size - end)
  if width > counts.size / 32 + 4 * (room + 1) { return none }
  if could_be_hump(counts.size, start, end) { return none }

  // If only one flank is left, it stands for both.
  reach = max(width.ceil_div(2), 2)
  before = (max(start - reach, 0), start)
  after = (end, min(end + reach, counts.size))
  left = Flank(counts, if start > 0 { before } else { after })
  right = Flank(counts, if end < counts.size { after } else { before })
  span = right.center - left.center
  slope = if room > 0 { (right.mean - left.mean) / span } else { 0.0 }
  var baseline = Baseline { left: left.center, right: right.center, level: left.mean, slope }

  mean = math.sum(counts[start..end]) / F64(width)
  level = baseline.at(F64(start + end - 1) / 2.0)
  height = mean - level
  variance = noise * (mean / F64(width) + level / 4.0 * (1.0 / left.size() + 1.0 / right.size()))

  // The wider a stretch is, the more it's like the top of a hump, and the more it has to stand out.
  margin = 5.0 + 100.0 * F64(width) / F64(counts.size + 256)
  spare = height / margin - max(variance, 0.0).sqrt()
  if height <= min_height or spare <= 0.0 { return none }

  // A peak's flanks lie along the line, where those of a hump or an edge cross it.
  (left_tilt, right_tilt) = (left.slope() - slope, right.slope() - slope)
  flank_channels = left.size() + right.size()
  crossing = left_tilt.powi(2) * left.spread() + right_tilt.powi(2) * right.spread()
  if spare <= 1.5 * (crossing / flank_channels).sqrt() { return none }

  // The slope of a short flank says little about the background.
  if min(room, reach) >= max(reach / 2, 2) {
    baseline.bend = (right_tilt - left_tilt) / (2.0 * span)
  }

  // The last term is the variance of rounding to whole counts.
  scatter = (left.squared_misses(slope) + right.squared_misses(slope)) / flank_channels
  clarity = height / (scatter + noise * max(level, 0.0) + 1.0 / 12.0).sqrt()
  Peak { start, end, clarity, baseline }
}

type Flank { counts: [F64], center: F64, mean: F64 }

fn Flank.new(counts: [F64], channels: (Int, Int)) -> Flank {
  (start, end) = channels
  mean = math.sum(counts[start..end]) / F64(end - start)
  Flank { counts: counts[start..end], center: F64(start + end - 1) / 2.0, mean }
}

fn Flank.size(self) -> F64 { F64(@counts.size) }

// How far one of the flank's channels is from its center.
fn Flank.offset(self, i: Int) -> F64 { F64(i) - (@size() - 1.0) / 2.0 }

// The sum of the squared offsets.
fn Flank.spread(self) -> F64 { (@size().powi(3) - @size()) / 12.0 }

fn Flank.slope(self) -> F64 {
  if @counts.size == 1 { return 0.0 }
  var moment = 0.0
  for i, count in @counts { moment += (count - @mean) * @offset(i) }
  moment / @spread()
}

fn Flank.squared_misses(self, slope: F64) -> F64 {
  var total = 0.0
  for i, count in @counts { total += (count - @mean - slope * @offset(i)).powi(2) }
  total
}
