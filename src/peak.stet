// Decides whether a run of a reference's channels is a peak, by comparing it with the channels
// beside it. Those are its flanks, and each is half as wide as the run.
import math
import ./spectrum { Span }
import ./tube_hump { could_be_hump }

// A flank needs this many channels to show a slope.
const min_flank = 2

// At either end of the spectrum a flank is cut short, and a wide peak is too like a slope. Each
// channel between the peak and that end lets it be a little wider.
const widest_at_end = Span { one_in: 32, plus: 4 }
const width_per_room = 4

// Rounding a smooth curve to whole counts can leave bumps of nearly this many counts a channel. It
// also adds this much variance.
const rounding_counts = 2.0
const rounding_variance = 1.0 / 12.0

// A peak has to rise above its flanks by a margin times their noise and tilt. The wider it is, the
// more it's like the top of a hump, so the margin grows with its share of the spectrum, up to 25
// for the widest. A short spectrum is padded for that, since any peak is a large share of it.
const min_margin = 5.0
const margin_per_share = 100.0
const padding_channels = 256

// How much the flanks' tilt counts, beside their noise.
const tilt_weight = 1.5

// The background under a peak is a line from one flank's center to the other's, which is bent to
// follow their slopes.
type Baseline { left: F64, right: F64, level: F64, slope: F64, bend: F64 = 0.0 }

fn Baseline.at(self, channel: F64) -> F64 {
  @level + (channel - @left) * (@slope + @bend * (channel - @right))
}

// Clarity is the peak's mean height over the scatter of its flanks. It's greatest when the run
// ends just where the tails sink into that scatter.
pub type Peak {
  pub readonly start: Int,
  pub readonly end: Int,
  pub readonly clarity: F64,
  baseline: Baseline,
}

pub fn Peak.background(self, channel: Int) -> F64 { @baseline.at(F64(channel)) }

// `noise` is the variance of a channel for each count in it.
pub fn Peak.between(counts: [F64], start: Int, end: Int, noise: F64) -> Peak? {
  if could_be_hump(counts.size, start, end) or could_be_slope(counts.size, start, end) {
    return none
  }

  candidate = Candidate(counts, start, end)
  height = candidate.mean - candidate.level
  if height <= rounding_counts { return none }

  spare = height / margin(counts.size, candidate.width) - candidate.height_deviation(noise)
  if spare <= 0.0 { return none }

  // The tilts take longer to find, so they're left until most runs have been turned down.
  tilts = candidate.tilts()
  if spare <= tilt_weight * candidate.crossing(tilts) { return none }

  baseline = Baseline { ..candidate.straight, bend: candidate.bend(tilts) }
  Peak { start, end, clarity: height / candidate.flank_scatter(noise), baseline }
}

fn could_be_slope(channels: Size, start: Int, end: Int) -> Bool {
  end - start > widest_at_end.among(channels) + width_per_room * room_beside(channels, start, end)
}

// Returns how many channels lie between a run and the nearer end of the spectrum.
fn room_beside(channels: Size, start: Int, end: Int) -> Int { min(start, channels - end) }

fn margin(channels: Size, width: Int) -> F64 {
  min_margin + margin_per_share * F64(width) / F64(channels + padding_channels)
}

// A run that may be a peak.
type Candidate {
  width: Int,
  mean: F64,
  left: Flank,
  right: Flank,
  has_short_flank: Bool,  // whether the spectrum's end cuts off much of one
  straight: Baseline,     // with no bend
  level: F64,             // of that baseline, under the run's middle
}

inline fn Candidate.new(counts: [F64], start: Int, end: Int) -> Candidate {
  width = end - start
  room = room_beside(counts.size, start, end)
  reach = max(width.ceil_div(2), min_flank)
  before = (max(start - reach, 0), start)
  after = (end, min(end + reach, counts.size))

  // If only one flank is left, it stands for both.
  left = Flank(counts, if start > 0 { before } else { after })
  right = Flank(counts, if end < counts.size { after } else { before })
  slope = if room > 0 { (right.mean - left.mean) / (right.center - left.center) } else { 0.0 }
  straight = Baseline { left: left.center, right: right.center, level: left.mean, slope }
  Candidate {
    width,
    mean: math.sum(counts[start..end]) / F64(width),
    left,
    right,
    has_short_flank: min(room, reach) < max(reach / 2, min_flank),
    straight,
    level: straight.at(F64(start + end - 1) / 2.0),
  }
}

// Returns the standard deviation that noise gives to the run's mean height above the baseline.
fn Candidate.height_deviation(self, noise: F64) -> F64 {
  from_flanks = @level / 4.0 * (1.0 / @left.size() + 1.0 / @right.size())
  max(noise * (@mean / F64(@width) + from_flanks), 0.0).sqrt()
}

// How much steeper each flank is than the straight baseline.
type Tilts { left: F64, right: F64 }

fn Candidate.tilts(self) -> Tilts {
  Tilts { left: @left.slope() - @straight.slope, right: @right.slope() - @straight.slope }
}

// Returns how many counts the tilts put a typical channel off the baseline. A peak's flanks lie
// along it, where those of a hump or an edge cross it.
fn Candidate.crossing(self, tilts: Tilts) -> F64 {
  squares = tilts.left.powi(2) * @left.spread() + tilts.right.powi(2) * @right.spread()
  (squares / @flank_channels()).sqrt()
}

// The slope of a short flank says little about the background.
fn Candidate.bend(self, tilts: Tilts) -> F64 {
  if @has_short_flank { return 0.0 }
  (tilts.right - tilts.left) / (2.0 * (@right.center - @left.center))
}

fn Candidate.flank_scatter(self, noise: F64) -> F64 {
  squares = @left.squared_misses(@straight.slope) + @right.squared_misses(@straight.slope)
  (squares / @flank_channels() + noise * max(@level, 0.0) + rounding_variance).sqrt()
}

fn Candidate.flank_channels(self) -> F64 { @left.size() + @right.size() }

type Flank { counts: [F64], center: F64, mean: F64 }

fn Flank.new(counts: [F64], channels: (Int, Int)) -> Flank {
  (start, end) = channels
  mean = math.sum(counts[start..end]) / F64(end - start)
  Flank { counts: counts[start..end], center: F64(start + end - 1) / 2.0, mean }
}

fn Flank.size(self) -> F64 { F64(@counts.size) }

// How far one of the flank's channels is from its center.
fn Flank.offset(self, i: Int) -> F64 { F64(i) - (@size() - 1.0) / 2.0 }

// The sum of the squared offsets.
fn Flank.spread(self) -> F64 { (@size().powi(3) - @size()) / 12.0 }

fn Flank.slope(self) -> F64 {
  if @counts.size == 1 { return 0.0 }
  var moment = 0.0
  for i, count in @counts { moment += (count - @mean) * @offset(i) }
  moment / @spread()
}

fn Flank.squared_misses(self, slope: F64) -> F64 {
  var total = 0.0
  for i, count in @counts { total += (count - @mean - slope * @offset(i)).powi(2) }
  total
}
