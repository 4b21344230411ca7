// Works out how wide the detector's own peaks are at every energy. The square of their width rises
// along a straight line, or stays level. Most of the references' peaks lie on that trend, though
// scatter and crowded lines don't.
import math
import ./bell { Bell }

// By its last channel, a usual detector's peaks span a little more than this share of the spectrum.
// A background that's sized for these still follows a bright tube, so they're safe to assume.
const usual_share = 1.0 / 150.0

// Widening alone makes no peak span more than this share. Otherwise scatter could pass for it.
const most_share = 1.0 / 40.0

// A peak is on a trend if its width is within the first share of it, besides its own doubt. Past
// the second, it's of another kind, and says no more about the trend.
const min_miss = 0.005
const max_miss = 0.1

// One way that the peaks might widen, which passes through the anchor. `slope` is what each channel
// adds to the square of the width.
type Trend { anchor: Bell, slope: F64 }

// Returns a width for each channel, in whole channels at half height. None is below `narrowest`,
// which is that of the narrowest reference.
pub fn detector_widths(bells: [Bell], narrowest: F64, channels: Size) -> List<F64> {
  trend =
    best_trend(bells, narrowest, end: F64(channels)) else return List.filled(channels, narrowest)
  List.filled_by(channels, i => max(trend.width_at(F64(i) + 0.5).round(), narrowest))
}

fn best_trend(bells: [Bell], narrowest: F64, end: F64) -> Trend? {
  // However many wide peaks agree, a trend has to pass through a narrow one.
  anchors =
    bells.filter(bell => bell.width * (1.0 + bell.doubt) <= max(1.1 * narrowest, usual_share * end))
  trends =
    anchors.sorted_by(bell => bell.doubt).flat_map(anchor => trends_through(anchor, bells, end))
  trends[try trends.find_min_by(trend => math.sum_of(bells, bell => trend.miss(bell)))]
}

// The first trend wins a tie, so peaks widen as usual unless the references show that they don't.
fn trends_through(anchor: Bell, bells: [Bell], end: F64) -> List<Trend> {
  usual = Bell { center: end, width: usual_share * end, doubt: 0.0 }
  others = bells.filter(bell => bell.center != anchor.center)
  slopes = [slope_between(anchor, usual), 0.0] + others.map(bell => slope_between(anchor, bell))

  // Any steeper than the first of these, and a trend would run out of width above the first
  // channel.
  steepest = min(anchor.width.powi(2) / anchor.center, (most_share * end).powi(2) / end)
  slopes.map(slope => Trend { anchor, slope: slope.clamp(0.0, steepest) })
}

fn slope_between(a: Bell, b: Bell) -> F64 {
  (b.width.powi(2) - a.width.powi(2)) / (b.center - a.center)
}

fn Trend.width_at(self, channel: F64) -> F64 {
  (@anchor.width.powi(2) + @slope * (channel - @anchor.center)).sqrt()
}

fn Trend.miss(self, bell: Bell) -> F64 {
  off = (bell.width / @width_at(bell.center) - 1.0).abs()
  (off - bell.doubt).clamp(min_miss, max_miss)
}
