// Chooses the gain that a spot is fitted at, by the rules in NOTES.md.
import ./basis { Basis }
import ./drift { Drift }
import ./guess { Guess }
import ./refusal { Refusal }
import ./spectrum { Spectrum }
import ./trial { Subject, Trial }

// Scores this close are about equal. Noise gives a wrong gain such a lead once in 30,000 at worst.
const tie = 16.0

// This is the score of elements that are 20 standard errors from zero. A fainter spot's own gain is
// so rough that a run of them would lose what a bright one had found.
const bright = 400.0

// This bounds the time for a spot that nothing explains, where every element has its own guess.
const max_climbs = 8

// `last_good` is the gain of the scan's last good spot.
pub fn choose_gain(basis: Basis, drift: Drift, spectrum: Spectrum, last_good: F64) -> F64 {
  proved require drift.allows(last_good)
  claim succeeds == (spectrum.size == basis.channels)
  claim if succeeds { drift.allows(result) }

  if spectrum.size != basis.channels { fail Refusal.wrong_channels(basis.channels) }
  if not drift.is_followed() { return 1.0 }

  subject = Subject(basis, drift, spectrum.map(count => F64(count)))
  far = F64(basis.narrowest_peak) / 4.0 / F64(basis.channels + drift.cut)
  var tops = List<Trial>(), goal = 0.0
  for Guess { gain, slack, .. } in guess.likely_gains(basis, subject, spacing: far) {
    if tops.size < max_climbs and tops.all(top => (top.gain - gain).abs() > slack) {
      top = subject.climb(subject.try_gain(gain), goal)
      goal = max(goal, top.score - tie)
      tops.push(top)
    }
  }

  unchanged = subject.try_gain(last_good)
  tops.push(subject.climb(unchanged, goal))
  pick(unchanged, tops, far)
}

fn pick(unchanged: Trial, tops: [Trial], far: F64) -> F64 {
  claim identical(result, unchanged.gain) or any top in tops { identical(result, top.gain) }

  best = tops.max_by(top => top.score) else panic("there's always a climb")
  own = tops
      .filter(top => top.score >= best.score - tie)
      .min_by(top => (top.gain - unchanged.gain).abs())
    else panic("the best ties with itself")

  is_clearly_better = unchanged.score < best.score - tie
  are_rivals = (own.gain - unchanged.gain).abs() >= far and own.elements != unchanged.elements
  if is_clearly_better or (own.score >= bright and not are_rivals) {
    own.gain
  } else {
    unchanged.gain
  }
}
