// Guesses where a spot's gain might be, by sliding each reference over it alone. That's far cheaper
// than a trial, so it can look everywhere within the limit.
import ./basis { Basis }
import ./runs { Crest }
import ./stretch { moved }
import ./trial { Subject }
import ./vectors { multiply }

// Noise seldom matches a reference better than this.
const min_match = 6.0

// A gain that explains the spot has to account for its brightest peaks.
const min_share_of_best = 0.1

// A reference's channels are used if they reach this share of its highest. If very many do, the
// highest of them are enough to place it.
const min_share_used = 0.02
const max_channels_used = 512

// `matched` is about how far the reference lowers chi-square. It does nearly as well at any gain
// within `slack` of this one, which is a quarter of the range where it does at least half as well.
pub data Guess { gain: F64, slack: F64, matched: F64 }

// Returns the gain that suits each of the brightest elements, starting with the best match.
pub fn likely_gains(basis: Basis, subject: Subject, spacing: F64) -> List<Guess> {
  claim every guess in result { subject.drift.allows(guess.gain) }

  drift = subject.drift
  reach = (drift.percent / 100.0 / spacing).ceil().to_int() else panic("the spacing isn't zero")
  gains = List.filled_by(2 * reach + 1, i => drift.nearest_allowed(1.0 + F64(i - reach) * spacing))
  prove every gain in gains { drift.allows(gain) }
  guesses = basis.shapes.map(shape => best_guess(slide(shape, subject, gains), gains, spacing))
  prove every guess in guesses { drift.allows(guess.gain) }
  ranked = guesses.sorted_by(guess => -guess.matched)
  ranked.filter(guess => guess.matched >= max(min_match, min_share_of_best * ranked[0].matched))
}

fn best_guess(matches: [F64], gains: [F64], spacing: F64) -> Guess {
  claim any gain in gains { identical(result.gain, gain) }

  best = matches.find_max_by(matched => matched) else panic("1 is always among the gains")
  slack = spacing * F64(Crest(matches, share: 0.5).width) / 4.0
  Guess { gain: gains[best], slack, matched: matches[best] }
}

// Returns how well a shape matches the spot at each gain.
fn slide(shape: [F64], subject: Subject, gains: [F64]) -> List<F64> {
  highest = shape.max() else panic("a spectrum has channels")
  tall = List
    .filled_by(shape.size, i => i)
    .filter(i => shape[i] >= min_share_used * highest)
    .sorted_by(i => -shape[i])
  pulls = multiply(subject.spot.residue, subject.spot.scales)
  weights = multiply(subject.spot.scales, subject.spot.scales)
  gains.map(gain => {
    var pull = 0.0, weight = 0.0
    for channel in tall.first_items(max_channels_used) {
      center = moved(F64(channel) + 0.5, gain, subject.drift.cut)
      pull += shape[channel] * value_at(pulls, center)
      weight += shape[channel].powi(2) * value_at(weights, center)
    }

    if pull > 0.0 { pull * pull / weight } else { 0.0 }
  })
}

// Draws a line between the channels' centers. There's nothing past the spectrum's ends.
fn value_at(values: [F64], place: F64) -> F64 {
  below = (place - 0.5).floor().to_int() else panic("a gain is near 1")
  share = place - 0.5 - F64(below)
  (1.0 - share) * (values.get(below) else 0.0) + share * (values.get(below + 1) else 0.0)
}
