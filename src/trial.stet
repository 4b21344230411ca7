// Scores how well a gain explains a spot, and climbs from a rough gain to the best one near it.
import math
import ./basis { Basis }
import ./blend { Blend, WeightedSpot }
import ./drift { Drift }
import ./equations { Equations }
import ./stretch { stretch }
import ./vectors { subtract }

// An element has a say in the gain only if it lowers chi-square by this much, as one at the noise
// limit would. Otherwise the gain would be tuned to whatever noise looks most like pigment.
const element_price = 9.0

// A climb ends when a step would lower chi-square by less than this. That's a tenth of the gain's
// standard error, and takes two or three steps unless the spot is poor.
const min_promise = 0.01
const max_steps = 8

// From low on a peak's side, a climb can add several times what its first step promises.
const optimism = 4.0

// A spot that's ready for trials. All of them weigh its channels alike, so their scores compare.
pub type Subject { basis: read Basis, pub readonly drift: Drift, pub readonly spot: WeightedSpot }

pub fn Subject.new(basis: Basis, drift: Drift, counts: [F64]) -> Subject {
  claim identical(result.drift, drift)

  // No fit has predicted the noise yet. A channel's neighbors say if it just came out low.
  reach = basis.narrowest_peak.ceil_div(2)
  variances = List.filled_by(counts.size, i => {
    near = counts[max(i - reach, 0)..min(i + reach + 1, counts.size)]
    max(counts[i], math.sum(near) / F64(near.size))
  })

  Subject { basis, drift, spot: WeightedSpot(counts, variances, basis.supple) }
}

// The score is how far the elements lower chi-square, less their price. `step` is the change of
// gain that looks best from here, and `promise` is about what it would add to the score.
pub data Trial { gain: F64, elements: List<Int>, score: F64, step: F64 = 0.0, promise: F64 = 0.0 }

// Returns the best trial on the way up from `start`. It gives up if `goal` is out of reach.
pub fn Subject.climb(self, start: Trial, goal: F64) -> Trial {
  claim if @drift.allows(start.gain) { @drift.allows(result.gain) }

  var best = start, latest = start
  for _ in 0..max_steps {
    if latest.promise < min_promise or latest.score + optimism * latest.promise < goal { break }

    gain = @drift.nearest_allowed(latest.gain + latest.step)
    if gain == latest.gain { break }

    latest = @try_gain(gain)
    if latest.score > best.score { best = latest }
  }

  best
}

pub fn Subject.try_gain(self, gain: F64) -> Trial {
  proved require @drift.allows(gain)
  claim identical(result.gain, gain)

  Blend { columns, equations, amounts } = Blend(@spot, @basis.shapes_at(gain, @drift.cut))
  faintest_first = List
    .filled_by(columns.size, i => i)
    .filter(i => amounts[i] > 0.0)
    .sorted_by(i => amounts[i] * equations.gram[i][i].sqrt())
  present = worth_their_price(equations, faintest_first, free: [])
  score = equations.explained(present) - element_price * F64(present.size)
  elements = present.sorted()
  if present.is_empty() { return Trial { gain, elements, score } }

  // This is a step of Gauss and Newton's method, in which the change of gain is one more unknown.
  // It takes over from any element that was only standing in for it.
  sloped = Equations(present.map(i => columns[i]) + [@slope(gain, present, amounts)], @spot.residue)
  change = present.size
  needed = worth_their_price(sloped, List.filled_by(change, i => i), free: [change])
  step = sloped.solve(needed + [change])[change]
  promise = step * step * sloped.gram[change][change]
  Trial { gain, elements, score, step, promise }
}

// Returns how fast a blend's weighted counts change with the gain.
fn Subject.slope(self, gain: F64, elements: [Int], amounts: [F64]) -> List<F64> {
  nudge = 1e-7
  var blend = List.filled(@basis.channels, 0.0)
  for i in elements {
    subtract(edit blend, -amounts[i] / (2.0 * nudge), @basis.shapes[i])
  }

  var slope = stretch(blend, gain + nudge, @drift.cut)
  subtract(edit slope, 1.0, stretch(blend, gain - nudge, @drift.cut))
  @spot.column_for(slope)
}

// Leaves out each element in turn, if those that are left and the free unknowns do nearly as well.
fn worth_their_price(equations: Equations, elements: [Int], free: [Int]) -> List<Int> {
  var kept = copy elements, explained = equations.explained(elements + free)
  for element in elements {
    others = kept.filter(other => other != element)
    without = equations.explained(others + free)
    if explained - without < element_price { (kept, explained) = (others, without) }
  }

  kept
}
