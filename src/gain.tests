import random
import ./fit { Fit }
import ./reading { Reading }
import ./simulated/counting { noiseless, noisy }
import ./simulated/curves { bell_curve, deviations_per_width, with_total }
import ./simulated/detector { references_of }
import ./simulated/fresco { drifted_spot, palette, palette_references }
import ./stretch { Cut }

fn scored(gain: F64, score: F64, element: Int = 0) -> Trial {
  Trial { gain, elements: [element], score }
}

test "a faint spot keeps the last good gain, unless its own is clearly better" {
  own = each(1.0005, 1.015)
  expect pick(scored(1.0, 383.0), [scored(own, 399.0)], far: 0.001) == 1.0
  expect pick(scored(1.0, 0.0), [scored(own, 17.0)], far: 0.001) == own
}

test "a bright spot follows the slightest creep" {
  own = each(1.0001, 1.002)
  expect pick(scored(1.0, 399.9), [scored(own, 400.0)], far: 0.001) == own
}

test "of far gains that tie, the nearest to the last good one wins, even if it's that one" {
  tops = [scored(0.985, 1016.0), scored(1.0, 999.0), scored(1.015, 1000.0)]
  expect pick(scored(1.001, 0.0), tops, far: 0.001) == 1.015
  expect pick(scored(0.999, 0.0), tops, far: 0.001) == 0.985
  expect pick(scored(1.01, 1000.0, element: 1), tops, far: 0.001) == 1.01
}

test "any element's gain is found after any jump" {
  set_time_limit(120s)
  (basis, pigment) = (Basis(palette_references()), each(palette))
  var rng = random.new(Int(pigment))
  for _ in 0..10 {
    (last_good, gain) = (0.98 + 0.04 * rng.float(), 0.98 + 0.04 * rng.float())
    spot = noisy(edit rng, drifted_spot([(pigment, 2e5)], gain))
    expect (choose_gain(basis, Drift { percent: 2.0 }, spot, last_good) - gain).abs() < 0.0003
  }
}

test "faint gold is told from mercury by the last good gain, and bright gold by its lines" {
  (counts, last_good, expected) =
    each((100.0, 1.005, 1.015), (100.0, 0.995, 0.985), (2000.0, 0.985, 1.015))
  spot = noiseless(drifted_spot([(:gold, counts)], 1.015, background: 2.0))
  gain = choose_gain(Basis(palette_references()), Drift { percent: 2.0 }, spot, last_good)
  expect (gain - expected).abs() < 0.001
}

// A trace of the second line looks much like a slight change in the gain.
test "the search doesn't turn noise into an element whose only line is beside a bright one" {
  set_time_limit(120s)
  (gap, counts) = (each(2.0, 4.0, 8.0), each(1e3, 1e5))
  basis = Basis(references_of([noiseless(line(400.0, 1e9)), noiseless(line(400.0 + gap, 1e9))]))
  var rng = random.new(1), gain = 1.0, false_detections = 0
  for i in 0..300 {
    means = line(400.0, counts, gain: 1.0 + 0.00002 * F64(i))
    spot = noisy(edit rng, means.map(mean => mean + 10.0))
    gain = choose_gain(basis, Drift { percent: 2.0 }, spot, gain)
    false_detections += Int(
      Reading(Fit.at_gain(basis, spot, gain, 0).estimates[1], 1.0) is :strength(_)
    )
  }

  expect false_detections <= 3
}

fn line(center: F64, counts: F64, gain: F64 = 1.0) -> List<F64> {
  with_total(counts, bell_curve(512, gain * center, gain * 3.4 * deviations_per_width, height: 1.0))
}

// With a large cut, references slide partly or wholly off the spectrum.
test "any counts get a gain within the limit, and can be fitted there" (cut: Cut, seed: u64) {
  var rng = random.new(seed)
  channels = rng.between(16, 100)
  spectra: List<Spectrum> = List.filled_by(rng.between(4, 10), _ => {
    var spectrum = List.filled(channels, u32(0))
    for _ in 0..=rng.below(1 << rng.below(6)) {
      spectrum[rng.below(channels)] = u32.max_value() >> rng.below(32)
    }

    spectrum
  })

  basis = Basis(references_of(spectra[3..])) catch :indistinct_references(_) { return }
  drift = Drift { percent: each(1e-300, 0.1, 2.0), cut }
  var gain = 1.0
  for spot in spectra[..3] {
    gain = choose_gain(basis, drift, spot, gain)
    expect 1.0 - drift.percent / 100.0 <= gain <= 1.0 + drift.percent / 100.0
    expect Fit.at_gain(basis, spot, gain, cut).expected.all(count => count.is_finite())
  }
}
