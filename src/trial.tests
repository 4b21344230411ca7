import random
import ./simulated/counting { noiseless, noisy }
import ./simulated/fresco { bright_paint, drifted_spot, palette_references }

fn climbed(
  basis: Basis,
  spectrum: [u32],
  from: F64,
  drift: Drift = Drift { percent: 2.0 },
) -> Trial {
  subject = Subject(basis, drift, spectrum.map(count => F64(count)))
  subject.climb(subject.try_gain(from), goal: 0.0)
}

test "a climb from half a peak away ends within a hundredth of a channel" {
  gain = each(0.9871, 1.0, 1.0123)
  spot = noiseless(drifted_spot(each(bright_paint, [(:gold, 1e9)]), gain))
  top = climbed(Basis(palette_references()), spot, from: gain + each(-0.007, 0.007))
  expect (top.gain - gain).abs() * 600.0 < 0.01
}

test "a climb stops at the limit" {
  spot = noiseless(drifted_spot(bright_paint, 1.01))
  expect climbed(Basis(palette_references()), spot, from: 1.0, Drift { percent: 0.5 }).gain == 1.005
}

test "noise seldom scores or moves the gain" {
  (basis, bare) =
    (Basis(palette_references()), drifted_spot([], 1.0, background: each(0.0, 0.2, 20.0, 2000.0)))
  var rng = random.new(1)
  tops = List.filled_by(50, _ => climbed(basis, noisy(edit rng, bare), from: 1.01))
  expect tops.count(top => top != Trial { gain: 1.01, elements: [], score: 0.0 }) <= 3
}
