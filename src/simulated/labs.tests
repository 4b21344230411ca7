// Draws simulated detectors, elements and walls, for tests that need to know the right answer.
import random { Rng }
import ../basis { Basis }
import ../references { Reference }
import ../spectrum { Spectrum }
import ./counting { noiseless, noisy }
import ./curves { add, bell_curve, deviations_per_width, with_total }
import ./detector { Detector, references_of }
import ./sample { Sample }
import ./tube { hump }

// Each shape is one element's spectrum, and adds up to one count.
pub data Lab { channels: Size, shapes: List<List<F64>>, basis: Basis }

// Each power of ten in the range is as likely as the next.
pub fn draw_scale(edit rng: Rng, low: F64, high: F64) -> F64 { low * (high / low).pow(rng.float()) }

// Each element has up to three lines, and about a third of the lines overlap an earlier one.
pub fn draw_lab(edit rng: Rng, channels: Size) -> Lab {
  loop {
    deviation = draw_scale(edit rng, 0.3, 0.5 + F64(channels) / 100.0)
    var shapes = List<List<F64>>(), centers = List<F64>(), spectra = List<Spectrum>()
    for _ in 0..rng.between(1, min(channels / 8, 10)) {
      var shape = List.filled(channels, 0.0)
      for _ in 0..rng.between(1, 3) {
        center = if rng.chance(0.3) and rng.choice(centers) is some(other) {
          (other + deviation * rng.normal()).clamp(0.0, F64(channels - 1))
        } else {
          rng.float() * F64(channels - 1)
        }

        centers.push(center)
        height = draw_scale(edit rng, 0.1, 1.0)
        shape = add(shape, line_at(channels, center, deviation, height))
      }

      // On the fewest channels, tails can fill the whole spectrum, and then they're a background.
      faintest = List.filled_by(channels, channel => channel).sorted_by(channel => shape[channel])
      for channel in faintest[..channels / 5] { shape[channel] = 0.0 }

      shapes.push(with_total(1.0, shape))
      spectra.push(noiseless(shape.map(value => 1e9 * value)))
    }

    basis = Basis(references_of(spectra)) catch :indistinct_references(_) { continue }
    return Lab { channels, shapes, basis }
  }
}

// As in a real detector, lines are wider at higher energies: twice as wide in the last channel.
fn line_at(channels: Size, center: F64, first_deviation: F64, height: F64) -> List<F64> {
  deviation = first_deviation * (1.0 + 3.0 * center / F64(channels)).sqrt()
  bell_curve(channels, center + 0.5, deviations_per_width * deviation, height)
}

// Returns each element's true counts. About a third of the elements are absent.
pub fn Lab.draw_blend(self, edit rng: Rng) -> List<F64> {
  @shapes.map(_ => if rng.chance(0.3) { 0.0 } else { draw_scale(edit rng, 10.0, 1e8) })
}

// Returns a slope with a broad hill on it, whose top is at most `level` counts a channel.
// With no decay it's a parabola, which the fit's spline can follow exactly.
pub fn Lab.draw_background(self, edit rng: Rng, level: F64, max_decay: F64 = 4.0) -> List<F64> {
  (first, last, hill, decay) =
    (rng.float(), rng.float(), 12.0 * rng.float(), max_decay * rng.float())
  List.filled_by(@channels, channel => {
    x = (F64(channel) + 0.5) / F64(@channels)
    level / 4.0 * (first * (1.0 - x) + last * x + hill * x * (1.0 - x)) * (-decay * x).exp()
  })
}

// Returns the mean count in each channel.
pub fn Lab.means(self, blend: [F64], take background: List<F64>) -> List<F64> {
  for i, counts in blend {
    for channel, edit mean in background { mean += counts * @shapes[i][channel] }
  }

  background
}

// Half of these detectors have peaks of one width, and the others' widen with energy.
pub fn draw_detector(edit rng: Rng) -> Detector {
  if rng.chance(0.5) { return Detector { width: draw_scale(edit rng, 0.11, 0.35) } }

  Detector { width: draw_scale(edit rng, 0.05, 0.14), widening: draw_scale(edit rng, 0.001, 0.003) }
}

// Half of these are clean, and the others were measured on a tube's background.
pub fn draw_reference(edit rng: Rng, detector: Detector, sample: Sample) -> Reference {
  counts = draw_scale(edit rng, 2e5, 1e8)
  signature = detector.means(sample, counts)
  spectrum = if rng.chance(0.5) {
    noiseless(signature)
  } else {
    noisy(edit rng, add(signature, hump(counts)))
  }

  Reference { name: sample.name, spectrum }
}

// The tube's voltage is low, so much of the spectrum is empty.
pub fn draw_short_hump(edit rng: random.Rng, counts: F64) -> List<F64> {
  hump(counts, kilovolts: draw_scale(edit rng, 10.0, 25.0), cutoff: draw_scale(edit rng, 1.0, 5.0))
}
