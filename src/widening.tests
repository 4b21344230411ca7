import random
import ./references { Reference }
import ./signature { isolate }
import ./simulated/counting { noiseless }
import ./simulated/detector { Detector, lone_peak, silicon, standard }
import ./simulated/labs { draw_detector, draw_reference }
import ./simulated/sample { Sample }
import ./widths { Widths }

// Returns the width that's worked out for an energy. Both are in keV.
fn width_from(references: [Reference], energy: F64) -> F64 {
  signatures = references.map(reference => isolate(reference.spectrum))
  widths = Widths(signatures, shapes: signatures, channels: standard.channels)
  widths.detector[standard.channel_of(energy)] / standard.channels_per_kev
}

fn expect_within_a_channel(references: [Reference], detector: Detector) {
  for energy in [12.0, 25.0, 40.0] {
    expect (width_from(references, energy) - detector.width_at(energy)).abs() < 0.02
  }
}

fn stray(energy: F64, width: F64) -> Reference {
  Reference { name: "stray", spectrum: noiseless(lone_peak(1e8, energy, width)) }
}

test "two peaks are enough to tell how a detector's widen, or that they don't" {
  detector = each(silicon, Detector { width: 0.12 }, Detector { width: 0.35 })
  samples: List<Sample> = each([:iron], [:lead], [:sulfur, :calcium], [:sulfur, :tin])
  expect_within_a_channel(detector.references(samples).all, detector)
}

test "scatter, a spike and a peak that's cut off don't pass for the detector's own peaks" {
  detector = each(silicon, Detector { width: 0.156 })
  strays: List<Reference> = each(
    [stray(19.0, 1.0), stray(21.3, 1.0), stray(27.0, 1.0), stray(32.0, 1.0)],
    [stray(33.0, 0.02)],
    [stray(33.0, 0.1)],
    [stray(40.0, detector.width_at(40.0))],
  )
  expect_within_a_channel(detector.references([:iron]).all + strays, detector)
}

test "one peak alone is taken to widen as usual, unless it's wider than that already" {
  (own, last) = each((0.11, 0.27), (0.2, 0.27), (0.35, 0.35))
  samples: List<Sample> = each([:sulfur], [:sulfur, :wide_scatter])
  expect (width_from(Detector { width: own }.references(samples).all, 40.0) - last).abs() < 0.01
}

test "drawn references for plaster and a pigment give a drawn detector's widths" {
  set_time_limit(120s)
  var rng = random.new(each(0..100))
  detector = draw_detector(edit rng)
  samples: List<Sample> = [
    :sulfur,
    :potassium,
    :calcium,
    if rng.chance(0.5) { :iron } else { :lead },
  ]
  references = samples.map(sample => draw_reference(edit rng, detector, sample))
  expect (width_from(references, 25.0) / detector.width_at(25.0) - 1.0).abs() < 0.15
}

expect detector_widths([], narrowest: 2.0, channels: 16) == List.filled(16, 2.0)
