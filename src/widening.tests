import random
import ./references { Reference }
import ./signature { isolate }
import ./simulated/counting { noiseless }
import ./simulated/labs { draw_reference, draw_resolution }
import ./simulated/tube { Resolution, Sample, lone_peak, silicon }
import ./widths { Widths }

// Returns the width that's worked out for an energy. Both are in keV.
fn width_from(references: [Reference], energy: F64) -> F64 {
  signatures = references.map(reference => isolate(reference.spectrum))
  channel = (energy * 51.2).to_int_clamped(0, 2047)
  Widths(signatures, shapes: signatures, channels: 2048).detector[channel] / 51.2
}

fn expect_within_a_channel(references: [Reference], resolution: Resolution) {
  for energy in [12.0, 25.0, 40.0] {
    expect (width_from(references, energy) - resolution.width_at(energy)).abs() < 0.02
  }
}

fn stray(energy: F64, width: F64) -> Reference {
  Reference { name: "stray", spectrum: noiseless(lone_peak(1e8, energy, width)) }
}

test "two peaks are enough to tell how a detector's widen, or that they don't" {
  resolution = each(silicon, Resolution { at_zero: 0.12 }, Resolution { at_zero: 0.35 })
  samples: List<Sample> = each([:iron], [:lead], [:sulfur, :calcium], [:sulfur, :tin])
  expect_within_a_channel(resolution.references(samples).all, resolution)
}

test "scatter, a spike and a peak that's cut off don't pass for the detector's own peaks" {
  resolution = each(silicon, Resolution { at_zero: 0.156 })
  strays: List<Reference> = each(
    [stray(19.0, 1.0), stray(21.3, 1.0), stray(27.0, 1.0), stray(32.0, 1.0)],
    [stray(33.0, 0.02)],
    [stray(33.0, 0.1)],
    [stray(40.0, resolution.width_at(40.0))],
  )
  expect_within_a_channel(resolution.references([:iron]).all + strays, resolution)
}

test "one peak alone is taken to widen as usual, unless it's wider than that already" {
  (own, last) = each((0.11, 0.27), (0.2, 0.27), (0.35, 0.35))
  samples: List<Sample> = each([:sulfur], [:sulfur, :wide_scatter])
  expect (width_from(Resolution { at_zero: own }.references(samples).all, 40.0) - last).abs() < 0.01
}

test "drawn references for plaster and a pigment give a drawn detector's widths" {
  set_time_limit(120s)
  var rng = random.new(each(0..100))
  resolution = draw_resolution(edit rng)
  samples: List<Sample> = [
    :sulfur,
    :potassium,
    :calcium,
    if rng.chance(0.5) { :iron } else { :lead },
  ]
  references = samples.map(sample => draw_reference(edit rng, resolution, sample))
  expect (width_from(references, 25.0) / resolution.width_at(25.0) - 1.0).abs() < 0.15
}

expect detector_widths([], narrowest: 2.0, channels: 16) == List.filled(16, 2.0)
