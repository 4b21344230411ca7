// A signature is the part of a reference that comes from its element: the peaks, without the
// background that they were measured on.
//
// A spot's background is found by fitting known peaks, but here the peaks aren't known. A smooth
// curve would climb into wide or crowded ones, so each peak is measured against its own flanks.
import ./clean { is_clean }
import ./peak { Peak }
import ./spectrum { Spectrum }
import ./tails
import ./tube_hump { widest_peak }

// A peak can be hidden by others in its flanks, until a pass has taken those away.
const passes = 3

// The search for peaks moves or widens a run by its width over the first of these. Its next width
// is greater by its width over the second.
const steps_per_width = 8
const growths_per_width = 4

// Counting noise puts the lower quartile of its samples near 0.1. Only one that's below this is
// believed to show less noise than that.
const quiet_quartile = 0.01

// Returns the element's counts in each channel, which are zero outside its peaks. Noise can make
// one in a tail negative, and raising those to zero would add counts that the element doesn't have.
pub fn isolate(reference: Spectrum) -> List<F64> {
  lowest = reference.min() else panic("a spectrum has channels")
  above_lowest = reference.map(count => F64(count - lowest))
  if is_clean(above_lowest) { return above_lowest }

  var background = reference.map(count => F64(count))
  noise = measure_noise(background)
  for _ in 0..passes { remove_peaks(edit background, noise) }
  signature = List.filled_by(reference.size, i => F64(reference[i]) - background[i])
  tails.redraw(signature, deviations: background.map(count => (noise * max(count, 1.0)).sqrt()))
}

// Returns a channel's variance for each count in it. That's 1 for counting noise, but a reference
// that was calculated may have none, and then its peaks needn't be as large.
fn measure_noise(counts: [F64]) -> F64 {
  // A sample is a squared second difference, over the variance that counting noise would give it.
  var samples = List<F64>()
  for i in 1..counts.size - 1 {
    neighbors = counts[i - 1] + counts[i + 1]
    variance = neighbors + 4.0 * counts[i]
    if variance > 0.0 {
      samples.push((neighbors - 2.0 * counts[i]).powi(2) / variance)
    }
  }

  lower_quartile = samples.sorted()[samples.size / 4]
  min(lower_quartile / quiet_quartile, 1.0)
}

// Replaces each peak with the background under it, starting with the clearest.
fn remove_peaks(edit counts: [F64], noise: F64) {
  var is_removed = List.filled(counts.size, false)
  for found in find_peaks(counts, noise).sorted_by(peak => -peak.clarity) {
    if is_removed[found.start..found.end].has(true) { continue }

    // Its flanks may have changed since it was found.
    var peak = Peak.between(counts, found.start, found.end, noise) else continue
    while widen(counts, peak, noise) is some(wider) and wider.clarity > peak.clarity {
      peak = wider
    }

    for channel in peak.start..peak.end {
      counts[channel] = peak.background(channel)
      is_removed[channel] = true
    }
  }
}

// Tries runs of all sizes and in all places, so it finds most peaks many times over.
fn find_peaks(counts: [F64], noise: F64) -> List<Peak> {
  var peaks = List<Peak>(), width = 1
  while width <= widest_peak.among(counts.size) {
    for start in 0..=counts.size - width by step(width) {
      if Peak.between(counts, start, start + width, noise) is some(peak) { peaks.push(peak) }
    }

    width += width.ceil_div(growths_per_width)
  }

  peaks
}

// Returns the clearest peak that is a step wider, on either side or on both.
fn widen(counts: [F64], peak: Peak, noise: F64) -> Peak? {
  extra = step(peak.end - peak.start)
  (start, end) = (max(peak.start - extra, 0), min(peak.end + extra, counts.size))
  [(start, peak.end), (peak.start, end), (start, end)]
    .filter_map(((from, to)) => Peak.between(counts, from, to, noise))
    .max_by(wider => wider.clarity)
}

fn step(width: Int) -> Int { width.ceil_div(steps_per_width) }
