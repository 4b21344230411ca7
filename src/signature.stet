// A signature is the part of a reference that comes from its element: the peaks, without the
// background that they were measured on.
//
// A spot's background is found by fitting known peaks, but here the peaks aren't known. A smooth
// curve would climb into wide or crowded ones, so each peak is measured against its own flanks.
import math
import ./peak { Peak, max_width }
import ./spectrum { Spectrum }

// A peak can be hidden by others in its flanks, until a pass has taken those away.
const passes = 3

// Returns the element's counts in each channel, which are zero outside its peaks. Noise can make
// one in a tail negative, and raising those to zero would add counts that the element doesn't have.
pub fn isolate(reference: Spectrum) -> List<F64> {
  lowest = reference.min() else panic("a spectrum has channels")
  above_lowest = reference.map(count => F64(count - lowest))
  if is_clean(above_lowest) { return above_lowest }

  var background = reference.map(count => F64(count))
  noise = measure_noise(background)
  for _ in 0..passes { remove_peaks(edit background, noise) }
  List.filled_by(reference.size, i => F64(reference[i]) - background[i])
}

// Whether the peaks stand among empty channels. A tube's hump may too, but it's wider.
fn is_clean(counts: [F64]) -> Bool {
  // Channels are taken in blocks, since a faint background leaves many single ones empty.
  block = counts.size.ceil_div(64)
  totals = counts.chunks(block).map(chunk => math.sum(chunk))
  least = least_occupied(totals)
  occupied = totals.chunks_by(total => total >= least).filter(run => run[0] >= least)
  totals.count(total => total < least) >= totals.size / 5
    and occupied.all(run => run.size <= (counts.size / 3 + 16).ceil_div(block))
}

// The faintest blocks count as empty, so long as they hold just 0.1% of the counts between them.
fn least_occupied(totals: [F64]) -> F64 {
  var spare = 0.001 * math.sum(totals)
  for total in totals.sorted() {
    spare -= total
    if spare < 0.0 { return total }
  }

  F64.infinity()
}

// Returns a channel's variance for each count in it. That's 1 for counting noise, but a reference
// that was calculated may have none, and then its peaks needn't be as large.
fn measure_noise(counts: [F64]) -> F64 {
  var samples = List<F64>()
  for i in 1..counts.size - 1 {
    neighbors = counts[i - 1] + counts[i + 1]
    variance = neighbors + 4.0 * counts[i]
    if variance > 0.0 {
      samples.push((neighbors - 2.0 * counts[i]).powi(2) / variance)
    }
  }

  // Counting noise puts the lower quartile near 0.1, so only one far below that is believed.
  min(samples.sorted()[samples.size / 4] / 0.01, 1.0)
}

// Replaces each peak with the background under it, starting with the clearest.
fn remove_peaks(edit counts: [F64], noise: F64) {
  var is_removed = List.filled(counts.size, false)
  for found in find_peaks(counts, noise).sorted_by(peak => -peak.clarity) {
    if is_removed[found.start..found.end].has(true) { continue }

    // Its flanks may have changed since it was found.
    var peak = Peak.between(counts, found.start, found.end, noise) else continue
    while widen(counts, peak, noise) is some(wider) and wider.clarity > peak.clarity {
      peak = wider
    }

    for channel in peak.start..peak.end {
      counts[channel] = peak.background(channel)
      is_removed[channel] = true
    }
  }
}

// Tries stretches of all sizes and in all places, so it finds most peaks many times over.
fn find_peaks(counts: [F64], noise: F64) -> List<Peak> {
  var peaks = List<Peak>(), width = 1
  while width <= max_width(counts.size) {
    for start in 0..=counts.size - width by step(width) {
      if Peak.between(counts, start, start + width, noise) is some(peak) { peaks.push(peak) }
    }

    width += width.ceil_div(4)
  }

  peaks
}

// Returns the clearest peak that is a step wider, on either side or on both.
fn widen(counts: [F64], peak: Peak, noise: F64) -> Peak? {
  extra = step(peak.end - peak.start)
  (start, end) = (max(peak.start - extra, 0), min(peak.end + extra, counts.size))
  [(start, peak.end), (peak.start, end), (start, end)]
    .filter_map(((from, to)) => Peak.between(counts, from, to, noise))
    .max_by(wider => wider.clarity)
}

fn step(width: Int) -> Int { width.ceil_div(8) }
