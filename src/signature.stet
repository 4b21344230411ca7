// A signature is the part of a reference that comes from its element: the peaks, without the
// background that they were measured on.
//
// A spot's background is found by fitting known peaks, but here the peaks aren't known. A smooth
// curve would climb into wide or crowded ones, so each peak is measured against its own flanks.
import math
import ./peak { Peak, max_width, shortest_hump }
import ./runs { Crest }
import ./spectrum { Spectrum }
import ./tails

// A peak can be hidden by others in its flanks, until a pass has taken those away.
const passes = 3

// A hump with less of the counts in its floor adds only a few percent to a strength.
const min_floor_share = 0.005

// Returns the element's counts in each channel, which are zero outside its peaks. Noise can make
// one in a tail negative, and raising those to zero would add counts that the element doesn't have.
pub fn isolate(reference: Spectrum) -> List<F64> {
  lowest = reference.min() else panic("a spectrum has channels")
  above_lowest = reference.map(count => F64(count - lowest))
  if is_among_empty_channels(above_lowest) and not has_hump(above_lowest) { return above_lowest }

  var background = reference.map(count => F64(count))
  noise = measure_noise(background)
  for _ in 0..passes { remove_peaks(edit background, noise) }
  peaks = List.filled_by(reference.size, i => F64(reference[i]) - background[i])
  tails.redraw(peaks, deviations: background.map(count => (noise * max(count, 1.0)).sqrt()))
}

fn is_among_empty_channels(counts: [F64]) -> Bool {
  // Channels are taken in blocks, since a faint background leaves many single ones empty.
  block = counts.size.ceil_div(64)
  totals = counts.chunks(block).map(chunk => math.sum(chunk))
  least = least_occupied(totals)
  occupied = totals.chunks_by(total => total >= least).filter(run => run[0] >= least)
  totals.count(total => total < least) >= totals.size / 5
    and occupied.all(run => run.size <= (counts.size / 3 + 16).ceil_div(block))
}

// The faintest blocks count as empty, so long as they hold just 0.1% of the counts between them.
fn least_occupied(totals: [F64]) -> F64 {
  var spare = 0.001 * math.sum(totals)
  for total in totals.sorted() {
    spare -= total
    if spare < 0.0 { return total }
  }

  F64.infinity()
}

// At a low voltage, a tube's hump stands among empty channels too. But it has a long, unbroken
// floor that reaches from some energy to twice that, where peaks alone would end or leave a gap.
fn has_hump(counts: [F64]) -> Bool {
  block = counts.size.ceil_div(256)
  totals = counts.chunks(block).map(chunk => math.sum(chunk))
  (crowd, least) = (longest_crowd(counts), min_floor_share * math.sum(totals))
  for first in shelf_end(totals, reach: crowd.ceil_div(3 * block))..totals.size {
    end = first + max(shortest_hump(counts.size, first * block), crowd).ceil_div(block)
    if end > totals.size { break }

    floor = totals[first..end]
    if floor.all(total => total * F64(floor.size) > least) { return true }
  }

  false
}

// A detector's shelf is a floor too, but it's part of its peaks. It starts in the first channel and
// ends within `reach` of a peak, where a hump would fade away. Returns 0 if there's none.
fn shelf_end(totals: [F64], reach: Size) -> Size {
  unbroken = totals[..totals.find(0.0) else totals.size]
  median = unbroken.sorted().get(unbroken.size / 2) else return 0
  if unbroken.last_items(reach).any(total => total > 2.0 * median) { unbroken.size } else { 0 }
}

// Returns how many channels the peaks alone might cover with no gap, which is about ten widths.
fn longest_crowd(counts: [F64]) -> Int {
  // A crest that's so wide for its energy is no element's line, and may be the hump's own.
  half = Crest(counts, share: 0.5)
  if half.width > max(half.start / 2, counts.size / 20) { return half.width + half.width / 4 }

  // A hump widens a peak least near its top.
  16 * Crest(counts, share: 0.75).width
}

// Returns a channel's variance for each count in it. That's 1 for counting noise, but a reference
// that was calculated may have none, and then its peaks needn't be as large.
fn measure_noise(counts: [F64]) -> F64 {
  var samples = List<F64>()
  for i in 1..counts.size - 1 {
    neighbors = counts[i - 1] + counts[i + 1]
    variance = neighbors + 4.0 * counts[i]
    if variance > 0.0 {
      samples.push((neighbors - 2.0 * counts[i]).powi(2) / variance)
    }
  }

  // Counting noise puts the lower quartile near 0.1, so only one far below that is believed.
  min(samples.sorted()[samples.size / 4] / 0.01, 1.0)
}

// Replaces each peak with the background under it, starting with the clearest.
fn remove_peaks(edit counts: [F64], noise: F64) {
  var is_removed = List.filled(counts.size, false)
  for found in find_peaks(counts, noise).sorted_by(peak => -peak.clarity) {
    if is_removed[found.start..found.end].has(true) { continue }

    // Its flanks may have changed since it was found.
    var peak = Peak.between(counts, found.start, found.end, noise) else continue
    while widen(counts, peak, noise) is some(wider) and wider.clarity > peak.clarity {
      peak = wider
    }

    for channel in peak.start..peak.end {
      counts[channel] = peak.background(channel)
      is_removed[channel] = true
    }
  }
}

// Tries stretches of all sizes and in all places, so it finds most peaks many times over.
fn find_peaks(counts: [F64], noise: F64) -> List<Peak> {
  var peaks = List<Peak>(), width = 1
  while width <= max_width(counts.size) {
    for start in 0..=counts.size - width by step(width) {
      if Peak.between(counts, start, start + width, noise) is some(peak) { peaks.push(peak) }
    }

    width += width.ceil_div(4)
  }

  peaks
}

// Returns the clearest peak that is a step wider, on either side or on both.
fn widen(counts: [F64], peak: Peak, noise: F64) -> Peak? {
  extra = step(peak.end - peak.start)
  (start, end) = (max(peak.start - extra, 0), min(peak.end + extra, counts.size))
  [(start, peak.end), (peak.start, end), (start, end)]
    .filter_map(((from, to)) => Peak.between(counts, from, to, noise))
    .max_by(wider => wider.clarity)
}

fn step(width: Int) -> Int { width.ceil_div(8) }
