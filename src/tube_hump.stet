// Tells the hump that an X-ray tube puts under a reference from that reference's peaks. A reference
// with a hump isn't clean, and nothing that's as wide as a hump is a peak.
import math
import ./runs { Crest }
import ./spectrum { Span }

// At a low voltage, a hump may span as few channels as this.
const shortest_hump = Span { one_in: 8, plus: 16 }

// Wherever it lies, the top of a hump would pass for a peak that was any wider than this.
pub const widest_peak = Span { one_in: 5, plus: 8 }

// A hump's floor is looked for in this many blocks of channels, so one empty channel is no gap.
const blocks = 256

// A hump with less of the counts in its floor adds only a few percent to a strength.
const min_floor_share = 0.005

// A crowd of peaks may span this many tops of its tallest one, which is about ten of its widths.
// The top is the part above this share of its height, where a hump widens it least.
const tops_per_crowd = 16
const top_share = 0.75

// A crest that's wider than both this and half of the channels below it is no element's line, and
// may be the hump's own. A floor then only has to outrun it by one part in this many.
const widest_line = Span { one_in: 20 }
const broad_crest_parts = 4

// A shelf has a peak in its last channels, which are a crowd's length divided by this, or about
// three widths. That peak is more than this many times as high as the shelf.
const shelf_ends_per_crowd = 3
const peak_over_shelf = 2.0

// Whether the channels from `start` to `end` are too many for a peak.
pub fn could_be_hump(channels: Size, start: Int, end: Int) -> Bool {
  end - start > widest_peak.among(channels) or end - start >= shortest_from(channels, start)
}

// Returns the length of the shortest hump that starts here. It has to reach twice that energy.
fn shortest_from(channels: Size, start: Int) -> Int { max(shortest_hump.among(channels), start) }

// At a low voltage, a hump stands among empty channels, as clean peaks do. But it has a long,
// unbroken floor, where peaks alone would end or leave a gap.
pub fn has_hump(counts: [F64]) -> Bool {
  block = counts.size.ceil_div(blocks)
  totals = counts.chunks(block).map(chunk => math.sum(chunk))
  (crowd, least) = (longest_crowd(counts), min_floor_share * math.sum(totals))
  for first in shelf_end(totals, reach: crowd.ceil_div(shelf_ends_per_crowd * block))..totals.size {
    end = first + max(shortest_from(counts.size, first * block), crowd).ceil_div(block)
    if end > totals.size { break }

    floor = totals[first..end]
    if floor.all(total => total * F64(floor.size) > least) { return true }
  }

  false
}

// A detector's shelf is a floor too, but it's part of its peaks. It starts in the first channel and
// ends within `reach` of a peak, where a hump would fade away. Returns 0 if there's none.
fn shelf_end(totals: [F64], reach: Size) -> Size {
  unbroken = totals[..totals.find(0.0) else totals.size]
  median = unbroken.sorted().get(unbroken.size / 2) else return 0
  ends_in_peak = unbroken.last_items(reach).any(total => total > peak_over_shelf * median)
  if ends_in_peak { unbroken.size } else { 0 }
}

// Returns how many channels the peaks alone might cover with no gap.
fn longest_crowd(counts: [F64]) -> Int {
  half = Crest(counts, share: 0.5)
  is_broad = half.width > max(half.start / 2, widest_line.among(counts.size))
  if is_broad { return half.width + half.width / broad_crest_parts }

  tops_per_crowd * Crest(counts, top_share).width
}
