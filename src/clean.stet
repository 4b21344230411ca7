// Decides whether a reference is clean, which means that it has no background to remove.
import math
import ./runs { runs_where }
import ./spectrum { Span }
import ./tube_hump { has_hump }

// Channels are taken in this many blocks, since a faint background leaves many single ones empty.
const blocks = 64

// The faintest blocks count as empty, so long as they hold just this share of the counts together.
const stray_share = 0.001

// At least one block in this many has to be empty.
const blocks_per_empty = 5

// No group of peaks may run on for longer than this.
const widest_group = Span { one_in: 3, plus: 16 }

// The counts are those above the reference's lowest, so a flat floor is as good as none.
pub fn is_clean(counts: [F64]) -> Bool { is_among_empty_channels(counts) and not has_hump(counts) }

fn is_among_empty_channels(counts: [F64]) -> Bool {
  block = counts.size.ceil_div(blocks)
  totals = counts.chunks(block).map(chunk => math.sum(chunk))
  least = least_occupied(totals)
  groups = runs_where(totals.size, i => totals[i] >= least)
  most_blocks = widest_group.among(counts.size).ceil_div(block)
  totals.count(total => total < least) >= totals.size / blocks_per_empty
    and groups.all(group => group.end - group.start <= most_blocks)
}

// Returns the total of the faintest block that doesn't count as empty.
fn least_occupied(totals: [F64]) -> F64 {
  var spare = stray_share * math.sum(totals)
  for total in totals.sorted() {
    spare -= total
    if spare < 0.0 { return total }
  }

  F64.infinity()
}
