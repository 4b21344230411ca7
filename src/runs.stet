// Finds runs of neighboring entries in a list, which are usually the channels of a spectrum.

pub data Run { start: Int, end: Int }

// Returns each unbroken run of the positions below `size` that pass the test, in order.
pub fn runs_where(size: Size, is_inside: fn(Int) -> Bool) -> List<Run> {
  var found = List<Run>(), start = 0
  for end in 0..=size {
    if end < size and is_inside(end) { continue }

    if start < end { found.push(Run { start, end }) }
    start = end + 1
  }

  found
}

// The run around the highest value in which every value reaches a level.
pub data Crest { start: Int, width: Size, level: F64 }

// `share` is the level, as a share of the highest value.
pub fn Crest.new(values: [F64], share: F64) -> Crest {
  top = values.find_max_by(value => value) else panic("an empty list has no crest")
  level = share * values[top]
  before = values[..top].find_last_where(value => value < level) else -1
  after = values[top..].find_where(value => value < level) else values.size - top
  Crest { start: before + 1, width: top + after - before - 1, level }
}
