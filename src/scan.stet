// One scan in progress: it turns spectra into the lines of a map.
import ./basis { Basis }
import ./drift { Drift }
import ./fit { Fit }
import ./gain { choose_gain }
import ./grid { Grid }
import ./quality { Quality }
import ./reading { Dwell, Reading, Tare }
import ./references { References }
import ./rows { Row, RowBuilder }
import ./spectrum { Spectrum }

pub data Spot { number: Int, dwell: Dwell, spectrum: Spectrum }

// The readings are in the references' order.
pub type Cell { readings: List<Reading>, gain: F64, quality: Quality }

pub type Scan {
  names: List<Text>,
  tares: List<Tare>,
  basis: Basis,
  pub readonly drift: Drift,
  last_good_gain: F64 = 1.0,
  pub readonly rows: RowBuilder<Cell>,
}
  claim @drift.allows(@last_good_gain), @tares.size == @basis.shapes.size

pub fn Scan.new(references: References, grid: Grid, drift: Drift) -> Scan {
  claim succeeds == (Basis(references) succeeds)
  claim if succeeds { result.is_for(references) and result.is_new(grid) }

  Scan {
    names: references.all.map(reference => reference.name),
    tares: references.all.map(reference => reference.tare),
    basis: Basis(references),
    drift,
    rows: RowBuilder.new<Cell>(grid),
  }
}

// Whether the names, the tares and the fit all come from these references, in their order.
pub spec fn Scan.is_for(self, references: References) -> Bool {
  @names.size == references.all.size
    and every i, name in @names { name == references.all[i].name }
    and @tares.size == references.all.size
    and every i, tare in @tares { identical(tare, references.all[i].tare) }
    and Basis(references) returns basis
    and identical(@basis, basis)
}

pub spec fn Scan.is_new(self, grid: Grid) -> Bool {
  identical(@rows, RowBuilder.new<Cell>(grid)) and @last_good_gain == 1.0
}

pub fn Scan.record(edit self, spot: Spot) {
  claim succeeds == (old self).accepts(spot)
  claim if succeeds {
    @adds(old self, spot) and @rows.next_row == old @rows.next_row
  }

  claim if fails { identical(self, old self) }
  claim @names == old @names, identical(@basis, old @basis), identical(@drift, old @drift)
  claim identical(@tares, old @tares)

  gain = choose_gain(@basis, @drift, spot.spectrum, @last_good_gain)
  fit = Fit.at_gain(@basis, spot.spectrum, gain, @drift.cut)
  readings =
    List.filled_by(fit.estimates.size, i => Reading(fit.estimates[i], spot.dwell, @tares[i]))
  mark = quality.judge(spot.spectrum, fit.expected, fit.background)
  @rows.record(spot.number, Cell { readings, gain, quality: mark })
  if mark is :good { @last_good_gain = gain }
}

pub spec fn Scan.accepts(self, spot: Spot) -> Bool {
  spot.spectrum.size == @basis.channels and @rows.next_spot <= spot.number < @rows.grid.spot_count()
}

// Whether this scan has the cells of an earlier one, and just this spot's besides. Earlier spots
// reach its cell only through the last good gain, which a poor spot leaves alone.
pub spec fn Scan.adds(self, earlier: Scan, spot: Spot) -> Bool {
  @rows.grid == earlier.rows.grid
    and @rows.next_spot == spot.number + 1
    and @rows.recorded.get(spot.number) is some(cell)
    and cell.is_from(spot, @basis, @drift, @tares)
    and @drift.allows(cell.gain)
    and choose_gain(@basis, @drift, spot.spectrum, earlier.last_good_gain) returns gain
    and identical(cell.gain, gain)
    and identical(
      @last_good_gain,
      if cell.quality is :good { gain } else { earlier.last_good_gain },
    )
    and identical(@rows.recorded, earlier.rows.recorded.with_entry(spot.number, cell))
}

spec fn Cell.is_from(self, spot: Spot, basis: Basis, drift: Drift, tares: [Tare]) -> Bool {
  Fit.at_gain(basis, spot.spectrum, @gain, drift.cut) returns fit
    and @readings.size == fit.estimates.size
    and tares.size == fit.estimates.size
    and every i, estimate in fit.estimates {
      identical(@readings[i], Reading(estimate, spot.dwell, tares[i]))
    }
    and (@quality is :good)
      == quality.is_explained(spot.spectrum.map(count => F64(count)), fit.expected, fit.background)
}

pub fn Scan.finish(edit self) { @rows.finish() }

// Sends the rows that the probe has passed. A long skip makes many, so it sends a line at a time.
pub fn Scan.send_rows<E>(edit self, send: fn(Str) fails E) fails E {
  // Each of them is sent once, in order, with all that was recorded in it.
  claim before send_row(names, row, has_gains, _) {
    names == old @names
      and has_gains == (old @drift.percent > 0.0)
      and row.number == old @rows.next_row + send_row.calls.size
      and (old @rows).shows(row)
  }

  claim if succeeds {
    @rows.next_row == old @rows.next_row + send_row.calls.size and @owes_no_rows()
  }

  while @rows.take_row() is some(row) { send_row(@names, row, @drift.is_followed(), send) }
}

pub spec fn Scan.owes_no_rows(self) -> Bool {
  @rows.next_row == @rows.next_spot / @rows.grid.columns
}

fn send_row<E>(names: [Text], row: Row<Cell>, has_gains: Bool, send: fn(Str) fails E) fails E {
  // Each element's line has its own name and readings. Any gains follow, and the marks come last.
  claim before send_line(line, _) {
    i = send_line.calls.size
    expected = if i < names.size {
      "row {row.number} {names[i]}".bytes + row.cells.flat_map(slot => reading_word(slot, i))
    } else if has_gains and i == names.size {
      "gain {row.number}".bytes + row.cells.flat_map(slot => gain_word(slot))
    } else {
      "fit {row.number}".bytes + row.cells.flat_map(slot => quality_word(slot))
    }

    line.bytes == expected + "\n".bytes
  }

  claim if succeeds { send_line.calls.size == names.size + Int(has_gains) + 1 }

  for i, name in names {
    send_line("row {row.number} {name}{words(row, cell => cell.readings[i].word())}\n", send)
  }

  if has_gains {
    send_line("gain {row.number}{words(row, cell => cell.gain.to_fixed(4))}\n", send)
  }

  send_line("fit {row.number}{words(row, cell => cell.quality.name)}\n", send)
}

// A claim can't name a callback's calls, so it names this function's.
fn send_line<E>(line: Str, send: fn(Str) fails E) fails E { send(line) }

spec fn reading_word(slot: Cell?, element: Int) -> [u8] {
  cell = slot else return " -".bytes
  if cell.readings.get(element) is some(reading) { " ".bytes + reading.word().bytes } else { [] }
}

spec fn gain_word(slot: Cell?) -> [u8] {
  cell = slot else return " -".bytes
  " ".bytes + cell.gain.to_fixed(4).bytes
}

spec fn quality_word(slot: Cell?) -> [u8] {
  cell = slot else return " -".bytes
  " ".bytes + cell.quality.name.bytes
}

fn words(row: Row<Cell>, word_for: fn(Cell) -> Text) -> Text {
  var text = ""
  for slot in row.cells {
    text.add(if slot is some(cell) { " {word_for(cell)}" } else { " -" })
  }

  text
}
