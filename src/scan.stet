// One scan in progress: it turns spectra into the lines of a map.
import ./fit { Fitter }
import ./grid { Grid }
import ./quality { Quality }
import ./reading { Dwell, Reading }
import ./references { References }
import ./rows { Row, RowBuilder }
import ./spectrum { Spectrum }

pub data Spot { number: Int, dwell: Dwell, spectrum: Spectrum }

// The readings are in the references' order.
type Cell { readings: List<Reading>, quality: Quality }

pub type Scan { names: List<Text>, fitter: Fitter, rows: RowBuilder<Cell> }

pub fn Scan.new(references: References, grid: Grid) -> Scan {
  Scan {
    names: references.all.map(reference => reference.name),
    fitter: Fitter(references),
    rows: RowBuilder.new<Cell>(grid),
  }
}

// A spot that is refused changes nothing.
pub fn Scan.record(edit self, spot: Spot) {
  fit = @fitter.fit(spot.spectrum)
  cell = Cell {
    readings: fit.estimates.map(estimate => Reading(estimate, spot.dwell)),
    quality: quality.judge(spot.spectrum, fit.expected),
  }

  @rows.record(spot.number, cell)
}

pub fn Scan.finish(edit self) { @rows.finish() }

// Sends the rows that the probe has passed. A long skip makes many, so it sends a line at a time.
pub fn Scan.send_rows<E>(edit self, send: fn(Str) fails E) fails E {
  while @rows.take_row() is some(row) {
    for i, name in @names {
      send("row {row.number} {name}{words(row, cell => cell.readings[i].word())}\n")
    }

    send("fit {row.number}{words(row, cell => cell.quality.name)}\n")
  }
}

fn words(row: Row<Cell>, word_for: fn(Cell) -> Text) -> Text {
  var text = ""
  for slot in row.cells {
    text.add(if slot is some(cell) { " {word_for(cell)}" } else { " -" })
  }

  text
}
