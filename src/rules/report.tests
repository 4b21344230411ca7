// Runs a scan and reads the lines that it sends, for the tests of other modules.
import math
import random { Rng }
import ../drift { Drift }
import ../grid { Grid }
import ../references { References }
import ../scan { Scan, Spot }
import ../simulated/counting { noisy }
import ../spectrum { Spectrum }

// Returns the lines of the rows that the probe has passed since the last call.
pub fn sent(edit scan: Scan) -> Text {
  var text = ""
  scan.send_rows(line => text.add(line))
  text
}

// The words of each line in a scan's one row, under its element's name, or under `gain` or `fit`.
pub type Report { columns: Size, lines: Map<Text, List<Text>> }

pub fn Report.of_spots(references: References, drift: Drift, spots: [Spot]) -> Report {
  var scan = Scan(references, Grid { columns: spots.size, rows: 1, start: :left }, drift)
  for spot in spots { scan.record(spot) }

  var lines = Map<Text, List<Text>>()
  for line in sent(edit scan).lines() {
    words: List<Text> = line.words().map(word => "{word}")
    name = if words[0] == "row" { words[2] } else { words[0] }
    lines[name] = words
  }

  Report { columns: spots.size, lines }
}

// Scans spots that last a second each.
pub fn Report.new(references: References, drift: Drift, spectra: [Spectrum]) -> Report {
  spots = List.filled_by(spectra.size, i => Spot { number: i, dwell: 1.0, spectrum: spectra[i] })
  Report.of_spots(references, drift, spots)
}

// Scans one-second spots that differ only by counting noise.
pub fn Report.of_noisy(edit rng: Rng, references: References, means: [F64], spots: Size) -> Report {
  Report(references, Drift {}, List.filled_by(spots, _ => noisy(edit rng, means)))
}

// Returns a word for each cell.
pub fn Report.line(self, name: Str) -> [Text] {
  (@lines.get(name) else panic("no line for {name}")).last_items(@columns)
}

// Returns all the other lines, whole and in order.
pub fn Report.lines_except(self, name: Str) -> List<Text> {
  @lines.filter_map((other, words) => if other == name { none } else { words.join(" ") })
}

pub fn Report.numbers(self, name: Str) -> List<F64> {
  @line(name).filter_map(word => word.to_float())
}

pub fn Report.mean(self, name: Str) -> F64 { math.sum(@numbers(name)) / F64(@numbers(name).size) }

pub fn Report.good_spots(self) -> Int { @line("fit").count(mark => mark == "good") }

pub fn Report.good_spots_with(self, name: Str) -> Int {
  var count = 0
  for i, mark in @line("fit") { count += Int(mark == "good" and @line(name)[i] != "nd") }
  count
}
