// Runs a scan and reads the lines that it sends, for the tests of other modules.
import math
import random { Rng }
import ./drift { Drift }
import ./grid { Grid }
import ./references { References }
import ./scan { Scan, Spot }
import ./simulated/counting { noisy }
import ./spectrum { Spectrum }

// The words of a scan's one row, under each element's name, and under `gain` and `fit`.
pub type Report { words: Map<Text, List<Text>> }

pub fn Report.new(references: References, drift: Drift, spectra: [Spectrum]) -> Report {
  var scan = Scan(references, Grid { columns: spectra.size, rows: 1, start: :left }, drift)
  for number, spectrum in spectra { scan.record(Spot { number, dwell: 1.0, spectrum }) }

  var report = Report { words: Map() }
  scan.send_rows(line => {
    words: List<Text> = line.words().map(word => "{word}")
    name = if words[0] == "row" { words[2] } else { words[0] }
    report.words[name] = copy words.last_items(spectra.size)
  })

  report
}

// Scans one-second spots that differ only by counting noise.
pub fn Report.of_noisy(edit rng: Rng, references: References, means: [F64], spots: Size) -> Report {
  Report(references, Drift {}, List.filled_by(spots, _ => noisy(edit rng, means)))
}

pub fn Report.line(self, name: Str) -> [Text] { @words.get(name) else panic("no line for {name}") }

pub fn Report.numbers(self, name: Str) -> List<F64> {
  @line(name).filter_map(word => word.to_float())
}

pub fn Report.mean(self, name: Str) -> F64 { math.sum(@numbers(name)) / F64(@numbers(name).size) }

pub fn Report.good_spots(self) -> Int { @line("fit").count(mark => mark == "good") }

pub fn Report.good_spots_with(self, name: Str) -> Int {
  var count = 0
  for i, mark in @line("fit") { count += Int(mark == "good" and @line(name)[i] != "nd") }
  count
}
