// Rules 2 and 12 of NOTES.md: a tare takes the scanner's own signal off just its element. The last
// tests follow README.md's steps for taking the scanner's lines out of a reference.
import math
import random
import ../drift { Drift }
import ../reading { Tare }
import ../references { Reference }
import ../scan { Spot }
import ../simulated/counting { noiseless, noisy }
import ../simulated/curves { add }
import ../simulated/detector { lone_peak, standard }
import ../simulated/fresco { drifted_spot, palette_references }
import ../simulated/tube { hump }
import ../spectrum { Spectrum }
import ./report { Report }

// Spots of plaster that last each of `dwells` in turn. `iron` is in counts a second.
fn plaster_spots(count: Size, iron: F64, dwells: [F64], gain: F64) -> List<Spot> {
  var rng = random.new(7)
  rates = drifted_spot([(:calcium, 20_000.0), (:iron, iron)], gain)
  List.filled_by(count, number => {
    dwell = dwells[number % dwells.size]
    Spot { number, dwell, spectrum: noisy(edit rng, rates.map(rate => rate * dwell)) }
  })
}

fn scan_with_iron_tare(spots: [Spot], drift: Drift, tare: Tare) -> Report {
  var references = palette_references()
  references.set_tare("iron", tare)
  Report.of_spots(references, drift, spots)
}

test "a tare takes the scanner's iron off the map, and changes no other line" {
  set_time_limit(120s)
  (percent, gain) = each((0.0, 1.0), (2.0, 1.01))
  spots = plaster_spots(200, iron: 2300.0, dwells: [0.5, 2.0], gain: gain)
  tared = scan_with_iron_tare(spots, Drift { percent }, tare: 300.0)
  expect tared.numbers("iron").size == 200
  expect (tared.mean("iron") - 2000.0).abs() < 20.0

  plain = scan_with_iron_tare(spots, Drift { percent }, tare: 0.0)
  expect tared.lines_except("iron") == plain.lines_except("iron")
}

// At one in 700, 400 chances would give five false detections about once in 3,000 tries.
test "the noise in the scanner's own iron rarely passes for the wall's" {
  set_time_limit(120s)
  (percent, gain) = each((0.0, 1.0), (2.0, 1.01))
  tare = each(300.0, 30_000.0)
  spots = plaster_spots(400, iron: tare, dwells: [0.05, 0.5, 2.0, 30.0], gain: gain)
  expect scan_with_iron_tare(spots, Drift { percent }, tare).numbers("iron").size < 5
}

// The wall's 300 counts are about seven standard errors.
test "iron that's fainter than the scanner's own is still detected" {
  spots = plaster_spots(50, iron: 450.0, dwells: [2.0], gain: 1.0)
  expect scan_with_iron_tare(spots, Drift {}, tare: 300.0).numbers("iron").size == 50
}

// README.md's way to take a line out of a reference: join the five channels on either side of it.
fn bridge(edit spectrum: [u32], first: Int, last: Int) {
  before = math.sum_of(spectrum[first - 5..first], count => F64(count)) / 5.0
  after = math.sum_of(spectrum[last + 1..last + 6], count => F64(count)) / 5.0
  for channel in first..=last {
    level = before + (after - before) * F64(channel - first) / F64(last - first)
    spectrum[channel] = u32(level.round().to_int() else panic("it's between two counts"))
  }
}

// Scans 20,000 counts of calcium, the wall's iron, and the scanner's 300, which are tared.
fn scan_beside_calcium(calcium: Spectrum, iron: F64) -> Report {
  var references = standard.references([:iron]), rng = random.new(8)
  references.add(Reference { name: "calcium", spectrum: calcium })
  references.set_tare("iron", 300.0)
  spot = add(add(standard.means(:calcium, 2e4), standard.means(:iron, iron + 300.0)), hump(1e4))
  Report.of_noisy(edit rng, references, spot, 200)
}

test "the scanner's iron in another reference counts as that element's, and comes off again" {
  calcium = noiseless(add(standard.means(:calcium, 2e7), standard.means(:iron, 3e5)))
  report = scan_beside_calcium(calcium, iron: 2000.0)
  expect (report.mean("iron") - 1700.0).abs() < 20.0
  expect (report.mean("calcium") - 20_300.0).abs() < 50.0
}

test "with the scanner's and the tube's lines bridged, a tare leaves just the wall's iron" {
  own = add(standard.means(:calcium, 2e7), standard.means(:iron, 3e5))
  tube = add(hump(2e7), lone_peak(4e6, 20.2, width: 0.156))
  var rng = random.new(9)
  var calcium = each(noiseless(own), noisy(edit rng, add(own, tube)))
  bridge(edit calcium, 311, 377)
  bridge(edit calcium, 1018, 1050)

  (iron, tolerance) = each((2000.0, 0.02), (250.0, 0.05))
  report = scan_beside_calcium(calcium, iron)
  expect report.good_spots_with("iron") >= 190
  expect (report.mean("iron") / iron - 1.0).abs() < tolerance
  expect (report.mean("calcium") / 2e4 - 1.0).abs() < 0.005
}

test "a scanner's line that overlaps the element's own can be subtracted, by a blank run" {
  scanner = add(standard.means(:iron, 3e5), hump(2e6))
  var rng = random.new(10)
  (blank, seen) =
    (noisy(edit rng, scanner), noisy(edit rng, add(standard.means(:cobalt, 2e7), scanner)))
  var bridged = copy blank
  bridge(edit bridged, 311, 377)
  spectrum =
    List.filled_by(seen.size, i => u32(max(Int(seen[i]) - Int(blank[i]) + Int(bridged[i]), 0)))

  var references = standard.references([:iron])
  references.add(Reference { name: "cobalt", spectrum })
  references.set_tare("iron", 300.0)
  spot = add(add(standard.means(:cobalt, 2e4), standard.means(:iron, 2300.0)), hump(1e4))
  expect (Report.of_noisy(edit rng, references, spot, 200).mean("iron") - 2000.0).abs() < 40.0
}
