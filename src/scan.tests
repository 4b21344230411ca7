import ./rules/report { sent }
import ./simulated/counting { noiseless }
import ./simulated/detector { coarse }
import ./simulated/fresco { Paint, coarse_spot }

fn new_scan(drift: Drift = Drift {}) -> Scan {
  Scan(coarse.references([:iron, :lead]), Grid { columns: 3, rows: 3, start: :left }, drift)
}

fn spot(number: Int, dwell: Dwell, paint: Paint) -> Spot {
  Spot { number, dwell, spectrum: noiseless(coarse_spot(paint, background: 100.0)) }
}

test "spectra become rows in wall order, with blanks and marks" {
  var scan = new_scan()
  scan.record(spot(0, 1000.0, [(:iron, 2e6)]))
  scan.record(spot(1, 1000.0, [(:iron, 2e6), (:lead, 3e6)]))
  expect sent(edit scan) == ""

  scan.record(spot(2, 1000.0, []))
  expect sent(edit scan) == "row 0 iron 2000 2000 nd\nrow 0 lead nd 3000 nd\nfit 0 good good good\n"

  scan.record(spot(3, 500.0, [(:lead, 3e6)]))
  scan.record(spot(4, 1000.0, [(:iron, 4e6), (:copper, 1e5)]))
  scan.finish()
  expect sent(edit scan).lines() == [
    "row 1 iron - 4000 nd",
    "row 1 lead - nd 6000",
    "fit 1 - poor good",
    "row 2 iron - - -",
    "row 2 lead - - -",
    "fit 2 - - -",
  ]
}

test "a spot with the wrong channels stays blank, and skips nothing" {
  var scan = new_scan(Drift { percent: each(0.0, 2.0) })
  short = Spot { number: 2, dwell: 1.0, spectrum: List.filled(16, u32(1)) }
  expect scan.record(short) fails :wrong_channels(512)
  scan.record(spot(0, 1.0, []))
  scan.finish()
  expect sent(edit scan).starts_with("row 0 iron nd - -\n")
}
