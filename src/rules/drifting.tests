// Rules 9 to 11 of NOTES.md: a scan follows the detector's drift, and gains no pigment by that.
import math
import random
import ../drift { Drift }
import ../grid { Grid }
import ../scan { Scan, Spot }
import ../simulated/counting { noisy }
import ../simulated/fresco { Paint, bright_paint, drifted_spot, palette_references }
import ../simulated/labs { draw_scale }
import ../simulated/sample { Sample }
import ../spectrum { Spectrum }
import ./report { Report, sent }

const widest = Drift { percent: 2.0 }

test "bright spots are followed as the gain creeps over 3%" {
  set_time_limit(120s)
  cut = each(0, 50)
  var rng = random.new(cut)
  gains = List.filled_by(200, i => 0.985 + 0.03 * F64(i) / 199.0)
  spots = gains.map(gain => noisy(edit rng, drifted_spot(bright_paint, gain)[cut..]))
  report = Report(palette_references(cut), Drift { percent: 2.0, cut }, spots)
  for i, gain in gains { expect (report.numbers("gain")[i] - gain).abs() <= 0.0003 }
  for (pigment, counts) in bright_paint {
    expect (math.sum(report.numbers(pigment.name)) / 200.0 / counts - 1.0).abs() < 0.01
  }

  expect report.line("fit").count(mark => mark == "poor") <= 4
  for absent in ["sulfur", "cobalt", "gold", "mercury", "arsenic"] {
    expect report.numbers(absent).size <= 4
  }
}

test "after a bright spot, faint gold is found and doesn't pass for mercury" {
  set_time_limit(120s)
  var rng = random.new(1)
  faint = drifted_spot([(:gold, 100.0)], 1.015, background: 2.0)
  var spots: List<Spectrum> = [noisy(edit rng, drifted_spot(bright_paint, 1.015))]
  for _ in 0..200 { spots.push(noisy(edit rng, faint)) }
  report = Report(palette_references(), widest, spots)
  expect report.numbers("gold").size >= 180
  expect report.numbers("mercury").size <= 4
}

test "the search finds no pigment in a bare wall's noise" {
  set_time_limit(120s)
  var rng = random.new(2)
  bare = drifted_spot([], 1.0)
  report = Report(palette_references(), widest, List.filled_by(1000, _ => noisy(edit rng, bare)))
  expect palette_references().all.sum(reference => report.numbers(reference.name).size) <= 24
  expect report.line("gain").all(gain => gain == "1.0000")
}

test "a bright spot is poor if it's beyond the limit, or has a peak that nothing explains" {
  var rng = random.new(3)
  too_far = noisy(edit rng, drifted_spot(bright_paint, 1.01))
  beyond = Report(palette_references(), Drift { percent: 0.5 }, [too_far])
  expect beyond.line("fit") is ["poor"]
  expect 0.995 <= beyond.numbers("gain")[0] <= 1.005

  with_zinc = noisy(edit rng, drifted_spot(bright_paint + [(:zinc, 5000.0)], 0.99))
  expect Report(palette_references(), widest, [with_zinc]).line("fit") is ["poor"]
}

test "a poor or refused spot leaves the others as if it had been skipped" (seed: u64) {
  set_time_limit(120s)
  var rng = random.new(seed)
  var troubled = Scan(palette_references(), Grid { columns: 1, rows: 6, start: :left }, widest)
  var calm = copy troubled
  for number in 0..6 {
    expect troubled.record(draw_spot(edit rng, -1, bright_paint)) fails :outside_grid(_)

    is_poor = rng.chance(0.4)
    paint = if is_poor {
      bright_paint + [(:zinc, 5000.0)]
    } else {
      [(Sample.iron, draw_scale(edit rng, 1.0, 1e4))]
    }

    spot = draw_spot(edit rng, number, paint)
    troubled.record(spot)
    row = sent(edit troubled)
    if is_poor {
      expect row.ends_with("poor\n")
    } else {
      calm.record(spot)
      expect sent(edit calm).ends_with(row)
    }
  }
}

fn draw_spot(edit rng: random.Rng, number: Int, paint: Paint) -> Spot {
  means = drifted_spot(paint, gain: 0.98 + 0.04 * rng.float())
  Spot { number, dwell: 1.0, spectrum: noisy(edit rng, means) }
}
