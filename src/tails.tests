import ./simulated/curves { bell_curve }

fn peak_at(channel: F64, height: F64) -> List<F64> { bell_curve(100, channel + 0.5, 8.0, height) }

const deviations = [10.0; 100]

test "tails that were cut off or noisy are redrawn, even near an end of the spectrum" {
  (truth, stray) = (peak_at(each(12.0, 50.3, 87.0), 1e4), each(0.0, 30.0, -30.0))
  seen = truth.map(count => if count > 200.0 { count } else if count > 0.01 { stray } else { 0.0 })
  for i, count in redraw(seen, deviations) { expect (count - truth[i]).abs() < 1e-6 }
}

test "a faint line in a tail is kept" {
  (bright, faint) = (peak_at(40.0, 1e4), peak_at(58.0, 100.0))
  seen = List.filled_by(100, i => bright[i] + faint[i])
  expect redraw(seen, deviations)[55..62] == seen[55..62]
}

test "a peak that barely clears the noise, or has no sides, gets no tails" {
  seen = each(peak_at(50.0, 400.0), List.filled_by(100, i => if 40 <= i < 60 { 1e4 } else { 0.0 }))
  expect redraw(seen, deviations) == seen
}
