fn bell(center: F64, height: F64) -> List<F64> {
  List.filled_by(100, i => height * 0.5.pow(((F64(i) - center) / 4.0).powi(2)))
}

const deviations = [10.0; 100]

test "tails that were cut off or noisy are redrawn, even near an end of the spectrum" {
  (truth, stray) = (bell(each(12.0, 50.3, 87.0), 1e4), each(0.0, 30.0, -30.0))
  seen = truth.map(count => if count > 200.0 { count } else if count > 0.01 { stray } else { 0.0 })
  for i, count in redraw(seen, deviations) { expect (count - truth[i]).abs() < 1e-6 }
}

test "a faint line in a tail is kept" {
  (bright, faint) = (bell(40.0, 1e4), bell(58.0, 100.0))
  seen = List.filled_by(100, i => bright[i] + faint[i])
  expect redraw(seen, deviations)[55..62] == seen[55..62]
}

test "a peak that barely clears the noise, or has no sides, gets no tails" {
  seen = each(bell(50.0, 400.0), List.filled_by(100, i => if 40 <= i < 60 { 1e4 } else { 0.0 }))
  expect redraw(seen, deviations) == seen
}
