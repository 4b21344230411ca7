import random
import ./simulated/counting { noisy }
import ./simulated/detector { Detector, lone_peak, silicon, standard }
import ./simulated/sample { Sample }

fn is_within_doubt(bell: Bell, width: F64) -> Bool {
  (bell.width / standard.channels_per_kev / width - 1.0).abs() <= bell.doubt
}

test "a reference's three strongest peaks are measured, strongest first" {
  bells = find(silicon.means(:lead, 1e8))
  expect bells.size == 3
  for i, energy in [10.55, 12.61, 14.76] {
    expect (bells[i].center - silicon.place_of(energy)).abs() <= 0.5
    expect is_within_doubt(bells[i], silicon.width_at(energy)) and bells[i].doubt < 0.01
  }
}

test "a width is exact however the peak falls on the channels, even if an end cuts it in half" {
  peak = lone_peak(1e8, each(0.0, 6.4, 40.0) + 0.002 * F64(each(0..10)), width: 0.11)
  expect (find(peak)[0].width / standard.channels_per_kev - 0.11).abs() < 1e-6
}

test "noise seldom puts a width off by more than its doubt" {
  (counts, width) = (each(2e3, 2e5), each(0.11, 1.0))
  peak = lone_peak(counts, 6.4, width)
  var rng = random.new(1)
  bells = List.filled_by(200, _ => find(noisy(edit rng, peak).map(count => F64(count)))[0])
  expect bells.count(bell => is_within_doubt(bell, width)) >= 196

  // A low channel can end a faint peak's crest early, which rightly raises its doubt.
  expect bells.sorted_by(bell => bell.doubt)[100].doubt < 10.0 / counts.sqrt()
}

test "the doubt allows for a lesser line that has merged with the peak" {
  width = each(0.12, 0.2, 0.35, 0.5)
  means = Detector { width }.means(each(Sample.potassium, :calcium, :iron), 1e8)
  expect is_within_doubt(find(means)[0], width)
}

test "nothing, a spike, a shelf and a trough aren't bells" {
  counts: List<F64> = each([0.0, 0.0], [0.0, 1e6, 1e6, 0.0], [1e6, 1e6, 1e6], [2e6, 1e6, 2e6])
  expect find(counts).is_empty()
}
