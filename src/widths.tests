import ./tube { add, lone_peak }

test "equal peaks have equal widths, however they fall on the channels" {
  energy = 6.4 + 0.002 * F64(each(0..10))
  expect narrowest([lone_peak(1.0, energy, width: 0.25)]) == 13.0
}

test "a wide peak sets the width only of the channels that it covers" {
  scatter = add(lone_peak(10.0, 19.0, width: 1.0), lone_peak(1.0, 2.7, width: 0.2))
  widths = by_channel([scatter, lone_peak(1.0, 6.4, width: 0.156)], 2048)
  expect [0, 138, 328, 890, 920, 1030, 1060].map(i => widths[i])
    == [8.0, 10.0, 8.0, 8.0, 51.0, 51.0, 8.0]
}
