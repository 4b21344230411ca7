import ./simulated/curves { add }
import ./simulated/detector { lone_peak }
import ./spectrum { Spectrum }

fn width_of(spectrum: Spectrum) -> Size { counted_width(spectrum.map(count => F64(count))) }

expect width_of([0, 0, 4, 5, 9, 6, 4, 0, 0, 8, 8, 8, 8, 8, 0, 0]) == 3
expect width_of([9, 5, 0, 0, 0, 0, 0, 0, 0, 0, 0, 0, 0, 0, 0, 0]) == 2
expect width_of([0, 0, 0, 0, 0, 0, 0, 0, 0, 0, 0, 0, 0, 0, 0, 1]) == 1
expect width_of(List.filled(16, u32(7))) == 16

test "equal peaks have equal widths, however they fall on the channels" {
  energy = 6.4 + 0.002 * F64(each(0..10))
  expect interpolated_width(lone_peak(1.0, energy, width: 0.25)) == 13.0
}

test "a wide peak sets the width only of the channels that it covers" {
  scatter = add(lone_peak(10.0, 19.0, width: 1.0), lone_peak(1.0, 2.7, width: 0.2))
  shapes = [scatter, lone_peak(1.0, 6.4, width: 0.156)]
  widths = Widths(shapes, shapes, 2048).covering
  expect [0, 138, 328, 890, 920, 1030, 1060].map(i => widths[i])
    == [8.0, 10.0, 8.0, 8.0, 51.0, 51.0, 8.0]
}
