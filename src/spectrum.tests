fn width_of(spectrum: Spectrum) -> Size { peak_width(spectrum.map(count => F64(count))) }

expect width_of([0, 0, 4, 5, 9, 6, 4, 0, 0, 8, 8, 8, 8, 8, 0, 0]) == 3
expect width_of([9, 5, 0, 0, 0, 0, 0, 0, 0, 0, 0, 0, 0, 0, 0, 0]) == 2
expect width_of([0, 0, 0, 0, 0, 0, 0, 0, 0, 0, 0, 0, 0, 0, 0, 1]) == 1
expect width_of(List.filled(16, u32(7))) == 16
