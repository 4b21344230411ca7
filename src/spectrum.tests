expect peak_width([0, 0, 4, 5, 9, 6, 4, 0, 0, 8, 8, 8, 8, 8, 0, 0]) == 3
expect peak_width([9, 5, 0, 0, 0, 0, 0, 0, 0, 0, 0, 0, 0, 0, 0, 0]) == 2
expect peak_width([0, 0, 0, 0, 0, 0, 0, 0, 0, 0, 0, 0, 0, 0, 0, 1]) == 1
expect peak_width(List.filled(16, u32(7))) == 16
