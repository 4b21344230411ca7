fn counts(channels: Size) -> Text { " 7".repeat(channels) }

test "a reference has a name and a spectrum" {
  expected = Reference { name: "Pb-Lα", spectrum: List.filled(16, u32(7)) }
  expect parse("reference  Pb-Lα{counts(16)} ") == :reference(expected)
}

test "a name is short and printable" {
  expect parse("reference {each("x".repeat(65), "a\u{1b}b")}{counts(16)}") fails :bad_name
  expect parse(concat(["reference ", [u8(0xff)], counts(16)])) fails :bad_name
}

test "a spectrum has 16 to 8192 channels" {
  expect parse("reference Pb{counts(each(16, 8192))}") is :reference(_)
  expect parse("reference Pb{counts(each(0, 15, 8193))}") fails :bad_spectrum
}

test "a count is a whole number that fits in 32 bits" {
  expect parse("reference Pb 4294967295{counts(15)}") is :reference(_)
  count = each("-1", "1.5", "x", "4294967296", "99999999999999999999999")
  expect parse("reference Pb {count}{counts(15)}") fails :bad_spectrum
}

expect parse("") fails :bad_command
expect parse("reference") fails :bad_command
