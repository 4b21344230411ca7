fn counts(channels: Size) -> Text { " 7".repeat(channels) }

test "a reference has a name and a spectrum" {
  expected = Reference { name: "Pb-Lα", spectrum: List.filled(16, u32(7)) }
  expect parse("reference  Pb-Lα{counts(16)} ") == :reference(expected)
}

test "a name is short and printable" {
  expect parse("reference {each("x".repeat(65), "a\u{1b}b")}{counts(16)}") fails :bad_name
  expect parse(concat(["reference ", [u8(0xff)], counts(16)])) fails :bad_name
}

test "a spectrum has 16 to 8192 channels" {
  expect parse("reference Pb{counts(each(16, 8192))}") is :reference(_)
  expect parse("reference Pb{counts(each(0, 15, 8193))}") fails :bad_spectrum
}

test "a count is a whole number that fits in 32 bits" {
  expect parse("reference Pb 4294967295{counts(15)}") is :reference(_)
  count = each("-1", "1.5", "x", "4294967296", "99999999999999999999999")
  expect parse("reference Pb {count}{counts(15)}") fails :bad_spectrum
}

test "a scan has columns, rows and a starting side" {
  expect parse("scan 1 10000 right") == :scan(Grid { columns: 1, rows: 10_000, start: :right })
  grid = each("", "3 2", "0 2 left", "3 10001 left", "-3 2 left", "3 2 up", "3 2 left left")
  expect parse("scan {grid}") fails :bad_grid
}

test "a drift has a limit, and may have a cut" {
  expect parse("drift {each("2", "2.0 0")}") == :drift(Drift { percent: 2.0, cut: 0 })
  expect parse("drift 0 8192") == :drift(Drift { percent: 0.0, cut: 8192 })
  expect parse("drift {each("inf", "1%", "2.0001", "1 -1", "0 x")}") fails :bad_drift
}

test "a tare has any word for a name, and a rate from 0 to a million" {
  (word, rate) = each(("0", 0.0), ("100.5", 100.5), ("1000000", 1e6), ("3e2", 300.0))
  name = each("Pb-Lα", "x".repeat(65))
  expect parse("tare {name} {word}") == :tare(name.bytes, rate)
  expect parse("tare Pb {each("inf", "1e999", "-0.001", "1000000.001", "5/s")}") fails :bad_tare
}

test "a spot has a number, a time and a spectrum" {
  expected = Spot { number: 12, dwell: 0.25, spectrum: List.filled(16, u32(7)) }
  expect parse("spot 12 {each("0.25", "2.5e-1")}{counts(16)}") == :spot(expected)
  expect parse("spot {each("", "12", "1.5 1{counts(16)}")}") fails :bad_spot
  expect parse("spot 12 1{counts(each(0, 15))}") fails :bad_spectrum
}

test "a time is from a microsecond to an hour" {
  expect parse("spot 0 {each("0.000001", "3600")}{counts(16)}") is :spot(_)
  dwell = each("0", "-1", "1e-7", "3601", "1e999", "inf", "nan", "NaN", "1s")
  expect parse("spot 0 {dwell}{counts(16)}") fails :bad_dwell
}

expect parse("end") == :end
expect parse("end now") fails :bad_command
expect parse("") == :blank
expect parse(" \t\r") == :blank
expect parse("reference") fails :bad_command
