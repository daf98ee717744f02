test "numbers are read exactly" {
  expect parse("weld 0.01") == :weld(10_000)
  expect parse("weld 0") == :weld(0)
  expect parse(" weld\t1e-6 ") == :weld(1)
  expect parse("weld 1.250000000") == :weld(1_250_000)
  expect parse("weld 1000000000") == :weld(1_000_000_000_000_000)
}

test "a number that would have to be rounded or cut down is refused" {
  number =
    each("0.0000001", "1000000000.000001", "-1000000000.000001", "1e999", "nan", "inf", "1,5")
  expect parse("weld {number}") fails :bad_number
}

expect parse("weld -0.01") fails :bad_tolerance
expect parse([0xff]) fails :bad_command

test "an unknown or miscounted line is refused" {
  expect parse(each("", "weld", "weld 1 2", "WELD 1", "end 1")) fails :bad_command
}
