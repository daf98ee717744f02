import ./testing/shapes { at, exactly }

test "numbers are read exactly" {
  expect parse("weld 0.01") == :weld(10_000, :plain)
  expect parse("weld 0") == :weld(0, :plain)
  expect parse(" weld\t1e-6 ") == :weld(1, :plain)
  expect parse("weld 1.250000000") == :weld(1_250_000, :plain)
  expect parse("weld 1000000000") == :weld(1_000_000_000_000_000, :plain)
}

test "a tolerance and a marker are taken to the nearest millionth" {
  expect parse("weld 0.0000001") == :weld(0, :plain)
  expect parse("weld 0.29999999999999999 solids") == :weld(300_000, :solids)
  expect parse("sweep -2.0000005") == :sweep(-2_000_001)
}

test "a number that would have to be cut down, or isn't one, is refused" {
  number = each("1000000000.000001", "-1000000000.000001", "1e999", "nan", "inf", "1,5")
  expect parse("weld {number}") fails :bad_number
}

test "a tolerance that's below zero, however slightly, is refused" {
  expect parse("weld {each("-0.01", "-0.0000001", "-1e-400")}") fails :bad_tolerance
  expect parse("weld {each("-0", "-0.00000000", "-0e-4000")}") == :weld(0, :plain)
}

expect parse([0xff]) fails :bad_command

test "an unknown or miscounted line is refused" {
  expect parse(each("", "weld", "weld 1 2", "WELD 1", "end 1")) fails :bad_command
}

test "a triangle is three corners, each as x, y and z" {
  expect parse("tri 1e-6 2e-6 3e-6 4e-6 5e-6 6e-6 7e-6 8e-6 -9e-6")
    == :triangle([exactly(at(1, 2, 3)), exactly(at(4, 5, 6)), exactly(at(7, 8, -9))])

  expect parse("tri{" 1".repeat(each(0, 8, 10))}") fails :bad_command
  expect parse("tri 1 2 3 4 5 6 7 8 x") fails :bad_number
}

expect parse("sweep -12.5") == :sweep(-12_500_000)

test "only solids may follow the tolerance" {
  expect parse("weld 0.01 solids") == :weld(10_000, :solids)
  expect parse("weld -1 solids") fails :bad_tolerance
  expect parse("weld 0.01 {each("solid", "Solids", "plain", "solids solids")}") fails :bad_command
}
