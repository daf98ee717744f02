import ./geometry { Coordinate }
import ./testing/caller

// The claim on a building's text leaves this out.
test "any coordinate is written exactly, in a form that can be sent back" (length: Coordinate) {
  expect caller.millionths(length_text(length)) == length
  expect command.parse("sweep {length_text(length)}") == :sweep(length)
}

test length_text {
  0                      => "0"
  -1                     => "-0.000001"
  100_000_000            => "100"
  -1_000_000_000_000_000 => "-1000000000"
}
