// Why one end of a remainder is the farther from a point.
part of corner

proof fn farther_end(low: Int, high: Int) {
  require low <= high
  claim if low + high >= 0 { low * low <= high * high }
  claim if low + high <= 0 { high * high <= low * low }
}
