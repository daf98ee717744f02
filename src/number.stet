// Numbers as a caller spells them, with any count of places, taken to the nearest millionth.
import decimal
import ./geometry { Coordinate, Length, max_coordinate }

// What rounding takes off a number is kept to 18 more places, in steps.
const step_places = 18
pub const steps_per_millionth = 1_000_000_000_000_000_000
const half_millionth = steps_per_millionth / 2

pub type Remainder = Int where -half_millionth <= it <= half_millionth

// As it was sent, it's from `low` to `high` steps above `nearest`. Those two are the same, unless
// it had digits that are finer than a step.
pub data Number { nearest: Coordinate, low: Remainder = 0, high: Remainder = 0 } where low <= high

// Returns none if the word isn't a number, or is more than a billion from 0.
pub fn Number.read(word: Str) -> Number? {
  // This is much quicker, and reads any number that needs no rounding and has a short exponent.
  if Length.read(word) is some(length) {
    return Number { nearest: try Coordinate.of(length.units) }
  }

  (try Digits.read(word)).rounded()
}

pub fn Number.is_exact(self) -> Bool { @low == 0 and @high == 0 }

pub fn Number.is_negative(self) -> Bool { @nearest < 0 or (@nearest == 0 and @low < 0) }

type Steps = Int where 0 <= it < steps_per_millionth

// A number that's been cut off after its steps. `has_more` says that a later digit wasn't 0.
data Digits { is_negative: Bool, millionths: Size, steps: Steps, has_more: Bool }

// How many digits a billion has, as a count of millionths.
const max_digits = 16

fn Digits.read(word: Str) -> Digits? {
  written = try decimal.split(word)
  (digits, scale) = written.significant()

  // The digits before this position count whole millionths. It may be outside them, on either side.
  point = digits.size + scale + Length.places
  if point > max_digits { return none }
  Digits {
    is_negative: written.is_negative,
    millionths: value_between(digits, point - max_digits, point),
    steps: value_between(digits, point, point + step_places),
    has_more: digits.size > point + step_places,
  }
}

// The number that the digits at these positions make, if there are zeros before and after them all.
fn value_between(digits: [u8], from: Int, to: Int) -> Int {
  (first, end) = (max(from, 0), min(to, digits.size))
  if first >= end { return 0 }
  value = digits[first..end].parse_digits(10) else panic("18 digits fit in an Int")
  value * Int(10).pow(to - end)
}

// Its value in halves of a step. That's odd if it's between two steps, so numbers keep their order.
spec fn Digits.halves(self) -> Int {
  size = 2 * (@millionths * steps_per_millionth + @steps) + Int(@has_more)
  if @is_negative { -size } else { size }
}

// Whether no millionth is nearer, and a tie has gone away from zero.
spec fn is_nearest(millionths: Int, halves: Int) -> Bool {
  excess = 2 * millionths * steps_per_millionth - halves
  -steps_per_millionth < excess < steps_per_millionth
    or excess == if halves < 0 { -steps_per_millionth } else { steps_per_millionth }
}

fn Digits.rounded(self) -> Number? {
  claim (result is none) == (max(@halves(), -@halves()) > 2 * max_coordinate * steps_per_millionth)
  claim if result is some(number) {
    is_nearest(number.nearest, @halves())
      and 2 * number.nearest * steps_per_millionth + number.low + number.high == @halves()
      and 0 <= number.high - number.low <= 1
      and number.is_negative() == (@halves() < 0)
  }

  most_steps = @steps + Int(@has_more)
  if @millionths + Int(most_steps > 0) > max_coordinate { return none }

  carry = Int(@steps >= half_millionth)
  nearest = @millionths + carry
  (low, high) = (@steps - carry * steps_per_millionth, most_steps - carry * steps_per_millionth)
  if @is_negative { return Number { nearest: -nearest, low: -high, high: -low } }
  Number { nearest, low, high }
}

// A corner that keeps a marker's promise still keeps it once both are rounded.
pub proof fn rounding_keeps_order(marker: Digits, corner: Digits) {
  require marker.halves() <= corner.halves()
  claim if marker.rounded() is some(line) and corner.rounded() is some(x) {
    line.nearest <= x.nearest
  }
}
