// Draws numbers of up to 40 places, and spells them in the many ways that tools do. It works on
// exact whole numbers, and shares nothing with the server's reader.
import big { Integer }
import random { Rng }

pub const places = 40

pub fn power_of_ten(n: Size) -> Integer { Integer.from_int(10).pow(n) }

// An exact number is a count of its 40th places.
pub fn exact(millionths: Int) -> Integer { power_of_ten(places - 6).mul_int(millionths) }

// Half of a millionth goes away from zero.
pub fn nearest_millionth(number: Integer) -> Int {
  division = number.abs().add(power_of_ten(places - 7).mul_int(5)).div_rem_floor(exact(1))
  number.sign() * (division?.quotient.to_int() else panic("the number is far too large"))
}

// A number on or near a whole or half millionth, or anywhere within a millionth of `millionths`.
pub fn drawn_near(edit rng: Rng, millionths: Int, most_places: Int = places) -> Integer {
  var number = exact(millionths).add(power_of_ten(places - 7).mul_int(5 * rng.between(-1, 1)))
  for _ in 0..[0, 1, 2, 20][rng.below(4)] {
    place = rng.between(7, most_places)
    number = number.add(power_of_ten(places - place).mul_int(rng.between(-4, 4)))
  }

  number
}

pub fn spelled_anyhow(edit rng: Rng, number: Integer) -> Text {
  exponent = if rng.chance(0.5) { 0 } else { rng.between(-30, 30) }
  digits = number.abs().decimal().pad_start(100, '0')
  point = digits.size - places - exponent
  whole = "0".repeat(rng.below(3)) + without_leading_zeros(digits[..point])
  fraction = without_trailing_zeros(digits[point..]) + "0".repeat([0, 0, 1, 7][rng.below(4)])

  var word = sign_of(edit rng, number.sign()) + whole
  if whole.is_empty() and fraction.is_empty() { word.push('0') }
  if not fraction.is_empty() or rng.chance(0.5) { word.add(".{fraction}") }
  if exponent != 0 or rng.chance(0.1) {
    word.add(["e", "E"][rng.below(2)] + sign_of(edit rng, exponent.sign()))
    word.add(exponent.abs().zero_pad(rng.between(1, 5)))
  }

  word
}

fn sign_of(edit rng: Rng, sign: Int) -> Text {
  if sign < 0 or (sign == 0 and rng.chance(0.3)) { return "-" }
  if rng.chance(0.2) { "+" } else { "" }
}

fn without_leading_zeros(digits: Str) -> Str { digits[digits.bytes.skip(0, "0")..] }

fn without_trailing_zeros(digits: Str) -> Str {
  digits[..(digits.bytes.find_last_where(digit => digit != '0') else -1) + 1]
}

// Whether a move by these exact amounts along the axes is no longer than the tolerance.
pub fn is_within(move: [Integer], tolerance: Int) -> Bool {
  var room = exact(tolerance).pow(2)
  for along in move { room = room.sub(along.pow(2)) }
  room.sign() >= 0
}
