import random
import ./testing/spelling { drawn_near, exact, nearest_millionth, power_of_ten, spelled_anyhow }

fn nearest(word: Str) -> Int? { Number.read(word)?.nearest }

test "a number goes to the nearest millionth, by its digits as written" {
  expect nearest("391234.12345678912") == 391_234_123_457
  expect nearest("0.29999999999999999") == 300_000
  expect nearest("6.123233995736766e-17") == 0
  expect nearest("0.0000004{"9".repeat(each(0, 16, 17, 18, 900))}") == 0
}

test "half a millionth goes away from zero" {
  expect nearest("0.0000005") == 1 and nearest("-0.0000005") == -1
  expect nearest("25000025e-7") == 2_500_003 and nearest("-1.5E-6") == -2
}

test "an exponent may have any count of digits" {
  huge = "9".repeat(each(4, 19, 20, 900))
  expect Number.read("1e-{huge}") == Number { nearest: 0, low: 0, high: 1 }
  expect Number.read("0e{each("", "-")}{huge}") == Number { nearest: 0 }
  expect Number.read("1e{huge}") is none
  expect Number.read("1e{"0".repeat(900)}1") == Number { nearest: 10_000_000 }
  expect Number.read("0.{"0".repeat(1000)}1e1001") == Number { nearest: 1_000_000 }
  expect Number.read("1{"0".repeat(1000)}e-1000") == Number { nearest: 1_000_000 }
}

test "the limit applies to the number as it was sent" {
  (sign, factor) = each(("", 1), ("-", -1))
  expect nearest("{sign}999999999.9999999") == factor * max_coordinate
  expect nearest("{sign}1e0009") == factor * max_coordinate
  expect nearest("{sign}1000000000.{"0".repeat(each(5, 6, 23, 24, 900))}1") is none
  expect nearest("{sign}9999999999.9999999") is none and nearest("{sign}1{"0".repeat(30)}") is none
}

test "a word is a number just if it has the form that it always had to" {
  var words: List<Text> = [""]
  for _ in 0..5 {
    words = words.flat_map(start => ["0", ".", "e", "E", "-", "+", "x"].map(next => start + next))
    for word in words {
      // Zeros need no rounding, and nothing of five bytes has a long exponent.
      expect (Digits.read(word) is none) == (Length.read(word) is none)
    }
  }
}

test "any spelling of any number is read as exact arithmetic says" (seed: u64) {
  var rng = random.new(seed)
  size = [0, 1, max_coordinate, rng.below(Int(10).pow(rng.between(1, 16)))][rng.below(4)]
  sent = drawn_near(edit rng, if rng.chance(0.5) { size } else { -size })
  result = Number.read(spelled_anyhow(edit rng, sent))
  expect Number.read(spelled_anyhow(edit rng, sent)) == result
  expect (result is none) == (sent.abs().compare(exact(max_coordinate)) > 0)

  number = result else return
  expect number.nearest == nearest_millionth(sent)
  expect number.is_negative() == (sent.sign() < 0)

  (rest, step) = (sent.sub(exact(number.nearest)), power_of_ten(spelling.places - 24))
  steps = rest.div_rem_floor(step) else panic("a step isn't 0")
  expect steps.quotient.to_int() == number.low
  expect number.high == number.low + Int(not steps.remainder.is_zero())
}
