// The lines that a caller sends.
import ./corner { Corner }
import ./geometry { Coordinate, Distance }
import ./number { Number }

// Whether each group of connected faces is sent as one building, or cut into houses and filled.
pub type Mode = plain | solids

pub type Command =
  | weld(tolerance: Distance, mode: Mode)
  | triangle([Corner; 3])
  | sweep(line: Coordinate)
  | end

// Why a stream was given up. A caller is sent the name and the message.
pub table Refusal | message: Str {
  bad_command     | "that isn't a command, or it has the wrong count of numbers"
  bad_number      | "a number is decimal and within a billion of 0, and a corner is only rounded if the tolerance is above 0"
  bad_tolerance   | "the tolerance can't be negative"
  out_of_order    | "weld comes first, and only once"
  behind_line     | "a corner is west of an earlier sweep"
  over_quota      | "too many faces are waiting for the sweep"
  line_too_long   | "the line is too long"
  unfinished      | "the stream stopped without an end line"
  idle            | "nothing arrived for too long"
  full            | "the server has no room, so try again later"
  shutting_down   | "the server is shutting down"
}

const words_per_triangle = 10

pub fn parse(line: [u8]) -> Command fails Refusal {
  text = line.utf8() else fail Refusal.bad_command

  // No command is longer than a triangle, and an array saves an allocation for each line.
  var found: [Str; words_per_triangle] = [""; words_per_triangle], count = 0
  for word in text.words() {
    if count == found.size { fail Refusal.bad_command }
    found[count] = word
    count += 1
  }

  words = found[..count]
  match words {
    ["weld", tolerance] => :weld(parse_tolerance(tolerance), :plain)
    ["weld", tolerance, "solids"] => :weld(parse_tolerance(tolerance), :solids)
    ["tri", ..] if words.size == words_per_triangle =>
      :triangle([parse_corner(words[1..4]), parse_corner(words[4..7]), parse_corner(words[7..10])])
    ["sweep", x] => :sweep(parse_number(x).nearest)
    ["end"] => :end
    else => fail Refusal.bad_command
  }
}

fn parse_tolerance(word: Str) -> Distance fails Refusal {
  tolerance = parse_number(word)
  if tolerance.is_negative() { fail Refusal.bad_tolerance }
  tolerance.nearest
}

fn parse_corner(words: [Str]) -> Corner fails Refusal {
  Corner { x: parse_number(words[0]), y: parse_number(words[1]), z: parse_number(words[2]) }
}

fn parse_number(word: Str) -> Number fails Refusal {
  Number.read(word) else fail Refusal.bad_number
}
