// The lines that the server sends.
import ./command { Refusal }
import ./geometry { Distance, Length }

pub fn ready(tolerance: Distance) -> Text { "ready {length_text(tolerance)}\n" }

pub fn error(refusal: Refusal) -> Text { "error {refusal.name} {refusal.message}\n" }

pub fn error_on_line(refusal: Refusal, line_number: Int) -> Text {
  "error {refusal.name} line {line_number}: {refusal.message}\n"
}

fn length_text(length: Int) -> Text { Length.units(length).text().without_trailing_zeros() }
