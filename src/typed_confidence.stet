// Reads a confidence that may have more decimal places than a Probability does.
import decimal
import ./acceptance { Confidence, max_confidence }
import ./distribution { Probability }

pub type Problem = not_a_number | out_of_range

pub fn Problem.reason(self) -> Text {
  highest = max_confidence.text().without_trailing_zeros()
  match self {
    :not_a_number => "has to be a number"
    :out_of_range => "has to be above 0 and at most {highest}, as in 0.9 for 90%"
  }
}

// Rounds up, so that the accepted counts still hold at least the probability that was typed. It
// goes by the digits, since a float would round some of them down first.
pub fn parse(typed: Str) -> Confidence {
  written = decimal.split(typed) else fail Problem.not_a_number
  if written.is_negative { fail Problem.out_of_range }

  // The last of these digits isn't 0, so dropping any leaves less than was typed.
  (digits, power) = written.significant()
  dropped = max(-power - Probability.places, 0)
  kept = digits.first_bytes(max(digits.size - dropped, 0))

  // No digit is kept of 0, or of a number that's under the last place, such as 1e-16.
  below = if kept.is_empty() { 0 } else { kept.to_int() else fail Problem.out_of_range }
  rounded = i128(below) + if dropped > 0 { 1 } else { 0 }
  units =
    decimal.from_digits(rounded, power + dropped, Probability.places) else fail Problem.out_of_range
  Confidence.of(Probability.units(units)) else fail Problem.out_of_range
}
