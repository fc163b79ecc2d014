// Reads a confidence that may have more decimal places than a Probability does.
import decimal
import ./acceptance { Confidence }
import ./distribution { Probability }

pub table Problem | reason: Str {
  not_a_number    | "has to be a number"
  out_of_range    | "has to be above 0 and at most 0.9999999, as in 0.9 for 90%"
}

// Rounds up, so that the accepted counts still hold at least the probability that was typed. It
// goes by the digits, since a float would round some of them down first.
pub fn parse(typed: Str) -> Confidence {
  written = decimal.split(typed) else fail Problem.not_a_number
  if written.is_negative { fail Problem.out_of_range }

  // The last of these digits isn't 0, so dropping any leaves less than was typed.
  (digits, power) = written.significant()
  dropped = max(-power - Probability.places, 0)
  kept = digits.first_bytes(max(digits.size - dropped, 0))
  below = "0{kept}".to_int() else fail Problem.out_of_range
  rounded = i128(below) + if dropped > 0 { 1 } else { 0 }
  units =
    decimal.from_digits(rounded, power + dropped, Probability.places) else fail Problem.out_of_range
  Confidence.of(Probability.units(units)) else fail Problem.out_of_range
}
