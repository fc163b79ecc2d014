// Decimals of any size, for times and altitudes. In floats, a time that's exactly a tenth of
// another could come out just under it, and a sum could overflow.
import big { Integer }

pub type Exact { units: Integer, places: Size }

// Returns the shortest decimal that reads as this float. Up to 15 digits, that's what was typed.
pub fn Exact.new(number: F64) -> Exact {
  (digits, power) = number.decimal_digits() else panic("only finite numbers are read")
  Exact { units: shifted(Integer.from_int(digits), max(power, 0)), places: max(-power, 0) }
}

pub fn sum(numbers: [Exact]) -> Exact {
  var total = Exact(0.0)
  for number in numbers { total = total.plus(number) }
  total
}

pub fn Exact.plus(self, other: Exact) -> Exact {
  (own, others) = @aligned(other)
  Exact { units: own.add(others), places: max(@places, other.places) }
}

pub fn Exact.times(self, other: Exact) -> Exact {
  Exact { units: @units.mul(other.units), places: @places + other.places }
}

pub fn Exact.is_over(self, other: Exact) -> Bool {
  (own, others) = @aligned(other)
  own.compare(others) > 0
}

pub fn Exact.rounded(self, places: Size) -> Exact { @divided_by(Exact(1.0)).rounded(places) }

pub Exact is Shown {
  fn text(self) -> Text {
    sign = if @units.negative { "-" } else { "" }
    digits = @units.magnitude.decimal().pad_start(@places + 1, '0')
    whole = digits.first_bytes(digits.size - @places)
    if @places == 0 { "{sign}{whole}" } else { "{sign}{whole}.{digits.last_bytes(@places)}" }
  }
}

// A division that's put off, so that it can be compared before it's rounded.
pub type Quotient { dividend: Exact, divisor: Exact }

pub fn Exact.divided_by(self, divisor: Exact) -> Quotient { Quotient { dividend: self, divisor } }

// The divisor can't be negative. If it's 0, any dividend above 0 is over every bound.
pub fn Quotient.is_over(self, bound: Exact) -> Bool { @dividend.is_over(bound.times(@divisor)) }

// Rounds a half away from 0.
pub fn Quotient.rounded(self, places: Size) -> Exact {
  (above, below) = @dividend.aligned(@divisor)
  units = shifted(above, places).div_rounded(below, :half_up) else panic("the divisor isn't 0")
  Exact { units, places }
}

pub fn Quotient.to_float(self) -> F64 {
  (above, below) = @dividend.aligned(@divisor)
  above.divide_to_float(below) else panic("the quotient is finite")
}

// Returns both as whole numbers of the same unit.
fn Exact.aligned(self, other: Exact) -> (Integer, Integer) {
  places = max(@places, other.places)
  (shifted(@units, places - @places), shifted(other.units, places - other.places))
}

fn shifted(units: Integer, places: Size) -> Integer { units.mul(Integer.from_int(10).pow(places)) }
