// Decimals of any size, for times and altitudes. In floats, a time that's exactly a tenth of
// another could come out just under it, and a sum could overflow.
import big { Integer }

pub type Exact { units: Integer, places: Size }

// Returns the shortest decimal that reads as this float. Up to 15 digits, that's what was typed.
pub fn Exact.new(number: F64) -> Exact {
  (digits, power) = number.decimal_digits() else panic("only finite numbers are read")
  Exact { units: shifted(Integer.from_int(digits), max(power, 0)), places: max(-power, 0) }
}

pub fn sum(numbers: [Exact]) -> Exact {
  var total = Exact(0.0)
  for number in numbers { total = total.plus(number) }
  total
}

pub fn Exact.plus(self, other: Exact) -> Exact {
  (own, others) = @aligned(other)
  Exact { units: own.add(others), places: max(@places, other.places) }
}

pub fn Exact.times(self, other: Exact) -> Exact {
  Exact { units: @units.mul(other.units), places: @places + other.places }
}

pub fn Exact.is_over(self, other: Exact) -> Bool {
  (own, others) = @aligned(other)
  own.compare(others) > 0
}

// Rounds a half away from 0.
pub fn Exact.divide_to_places(self, divisor: Exact, places: Size) -> Exact {
  (own, others) = @aligned(divisor)
  units = shifted(own, places).div_rounded(others, :half_up) else panic("the divisor isn't 0")
  Exact { units, places }
}

pub fn Exact.rounded(self, places: Size) -> Exact { @divide_to_places(Exact(1.0), places) }

pub fn Exact.divide_to_float(self, divisor: Exact) -> F64 {
  (own, others) = @aligned(divisor)
  own.divide_to_float(others) else panic("the quotient is finite")
}

pub Exact is Shown {
  fn text(self) -> Text {
    sign = if @units.negative { "-" } else { "" }
    digits = @units.magnitude.decimal().pad_start(@places + 1, '0')
    whole = digits.first_bytes(digits.size - @places)
    if @places == 0 { "{sign}{whole}" } else { "{sign}{whole}.{digits.last_bytes(@places)}" }
  }
}

// Returns both as whole numbers of the same unit.
fn Exact.aligned(self, other: Exact) -> (Integer, Integer) {
  places = max(@places, other.places)
  (shifted(@units, places - @places), shifted(other.units, places - other.places))
}

fn shifted(units: Integer, places: Size) -> Integer { units.mul(Integer.from_int(10).pow(places)) }
