expect "{sum([Exact(0.1), Exact(0.2), Exact(1200.0)])}" == "1200.3"
expect "{Exact(38.15).rounded(1)} {Exact(-38.15).rounded(1)}" == "38.2 -38.2"
expect "{Exact(-0.04).rounded(1)} {Exact(4.0).rounded(2)} {Exact(4.0)}" == "0.0 4.00 4"

test "the largest and smallest floats lose nothing" {
  (huge, tiny) = (Exact(F64.max_value()), Exact(5e-324))
  expect huge.plus(tiny).is_over(huge)
  expect huge.plus(huge).divided_by(huge).to_float() == 2.0
  expect tiny.divided_by(huge).to_float() == 0.0
}

type ThreePlaces = Decimal(3)

test "it agrees with whole numbers of thousandths" (first: i32, second: i32, tenths: u16) {
  (a, b) = (Exact(F64(first) / 1000.0), Exact(F64(second) / 1000.0))
  expect "{a.plus(b).rounded(3)}" == "{ThreePlaces.units(Int(first) + second)}"
  expect a.is_over(b) == (first > second)

  scale = Int(tenths) + 1
  factor = Exact(F64(scale) / 10.0)
  plain = ThreePlaces.units(first)
  expect ThreePlaces.read("{a.times(factor).rounded(3)}") == plain.mul_div(scale, 10, :half_up)
  expect ThreePlaces.read("{a.divided_by(factor).rounded(3)}") == plain.mul_div(10, scale, :half_up)
  expect a.divided_by(factor).is_over(b) == (Int(first) * 10 > Int(second) * scale)
  expect a.divided_by(factor).to_float() == F64(first) / F64(scale * 100)
}
