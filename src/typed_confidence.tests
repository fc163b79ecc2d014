test parse {
  "0.9"                         => 0.9
  "9E-1"                        => 0.9
  "0.9000000000000000000000001" => 0.900000000000001
  "0.8999999999999999"          => 0.9
  "6.826894921370859e-01"       => 0.682689492137086
  "0.9999998999999999"          => 0.9999999
  "1e-99999999999999999999"     => 0.000000000000001
}

test "rounding brings no confidence inside the bounds" {
  typed = each(
    "0.0000000000000000",
    "0e-99999999999999999999",
    "-0.0000000000000001",
    "-0.9",
    "0.99999990000000000001",
    "0.9999999999999999",
    "99999.0000000000000001",
    "1e99999999999999999999",
  )

  expect parse(typed) fails Problem.out_of_range
}

test "a confidence has to be a number" {
  expect parse(
    each("", ".", "90%", "0,9", " 0.9", "nan", "0.9000000000000000x")
  ) fails Problem.not_a_number
}
