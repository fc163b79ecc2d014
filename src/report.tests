expect scientific(0.00123456, :down) == "1.234e-3" and scientific(0.00123416, :up) == "1.235e-3"
expect scientific(0.00244, :down) == "2.440e-3" and scientific(0.00244, :up) == "2.440e-3"
expect scientific(9.9991, :up) == "1.000e1" and scientific(9.9999, :down) == "9.999e0"

type Brightness = F64 where 1e-50 <= it <= 1e50

test "printing widens a limit, by less than a part in a thousand" (limit: Brightness) {
  low = scientific(limit, :down).to_float() else panic("it prints a number")
  high = scientific(limit, :up).to_float() else panic("it prints a number")
  expect limit * 0.999 < low <= limit <= high < limit * 1.001
}

test "a limit is compared with half the sensitivity as that's printed" {
  (upper, photons, is_under): (Signal, F64, Bool) = each(
    (2.12, 4.25, true),
    (2.125, 4.25, false),
    (2.125, 4.254, false),
    (2.125, 4.256, true),
    (2.125, 4.255, false),  // This float is just under the tie, and prints as 4.25.
    (2.06, 4.125, true),    // This one is a tie, and prints as 4.13.
  )

  expect is_under_half(upper, Sensitivity { photons, brightness: 1.0 }) == is_under
}
