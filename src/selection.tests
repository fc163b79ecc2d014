test "a segment has to be healthy, and at the minimum altitude or above" {
  expect exclusion(:good(35.0), 35.0) is none
  expect exclusion(:good(34.999), 35.0) == :too_low
  expect exclusion(:bad(40.0), 35.0) == :unhealthy
  expect exclusion(:bad(none), 35.0) == :unhealthy
  expect exclusion(:bad(-0.1), 35.0) == :low_and_unhealthy
}
