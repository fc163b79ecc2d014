import ./bounds { Count }
import ./samples { off_source }

fn limits_for(counts: Count, clear_seconds: F64?, area_cm2: F64) -> Limits? {
  Limits.find(Totals { counts, background: :known(4.0), clear_seconds }, area_cm2, 0.9)
}

test "seven photons over a background of four give an upper limit" {
  limits = limits_for(7, 500.0, 20.0) else panic("it has exposure")
  expect limits.is_upper_limit() and limits.faintest == 0.0
  expect limits.brightest.is_near(8.53e-4, 1e-6)
}

test "ten photons over a background of four give two ends" {
  limits = limits_for(10, 500.0, 20.0) else panic("it has exposure")
  expect not limits.is_upper_limit()
  expect limits.faintest.is_near(1.94e-4, 1e-6) and limits.brightest.is_near(12.50e-4, 1e-6)
}

test "the sensitivity is the same whatever is counted" {
  none_seen = limits_for(0, 500.0, 20.0) else panic("it has exposure")
  expect none_seen.sensitivity.brightness.is_near(4.83e-4, 5e-6)
  expect limits_for(each(4, 7, 300), 500.0, 20.0)?.sensitivity == none_seen.sensitivity
}

test "behind an opaque sky there's no limit" { expect limits_for(7, none, 20.0) is none }

test "an exposure that would overflow or vanish is refused" {
  size = each(0.0, 1e-200, 1e200, F64.infinity())
  expect limits_for(7, size, size) fails OutOfRange.exposure
}

fn nodding_limits(counts: Count) -> Limits {
  totals = Totals { counts, background: :measured(off_source(4, 1.0)), clear_seconds: 500.0 }
  Limits.find(totals, 20.0, 0.9) else panic("it has exposure")
}

test "with a measured background, the sensitivity is the same whatever is counted on source" {
  seven_seen = nodding_limits(7)
  expect seven_seen.signal.upper == 8.985 and seven_seen.sensitivity.photons.is_near(6.45, 0.005)
  expect nodding_limits(each(0, 100)).sensitivity == seven_seen.sensitivity
}
