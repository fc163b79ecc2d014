import ./segments { Reading }
import ./targets { Used }

fn on(seconds: F64, counts: Int) -> Reading {
  :on(Dwell { altitude_km: 38.0, seconds, counts }, 0.5)
}

fn off(seconds: F64, counts: Int) -> Reading { :off(Dwell { altitude_km: 38.0, seconds, counts }) }

fn target_with(readings: [Reading]) -> Target {
  Target { name: "A", usable: readings.map(measured => Used { name: "s", measured }), excluded: [] }
}

fn nods_of(readings: [Reading]) -> Nods { Nods.new(target_with(readings)) }

test "on segments give the count and the exposure, and off segments give the background" {
  expect nods_of([on(100.0, 3), off(900.0, 5), on(300.0, 4), off(700.0, 1)]).totals() == Totals {
    counts: 7,
    background: :measured(OffSource { counts: 6, ratio: 0.25, expected: 1.5 }),
    clear_seconds: 200.0,
  }
}

test "a target needs some time on source, and a tenth as much off" {
  expect nods_of([off(1000.0, 4)]).shortfall() == :no_time_on
  expect nods_of([on(5e-324, 4)]).shortfall() == :too_little_off
  expect nods_of([on(1000.0, 4), on(1e-300, 0), off(100.0, 1)]).shortfall() == :too_little_off
  expect nods_of([on(1000.0, 4), off(100.0, 1)]).shortfall() is none
  expect nods_of([on(0.1, 4), on(0.2, 0), off(0.03, 1)]).shortfall() is none
}

test "exactly a tenth is enough, and can expect 10,000 photons" (first: u32, second: u32) {
  (a, b) = (F64(first) + 1.0, F64(second) + 1.0)
  nods = nods_of([on(a / 1000.0, 0), on(b / 1000.0, 0), off((a + b) / 10_000.0, 1000)])
  expect nods.totals().background
    == :measured(OffSource { counts: 1000, ratio: 10.0, expected: 10_000.0 })
}

test "a target can reach each bound, and go no further" {
  full: List<Reading> = [on(4.0, 6000), on(6.0, 4000), off(1000.0, 1_000_000)]
  expect nods_of(full).totals().background.expected() == 10_000.0

  extra = each(1, Int.max_value())
  expect nods_of(full + [on(1.0, extra)]) fails OutOfRange.on_source
  expect nods_of(full + [off(1.0, extra)]) fails OutOfRange.off_source
  expect nods_of(full + [on(1e-9, 0)]).totals() fails OutOfRange.measured_background
}

test "times whose sums are too large for a float still have a ratio" {
  nods = nods_of([on(1e308, 0), on(1e308, 0), off(1e308, 1), off(1e308, 2)])
  expect nods.totals().background == :measured(OffSource { counts: 3, ratio: 1.0, expected: 3.0 })
}
