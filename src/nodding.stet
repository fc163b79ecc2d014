// Adds up a nodding telescope's segments on a target and off it, which measures its background.
import ./backgrounds { OffSource }
import ./bounds { Count, OutOfRange, max_on_source, max_photons, max_time_ratio }
import ./exact { Exact, Quotient }
import ./segments { Dwell }
import ./sums { Totals, add_counts, clear_seconds }
import ./targets { Target }

pub table Shortfall | reason: Str {
  no_time_on        | "no time on source"
  too_little_off    | "too little time off source"
}

fn on_source(target: Target) -> List<Dwell> {
  // No off-source photon counts as signal, and none on source is lost.
  claim result.sum(dwell => dwell.counts)
    == target.usable.sum(used => if used.measured is :on(dwell, _) { dwell.counts } else { 0 })

  target.usable.filter_map(used => if used.measured is :on(dwell, _) { dwell } else { none })
}

fn off_source(target: Target) -> List<Dwell> {
  claim result.sum(dwell => dwell.counts)
    == target.usable.sum(used => if used.measured is :off(dwell) { dwell.counts } else { 0 })

  target.usable.filter_map(used => if used.measured is :off(dwell) { dwell } else { none })
}

// What the usable segments with one pointing add up to.
pub data Side { counts: Count, seconds: Exact }

// The photons to expect in another length of time, at this side's rate. For the side that's off
// source and the time on source, that's the background, M×R.
pub fn Side.photons_in(self, seconds: Exact) -> Quotient {
  Exact(F64(@counts)).times(seconds).divided_by(@seconds)
}

// Returns none if they have too many counts.
fn add_up(dwells: [Dwell], max_counts: Count) -> Side? {
  claim (result is none) == (dwells.sum(dwell => dwell.counts) > max_counts)
  claim if result is some(side) { side.counts == dwells.sum(dwell => dwell.counts) }

  counts = try add_counts(dwells.map(dwell => dwell.counts), max_counts)
  Side { counts, seconds: total_seconds(dwells) }
}

fn total_seconds(dwells: [Dwell]) -> Exact { exact.sum(dwells.map(dwell => Exact(dwell.seconds))) }

pub type Nods { pub readonly on: Side, pub readonly off: Side, clear_seconds: F64? }

pub fn Nods.new(target: Target) -> Nods {
  spec counted_on = on_source(target).sum(dwell => dwell.counts)
  spec counted_off = off_source(target).sum(dwell => dwell.counts)
  claim succeeds == (counted_on <= 10_000 and counted_off <= 1_000_000)
  claim if succeeds {
    result.on.counts == counted_on and result.off.counts == counted_off
  }

  claim if succeeds { result.on.seconds == total_seconds(on_source(target)) }
  claim if succeeds { result.off.seconds == total_seconds(off_source(target)) }
  claim if succeeds { identical(result.clear_seconds, clear_seconds(target)) }

  on = add_up(on_source(target), max_on_source) else fail OutOfRange.on_source
  off = add_up(off_source(target), max_photons) else fail OutOfRange.off_source
  Nods { on, off, clear_seconds: clear_seconds(target) }
}

pub fn Nods.shortfall(self) -> Shortfall? {
  if not @on.seconds.is_over(Exact(0.0)) { return :no_time_on }
  if @on.seconds.divided_by(@off.seconds).is_over(Exact(max_time_ratio)) { return :too_little_off }
  none
}

pub fn Nods.totals(self) -> Totals {
  require @shortfall() is none

  // What was seen off source only reaches the background, and never the signal or the exposure.
  claim if succeeds {
    result.counts == @on.counts
      and identical(result.clear_seconds, @clear_seconds)
      and result.background is :measured(off)
      and off.counts == @off.counts
  }

  // The count on source plays no part in the background.
  claim if succeeds {
    measure(@off, @on.seconds) returns off and identical(result.background, :measured(off))
  }

  background = measure(@off, @on.seconds)
  Totals { counts: @on.counts, background: :measured(background), clear_seconds: @clear_seconds }
}

fn measure(off: Side, seconds_on: Exact) -> OffSource {
  expected = off.photons_in(seconds_on)
  if expected.is_over(Exact(F64(max_on_source))) { fail OutOfRange.measured_background }
  OffSource {
    counts: off.counts,
    ratio: seconds_on.divided_by(off.seconds).to_float(),
    expected: expected.to_float(),
  }
}

pub data Altitudes { on_km: Exact, off_km: Exact }

// Returns none unless the target has usable segments both on and off source.
pub fn mean_altitudes(target: Target) -> Altitudes? {
  Altitudes {
    on_km: try mean_altitude(on_source(target)),
    off_km: try mean_altitude(off_source(target)),
  }
}

// This is rounded as it's printed, so that the caution agrees with the numbers in it.
fn mean_altitude(dwells: [Dwell]) -> Exact? {
  if dwells.is_empty() { return none }
  km_seconds = exact.sum(dwells.map(dwell => Exact(dwell.altitude_km).times(Exact(dwell.seconds))))
  km_seconds.divided_by(total_seconds(dwells)).rounded(1)
}

pub fn Altitudes.are_far_apart(self) -> Bool {
  allowed_km = Exact(1.0)
  @on_km.is_over(@off_km.plus(allowed_km)) or @off_km.is_over(@on_km.plus(allowed_km))
}
