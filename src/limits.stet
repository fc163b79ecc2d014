// Works out one target's limits, in photons and in brightness.
import ./acceptance { Confidence, Signal }
import ./belt { Interval }
import ./sensitivity { expected_upper_limit }
import ./targets { Totals }

// In cm² s. No telescope comes near these bounds, which keep a brightness from overflowing.
type Exposure = F64 where 1e-40 <= it <= 1e40

pub data ExposureOutOfRange {}

// The upper limit to expect if there's no source.
pub data Sensitivity { photons: F64, brightness: F64 }

// Brightness is in photons/cm²/s above the atmosphere.
pub type Limits {
  pub readonly signal: Interval,
  pub readonly faintest: F64,
  pub readonly brightest: F64,
  pub readonly sensitivity: Sensitivity,
}
  claim 0.0 <= @faintest <= @brightest

// Returns none if no light from the target could have reached the detector, since the counts then
// say nothing about its brightness.
pub fn Limits.find(totals: Totals, area_cm2: F64, confidence: Confidence) -> Limits? {
  claim if succeeds { (result is none) == (totals.clear_seconds == 0.0) }

  if totals.clear_seconds == 0.0 { return none }
  exposure = Exposure.of(area_cm2 * totals.clear_seconds) else fail ExposureOutOfRange {}
  signal = belt.interval(totals.counts, totals.background, confidence)
  expected = expected_upper_limit(totals.background, confidence)
  Limits {
    signal,
    faintest: brightness(signal.lower, exposure),
    brightest: brightness(signal.upper, exposure),
    sensitivity: Sensitivity { photons: expected, brightness: expected / exposure },
  }
}

// The construction decides this. Choosing after a look at the counts would spoil the coverage.
pub fn Limits.is_upper_limit(self) -> Bool { @signal.lower == 0 }

fn brightness(signal: Signal, exposure: Exposure) -> F64 { F64(signal.units) / (1000.0 * exposure) }
