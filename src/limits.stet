// Works out one target's limits, in photons and in brightness.
import ./acceptance { Confidence }
import ./belt { Interval }
import ./bounds { Exposure, OutOfRange }
import ./sensitivity { expected_upper_limit }
import ./strengths { Signal }
import ./sums { Totals }

// The upper limit to expect if there's no source.
pub data Sensitivity { photons: F64, brightness: F64 }

// Brightness is in photons/cm²/s above the atmosphere.
pub type Limits {
  pub readonly signal: Interval,
  pub readonly faintest: F64,
  pub readonly brightest: F64,
  pub readonly sensitivity: Sensitivity,
}
  claim 0.0 <= @faintest <= @brightest
  // No source is ever ruled out altogether, and only a lower limit above 0 claims that there's one.
  claim @brightest > 0.0
  claim (@faintest > 0.0) == (@signal.lower > 0)

// Whether a source of this brightness gives this signal, to within a part in 10^14.
spec fn gives(per_cm2_second: F64, cm2_seconds: F64, signal: Signal) -> Bool {
  thousandths = F64(signal.units)
  (per_cm2_second * cm2_seconds * 1000.0 - thousandths).abs() <= 1e-14 * thousandths
}

// Returns none if no light from the target could have reached the detector, since the counts then
// say nothing about its brightness.
pub fn Limits.find(totals: Totals, area_cm2: F64, confidence: Confidence) -> Limits? {
  spec cm2_seconds = area_cm2 * (totals.clear_seconds else 0.0)
  claim succeeds == (totals.clear_seconds is none or 1e-40 <= cm2_seconds <= 1e40)
  claim if succeeds { (result is none) == (totals.clear_seconds is none) }

  // The interval is the one for this target's count and background, at the requested confidence.
  claim if succeeds and result is some(found) {
    any belt.interval(count, background, level) returned interval {
      count == totals.counts
        and identical(background, totals.background)
        and level == confidence
        and found.signal == interval
    }
  }

  // A source at either brightness limit would give the photons at that end of the interval.
  claim if succeeds and result is some(found) {
    gives(found.faintest, cm2_seconds, found.signal.lower)
      and gives(found.brightest, cm2_seconds, found.signal.upper)
  }

  // The sensitivity comes from the background, the confidence and the exposure, and not the count.
  claim if succeeds and result is some(found) {
    any expected_upper_limit(background, level) returned photons {
      identical(background, totals.background)
        and level == confidence
        and identical(found.sensitivity, Sensitivity { photons, brightness: photons / cm2_seconds })
    }
  }

  clear_seconds = try totals.clear_seconds
  exposure = Exposure.of(area_cm2 * clear_seconds) else fail OutOfRange.exposure
  signal = belt.interval(totals.counts, totals.background, confidence)
  expected = expected_upper_limit(totals.background, confidence)
  Limits {
    signal,
    faintest: brightness(signal.lower, exposure),
    brightest: brightness(signal.upper, exposure),
    sensitivity: Sensitivity { photons: expected, brightness: expected / exposure },
  }
}

// The construction decides this. Choosing after a look at the counts would spoil the coverage.
pub fn Limits.is_upper_limit(self) -> Bool { @signal.lower == 0 }

fn brightness(signal: Signal, exposure: Exposure) -> F64 {
  claim gives(result, exposure, signal)

  F64(signal.units) / (1000.0 * exposure)
}
