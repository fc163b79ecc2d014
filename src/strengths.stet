// The signal strengths that are tested, which depend on the expected background alone.
import ./bounds { max_photons }

// The photons expected from background.
pub type Expected = F64 where 0.0 <= it <= F64(max_photons)

// The expected number of photons from the source itself.
pub type Photons = Decimal(3)
pub type Signal = Photons where it >= 0

pub data Hypothesis { signal: Signal, background: Expected }

pub fn Hypothesis.mean(self) -> F64 { F64(@signal) + @background }

// Returns the logarithm of the likelihood ratio: how likely the count is under this hypothesis,
// over how likely it is under the signal that fits it best. That signal can't be negative, so the
// best mean is never below the background. The factorials cancel.
pub fn Hypothesis.rank(self, count: Size) -> F64 {
  best_mean = max(F64(count), @background)
  excess = @mean() - best_mean
  if count == 0 { -excess } else { F64(count) * (excess / best_mean).log1p() - excess }
}

// Strengths are tested 0.005 photons apart, as in the paper. From a mean of 1,600 the step grows
// with the standard deviation, up to a quarter of a photon at a million. It has to stay under half
// a photon, so that every count ranks first somewhere.
pub fn next_tested(hypothesis: Hypothesis) -> Hypothesis {
  claim result.signal > hypothesis.signal
  claim result.signal.units
    == hypothesis.signal.units + step_after(hypothesis.signal.units, hypothesis.background)

  step = Photons.units(5) * max(whole_part(hypothesis.mean().sqrt() / 20.0), 1)
  Hypothesis { ..hypothesis, signal: hypothesis.signal + step }
}

// The tested strength that's this many steps above 0, in thousandths of a photon.
pub spec fn tested_strength(background: F64, steps: Int) -> Int {
  if steps <= 0 { return 0 }
  previous = tested_strength(background, steps - 1)
  previous + step_after(previous, background)
}

pub spec fn step_after(thousandths: Int, background: F64) -> Int {
  mean = F64(Photons.units(Int.of(thousandths) else 0)) + background
  5 * max((mean.sqrt() / 20.0).floor().to_int() else 1, 1)
}

pub fn whole_part(photons: F64) -> Int {
  photons.floor().to_int() else panic("a number of photons fits in an Int")
}
