// The signal strengths that are tested, which depend on the expected background alone.
import ./bounds { max_photons }

// The photons expected from background.
pub type Expected = F64 where 0.0 <= it <= F64(max_photons)

// The expected number of photons from the source itself.
pub type Photons = Decimal(3)
pub type Signal = Photons where it >= 0

// Strengths are tested 0.005 photons apart, as in the paper. From a mean of 1,600 the step grows
// with the standard deviation, up to a quarter of a photon at a million. It has to stay under half
// a photon, so that every count ranks first somewhere.
pub fn next_tested(signal: Signal, background: Expected) -> Signal {
  claim result > signal
  claim result.units == signal.units + step_after(signal.units, background)

  signal + Photons.units(5) * max(whole_part((F64(signal) + background).sqrt() / 20.0), 1)
}

// The tested strength that's this many steps above 0, in thousandths of a photon.
pub spec fn tested_strength(background: F64, steps: Int) -> Int {
  if steps <= 0 { return 0 }
  previous = tested_strength(background, steps - 1)
  previous + step_after(previous, background)
}

pub spec fn step_after(thousandths: Int, background: F64) -> Int {
  mean = F64(Photons.units(Int.of(thousandths) else 0)) + background
  5 * max((mean.sqrt() / 20.0).floor().to_int() else 1, 1)
}

pub fn whole_part(photons: F64) -> Int {
  photons.floor().to_int() else panic("a number of photons fits in an Int")
}
