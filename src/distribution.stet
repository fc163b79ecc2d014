// The chances of seeing each number of photons. They're exact decimals, so that adding them up
// never rounds, and each is a little below the true value, so that a sum never overstates.
import ./backgrounds { OffSource }
import ./libm { Fraction, Libm }
import ./strengths { whole_part }

pub type Probability = Decimal(15)

// A distribution lists the counts that aren't vanishingly rare, starting with `first`.
pub type Distribution {
  pub readonly mean: F64,
  pub readonly first: Size,
  pub readonly listed: List<Probability>,
}

// The count over a known background, which is Poisson. `mean` is the signal plus that background.
pub fn Distribution.known(mean: F64) -> Distribution {
  require mean >= 0.0

  claim identical(result.mean, mean)

  // Each count is listed with what the C code gave for that count at this mean, or a little less.
  claim any Libm.poisson(asked_mean, asked_first, _) returned computed {
    identical(asked_mean, mean)
      and asked_first == result.first
      and computed.size == result.listed.size
      and every offset, chance in result.listed { F64(chance.units) <= computed[offset] * 1e15 }
  }

  // By Bernstein's inequality, less than 1e-9 of the probability lies beyond this on each side.
  spread = 6.5 * mean.sqrt() + 14.0
  first = max(whole_part(mean - spread), 0)
  last = whole_part(mean + spread)
  computed = Libm.poisson(mean, first, last - first + 1)
  Distribution { mean, first, listed: computed.map(fraction => rounded_down(fraction, mean)) }
}

// The count over a measured background. The signal's photons are Poisson, but the background's are
// spread more widely, since its rate is uncertain.
pub fn Distribution.measured(signal: F64, off: OffSource) -> Distribution {
  require signal >= 0.0

  claim identical(result.mean, off.mean(signal))

  // Each count is listed with what the C code gave for it here, or a little less.
  claim any Libm.measured(asked_signal, off_counts, ratio, asked_first, _) returned computed {
    identical(asked_signal, signal)
      and off_counts == off.counts
      and identical(ratio, off.ratio)
      and asked_first == result.first
      and computed.size == result.listed.size
      and every offset, chance in result.listed { F64(chance.units) <= computed[offset] * 1e15 }
  }

  mean = off.mean(signal)
  first = max(whole_part(mean - off.spread(signal)), 0)
  computed =
    Libm.measured(signal, off.counts, off.ratio, first, off.last_listed(signal) - first + 1)
  Distribution { mean, first, listed: computed.map(fraction => rounded_down(fraction, mean)) }
}

pub fn Distribution.last(self) -> Int { @first + @listed.size - 1 }

// A count that isn't listed gets 0, which is also just below its true probability.
pub fn Distribution.probability(self, count: Int) -> Probability {
  claim result == (@listed.get(count - @first) else 0)

  if @first <= count <= @last() { @listed[count - @first] } else { 0 }
}

// The terms of the exponent in libm.c are up to 14 times the mean, and each is off by an ulp or
// two, so the relative error of a probability grows with the mean. This takes off more than that,
// and more than a measured background's error, which is a few ulps for each count.
fn rounded_down(computed: Fraction, mean: F64) -> Probability {
  claim if mean >= 0.0 { F64(result.units) <= computed * 1e15 }

  relative_error = 2e-14 * (mean + 100.0)
  Probability.units(whole_part(computed * (1.0 - relative_error) * 1e15))
}
