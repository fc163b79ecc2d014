// Probabilities of counts, from the GNU C library's lgamma and exp. libm.c answers the port.

pub type Fraction = F64 where 0.0 <= it <= 1.0

pub port Libm {
  // Returns the probability of each of `size` counts, starting with `first`.
  poisson(mean: F64, first: Size, size: Size) readonly -> List<Fraction>
    guarded claim result.size == size

  // The same for a signal's photons plus a background that was measured: `off_counts` photons were
  // counted off source, and `ratio` is the time on source over the time off.
  measured(signal: F64, off_counts: Size, ratio: F64, first: Size, size: Size) readonly
    -> List<Fraction>
    guarded claim result.size == size

  // The logarithms of those, which tell counts apart however unlikely they are.
  log_measured(signal: F64, off_counts: Size, ratio: F64, first: Size, size: Size) readonly
    -> List<F64>
    guarded claim result.size == size
}
