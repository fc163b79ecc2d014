// Poisson probabilities from the GNU C library's lgamma and exp. libm.c answers the port.

pub type Fraction = F64 where 0.0 <= it <= 1.0

pub port Libm {
  // Returns the probability of each of `size` counts, starting with `first`.
  poisson(mean: F64, first: Size, size: Size) readonly -> List<Fraction>
    guarded claim result.size == size
}
