// The C side of libm.stet.
// cc: -lm
#include <math.h>
#include "stet.h"

// This works in logarithms, since mean^count and count! overflow long before their ratio does.
// lgamma also stores a sign in a global, which is harmless while the program has only one task.
static double probability(double mean, double count) {
  if (count == 0) return exp(-mean);  // The formula below has 0 * log(0) when the mean is 0 too.
  return exp(count * log(mean) - mean - lgamma(count + 1));
}

static F64List libm_poisson(double mean, int64_t first, int64_t size) {
  F64List probabilities = {0};
  for (int64_t count = first; count < first + size; count++) {
    stet_push(&probabilities, probability(mean, (double)count));
  }
  return probabilities;
}

// With M photons off source, a time ratio of R and q = R / (1 + R), the count on source has the
// generating function exp(signal (z - 1)) ((1 - q) / (1 - q z))^(M + 1). Its derivative gives
//
//     (n + 1) P(n + 1) = signal P(n) + (M + 1) q T(n), where T(n) = P(n) + q T(n - 1).
//
// So each count takes one step, where adding up its ways of being signal or background would take
// thousands. Nothing is subtracted, so a step only adds a few ulps of error. It always starts from
// a count of 0, so a count's result doesn't depend on which others are asked for.
static F64List libm_log_measured(double signal, int64_t off_counts, double ratio, int64_t first,
                                 int64_t size) {
  const double q = ratio / (1 + ratio), shape = (double)off_counts + 1;
  const double log_of_none = -signal - shape * log1p(ratio);

  // P(0) can be too small for a double, so P and T are kept in a unit that grows as they do.
  double chance = 1, tail = 1, log_of_unit = log_of_none, doublings = 0;
  F64List logs = {0};
  for (int64_t count = 0; count < first + size; count++) {
    if (count >= first) stet_push(&logs, log_of_unit + log(chance));
    const double share = 1 / ((double)count + 1);
    chance = signal * share * chance + shape * q * share * tail;
    tail = chance + q * tail;
    if (chance > 0x1p512) {
      chance *= 0x1p-512;
      tail *= 0x1p-512;
      doublings += 512;
      log_of_unit = log_of_none + doublings * log(2);
    }
  }
  return logs;
}

static F64List libm_measured(double signal, int64_t off_counts, double ratio, int64_t first,
                             int64_t size) {
  F64List logs = libm_log_measured(signal, off_counts, ratio, first, size), probabilities = {0};
  for (int64_t at = 0; at < size; at++) stet_push(&probabilities, exp(logs.data[at]));
  return probabilities;
}
