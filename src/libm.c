// The C side of libm.stet.
// cc: -lm
#include <math.h>
#include "stet.h"

// This works in logarithms, since mean^count and count! overflow long before their ratio does.
// lgamma also stores a sign in a global, which is harmless while the program has only one task.
static double probability(double mean, double count) {
  if (count == 0) return exp(-mean);  // The formula below has 0 * log(0) when the mean is 0 too.
  return exp(count * log(mean) - mean - lgamma(count + 1));
}

static F64List libm_poisson(double mean, int64_t first, int64_t size) {
  F64List probabilities = {0};
  for (int64_t count = first; count < first + size; count++) {
    stet_push(&probabilities, probability(mean, (double)count));
  }
  return probabilities;
}
