// A slow, plain version of Feldman and Cousins's construction, written from their paper. It calls
// nothing of the program's, not even the C code.

pub fn probability(count: Int, mean: F64) -> F64 {
  var product = (-mean).exp()
  for factor in 1..=count { product *= mean / F64(factor) }
  product
}

// Returns the accepted counts in increasing order. It's good for means up to about 40.
pub fn accepted(signal: F64, background: F64, confidence: F64) -> List<Int> {
  ratios = List.filled_by(100, count => {
    best_signal = max(F64(count) - background, 0.0)
    probability(count, signal + background) / probability(count, best_signal + background)
  })

  best_ranked(ratios, confidence, count => probability(count, signal + background))
}

// Takes enough counts in order of their likelihood ratios, and all that tie for first place.
fn best_ranked(ratios: [F64], confidence: F64, chance_of: fn(Int) -> F64) -> List<Int> {
  var taken = List<Int>(), held = 0.0
  for count in List.filled_by(ratios.size, count => count).sorted_by(count => -ratios[count]) {
    if held >= confidence and ratios[count] < 1.0 { break }
    taken.push(count)
    held += chance_of(count)
  }

  taken.sorted()
}

// Returns the probability of each count from `first` on, out to where they vanish. It's good for
// any mean, since it only uses the ratios of neighboring counts, and scales them to add up to 1.
pub fn distribution(mean: F64) -> (Int, List<F64>) {
  likeliest = mean.floor().to_int() else panic("a mean is finite")
  var first = likeliest, weights: List<F64> = [1.0]
  while first > 0 and weights[weights.size - 1] > 1e-20 {
    weights.push(weights[weights.size - 1] * F64(first) / mean)
    first -= 1
  }

  weights.reverse()
  while weights[weights.size - 1] > 1e-20 {
    weights.push(weights[weights.size - 1] * mean / F64(first + weights.size))
  }

  total = weights.sum()
  (first, weights.map(weight => weight / total))
}

// Returns the chance of each number of background photons on source, up to `size`. It's the formula
// (M+k)! / (M! k!) × R^k / (1+R)^(M+k+1), in logarithms.
pub fn background_chances(off_counts: Int, ratio: F64, size: Size) -> List<F64> {
  var chances = List<F64>(), log_ways = 0.0
  for k in 0..size {
    log_power = if k == 0 { 0.0 } else { F64(k) * ratio.ln() }
    chances.push((log_ways + log_power - F64(off_counts + k + 1) * ratio.log1p()).exp())
    log_ways += (F64(off_counts + k + 1) / F64(k + 1)).ln()
  }

  chances
}

// Returns the chance of each count once a signal's photons are added to that background's.
pub fn with_signal(background: [F64], signal: F64) -> List<F64> {
  (first, source) = distribution(signal)
  List.filled_by(background.size, count => {
    var chance = 0.0
    for photons in first..min(first + source.size, count + 1) {
      chance += source[photons - first] * background[count - photons]
    }

    chance
  })
}

// Returns each count's greatest chance at any strength, trying every 0.005 photons.
pub fn greatest_chances(background: [F64]) -> List<F64> {
  var greatest = List.filled(background.size, 0.0)
  for step in 0..200 * background.size {
    for count, chance in with_signal(background, F64(step) / 200.0) {
      greatest[count] = max(greatest[count], chance)
    }
  }

  greatest
}

// Returns the counts that each strength accepts over a measured background, every 0.005 photons.
// It knows as many counts as `background` does, which has to be well over those that are accepted.
pub fn measured_belt(background: [F64], confidence: F64, steps: Size) -> List<List<Int>> {
  greatest = greatest_chances(background)
  List.filled_by(steps, step => {
    chances = with_signal(background, F64(step) / 200.0)
    ratios = List.filled_by(chances.size, count => chances[count] / greatest[count])
    best_ranked(ratios, confidence, count => chances[count])
  })
}
