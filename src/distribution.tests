// These tests call the real C code.
import ./model
import ./samples { off_source }

// The exact values were worked out to 40 digits, and then cut to 15 places.
const exact_values: List<(F64, Int, Probability)> = [
  (0.005, 1, 0.004975062395963),
  (3.5, 20, 0.000000000944507),
  (4.0, 0, 0.018315638888734),
  (4.0, 7, 0.059540362609726),
  (1000.0, 900, 0.000075169543521),
  (1000.0, 1000, 0.012614611348721),
  (1e6, 998_000, 0.000053972950011),
  (1e6, 1_000_000, 0.000398942247156),
  (1e6, 1_001_500, 0.000129493320804),
]

test "a probability is just below the exact value" {
  for (mean, count, exact) in exact_values {
    shortfall = exact - Distribution.known(mean).probability(count)
    expect 0 <= shortfall <= 0.00000000001
  }
}

test "with no light at all, nothing is counted" {
  dark = Distribution.known(0.0)
  expect dark.probability(0) > 0.99999999999
  expect dark.probability(1) == 0
}

test "a count that isn't listed has no probability" {
  bright = Distribution.known(1000.0)
  expect bright.probability(bright.first - 1) == 0 and bright.probability(bright.last() + 1) == 0
}

test "the listed counts hold nearly everything, and never more" {
  mean = each(0.0, 1e-300, 1e-9, 0.3, 1.0, 4.0, 67.3, 999.9, 54_321.5, 1e6, 1.02e6)
  expect 0.99999997 < Distribution.known(mean).listed.sum() < 1
}

// A belt goes a little past a million photons.
type Scale = F64 where 0.0 <= it <= 1.02

test "no count's probability is overstated, or understated by much" (scale: Scale) {
  mean = scale * each(1e-3, 1.0, 30.0, 1e3, 3e4, 1e6)
  chances = Distribution.known(mean)
  (first, exact) = model.distribution(mean)
  for offset, truth in exact {
    count = first + offset
    chance = F64(chances.probability(count))
    expect chance <= truth
    if chances.first <= count <= chances.last() {
      expect chance >= truth * (1.0 - 3e-14 * (mean + 100.0)) - 2e-15
    }
  }

  expect chances.listed.sum() > 0.99999997
}

test "with equal times and nothing counted off source, each count is half as likely as the last" {
  chances = Distribution.measured(0.0, off_source(0, 1.0))
  halves: List<Probability> = [0.5, 0.25, 0.125, 0.0625]
  for count, exact in halves {
    expect 0 < exact - chances.probability(count) <= 0.00000000001
  }
}

test "with a measured background too, the listed counts hold nearly everything, and never more" {
  (counts, ratio) = each(
    (0, 0.0),
    (0, 1e-320),
    (1_000_000, 1e-300),
    (0, 1.0),
    (0, 10.0),
    (7, 10.0),
    (1000, 10.0),
    (10_000, 1.0),
    (1_000_000, 0.01),
  )

  chances = Distribution.measured(each(0.0, 0.005, 30.0, 12_000.0), off_source(counts, ratio))
  expect 0.999999997 < chances.listed.sum() < 1
}

type Share = F64 where 0.0 <= it <= 1.0

test "no chance over a measured background is overstated, or understated by much" (
  signal_share: Share,
  counts_share: Share,
  ratio_share: Share,
) {
  (most_signal, most_counts, most_ratio) =
    each((5.0, 8.0, 1.0), (500.0, 3.0, 10.0), (20.0, 200.0, 10.0), (20.0, 1e6, 0.001))
  signal = signal_share * most_signal
  off = off_source(whole_part(counts_share * most_counts), ratio_share * most_ratio)
  chances = Distribution.measured(signal, off)
  background = model.background_chances(off.counts, off.ratio, chances.last() + 1)
  for count, truth in model.with_signal(background, signal) {
    chance = F64(chances.probability(count))
    expect chance <= truth
    if count >= chances.first {
      expect chance >= truth * (1.0 - 4e-14 * (chances.mean + 100.0)) - 2e-15
    }
  }
}
