import ./model
import ./samples { off_source }

test "a count's best fit is its greatest chance at any tested strength" {
  (counts, ratio) = each((0, 0.0), (0, 1.0), (4, 1.0), (7, 1.0 / 3.0), (1, 10.0), (500, 0.01))
  greatest = model.greatest_chances(model.background_chances(counts, ratio, 25))
  var best = List<Fit>()
  for count, chance in greatest {
    best.push(next_fit(off_source(counts, ratio), best))
    expect best[count].log_chance.is_near(chance.ln(), 1e-12)
  }
}
