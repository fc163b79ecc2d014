import ./model
import ./samples { off_source }

test "a count's best fit is its greatest chance at any tested strength" {
  (counts, ratio) = each((0, 0.0), (0, 1.0), (4, 1.0), (7, 1.0 / 3.0), (1, 10.0), (500, 0.01))
  greatest = model.greatest_chances(model.background_chances(counts, ratio, 25))
  var best = BestFits.new(off_source(counts, ratio))
  _ = best.ranks(25)
  for count, chance in greatest {
    expect best.fits[count].log_chance.is_near(chance.ln(), 1e-12)
  }
}

// Its chance is 2^-2001 with no signal, and a signal of 3 multiplies that by e^-3.
test "a count has a rank even if its chance is too small for a float" {
  var best = BestFits.new(off_source(2000, 1.0))
  expect best.ranks(3).by_count[0].is_near(-3.0, 1e-12)
}

test "the ranks at a strength don't depend on which strengths were ranked before" {
  var fresh = BestFits.new(off_source(4, 1.0)), used = BestFits.new(off_source(4, 1.0))
  _ = used.ranks(each(0, 60))
  expect fresh.ranks(2.5) == used.ranks(2.5)
}
