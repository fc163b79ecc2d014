import ./model
import ./samples { off_source }
import ./strengths { Expected }

// Table XII of the paper, at 90%. Its figures include the smoothing that README.md describes, which
// lengthens some of the intervals that are averaged.
const published: List<(Expected, F64)> = [
  (0.0, 2.44),
  (0.5, 2.86),
  (1.0, 3.28),
  (2.0, 3.94),
  (3.0, 4.42),
  (4.0, 4.83),
  (5.0, 5.18),
  (10.0, 6.76),
]

test "sensitivities are within 1% of the published table" {
  for (background, sensitivity) in published {
    expect expected_upper_limit(:known(background), 0.9).is_near(sensitivity, sensitivity / 100.0)
  }
}

test "it's the mean of the upper limits that background alone would give" {
  background: Expected = each(0.0, 0.2, 4.0)
  confidence: Confidence = each(0.6827, 0.99)
  whole = Belt.new(:known(background), confidence, Counts { first: 0, end: 30 })
  var mean = 0.0
  for count in 0..30 {
    mean += model.probability(count, background) * F64(whole.interval(count).upper)
  }

  expect expected_upper_limit(:known(background), confidence).is_near(mean, 1e-7)
}

test "with a measured background, each upper limit counts by that background's chances" {
  (off_counts, ratio) = each((0, 1.0), (4, 1.0), (7, 1.0 / 3.0))
  background = Background.measured(off_source(off_counts, ratio))
  whole = Belt.new(background, 0.9, Counts { first: 0, end: 50 })
  var mean = 0.0
  for count, chance in model.background_chances(off_counts, ratio, 50) {
    mean += chance * F64(whole.interval(count).upper)
  }

  expect expected_upper_limit(background, 0.9).is_near(mean, 1e-7)
}
