import sim
import tasks
import ./libm { Libm }
import ./model
import ./strengths { Expected, Photons, Signal }

fn accepted(signal: Signal, background: Expected, confidence: Confidence) -> Counts {
  hypothesis = Hypothesis { signal, background }
  Ranking.known(hypothesis).accepted_counts(confidence)
}

test "the worked example in Table I of the paper" {
  hypothesis = Hypothesis { signal: 0.5, background: 3.0 }
  for count, ratio in [0.607, 0.708, 0.826, 0.963, 0.966, 0.753, 0.480, 0.259, 0.121, 0.050] {
    expect hypothesis.rank(count).exp().is_near(ratio, 0.001)
  }

  expect accepted(0.5, 3.0, 0.9) == Counts { first: 0, end: 7 }
}

test "with no signal and no background, only a count of 0 is accepted" {
  expect accepted(0, 0.0, each(0.01, 0.9, 0.9999999)) == Counts { first: 0, end: 1 }
}

test "with no signal, every count up to the background is accepted" {
  background: Expected = each(1e-320, 2.9999999999999996, 3.0, 3.0000000000000004, 50.5, 1e6)
  counts = accepted(0, background, each(0.01, 0.9, 0.9999999))
  expect counts.first == 0 and counts.has(whole_part(background))
}

test "the highest confidence can be reached at the largest mean" {
  counts = accepted(1_010_000, 0.0, 0.9999999)
  expect 5300 < 1_010_000 - counts.first < 5500 and 5300 < counts.end - 1_010_000 < 5500
}

test "probabilities that fall short are never passed off as enough" {
  Libm.poisson.answer_next(List.filled(Distribution.new(4.0).listed.size, 0.001))
  sim.allow_panics(1)
  expect tasks.isolated(() => accepted(1, 3.0, 0.9)) fails tasks.StopReport { .. }
}

type Thousandths = Int where 0 <= it <= 20_000

test "it accepts the same counts as the model" (signal: Thousandths, background: Thousandths) {
  confidence: Confidence = each(0.1, 0.6827, 0.9, 0.95, 0.9973, 0.9999994)
  mean_background = F64(background) / 1000.0
  counts = accepted(Photons.units(signal), mean_background, confidence)
  expected = model.accepted(F64(signal) / 1000.0, mean_background, F64(confidence))
  expect List.filled_by(counts.end - counts.first, offset => counts.first + offset) == expected
}

type Share = F64 where 0.0 <= it <= 1.0

test "the accepted counts truly hold the confidence, at any mean" (
  signal: Thousandths,
  background: Share,
  drawn: Confidence,
) {
  scale = each(1, 50, 2500, 50_000)
  confidence: Confidence = each(drawn, 0.9, 0.9999999)
  hypothesis = Hypothesis {
    signal: Photons.units(signal * scale / 2),
    background: background * F64(scale * 10),
  }

  counts = accepted(hypothesis.signal, hypothesis.background, confidence)
  (first, exact) = model.distribution(hypothesis.mean())
  var held = 0.0
  for offset, truth in exact {
    if counts.first <= first + offset < counts.end { held += truth }
  }

  expect held >= F64(confidence)
}
