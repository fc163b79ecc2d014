import sim
import tasks
import ./backgrounds { OffSource }
import ./bounds { Count }
import ./libm { Libm }
import ./model
import ./samples { off_source }
import ./strengths { Expected, Photons, Signal }

pub fn accepted(signal: Signal, background: Expected, confidence: Confidence) -> Counts {
  Ranking.known(signal, background).accepted_counts(confidence)
}

test "the worked example in Table I of the paper" {
  for count, ratio in [0.607, 0.708, 0.826, 0.963, 0.966, 0.753, 0.480, 0.259, 0.121, 0.050] {
    expect known_rank(0.5, 3.0, count).exp().is_near(ratio, 0.001)
  }

  expect accepted(0.5, 3.0, 0.9) == Counts { first: 0, end: 7 }
}

test "with no signal and no background, only a count of 0 is accepted" {
  expect accepted(0, 0.0, each(0.01, 0.9, 0.9999999)) == Counts { first: 0, end: 1 }
}

test "with no signal, every count up to the background is accepted" {
  background: Expected = each(1e-320, 2.9999999999999996, 3.0, 3.0000000000000004, 50.5, 1e6)
  counts = accepted(0, background, each(0.01, 0.9, 0.9999999))
  expect counts.first == 0 and counts.has(whole_part(background))
}

test "the highest confidence can be reached at the largest mean" {
  counts = accepted(1_010_000, 0.0, 0.9999999)
  expect 5300 < 1_010_000 - counts.first < 5500 and 5300 < counts.end - 1_010_000 < 5500
}

test "probabilities that fall short are never passed off as enough" {
  Libm.poisson.answer_next(List.filled(Distribution.known(4.0).listed.size, 0.001))
  sim.allow_panics(1)
  expect tasks.isolated(() => accepted(1, 3.0, 0.9)) fails tasks.StopReport { .. }
}

// In thousandths of a photon.
type UpToTwenty = Int where 0 <= it <= 20_000

test "it accepts the same counts as the model" (signal: UpToTwenty, background: UpToTwenty) {
  confidence: Confidence = each(0.1, 0.6827, 0.9, 0.95, 0.9973, 0.9999994)
  mean_background = F64(background) / 1000.0
  counts = accepted(Photons.units(signal), mean_background, confidence)
  expected = model.accepted(F64(signal) / 1000.0, mean_background, F64(confidence))
  expect List.filled_by(counts.end - counts.first, offset => counts.first + offset) == expected
}

type Share = F64 where 0.0 <= it <= 1.0

test "the accepted counts truly hold the confidence, at any mean" (
  signal: UpToTwenty,
  background: Share,
  drawn: Confidence,
) {
  scale = each(1, 50, 2500, 50_000)
  confidence: Confidence = each(drawn, 0.9, 0.9999999)
  (strength, expected) = (Photons.units(signal * scale / 2), background * F64(scale * 10))
  counts = accepted(strength, expected, confidence)
  (first, exact) = model.distribution(F64(strength) + expected)
  var held = 0.0
  for offset, truth in exact {
    if counts.first <= first + offset < counts.end { held += truth }
  }

  expect held >= F64(confidence)
}

test "over a measured background, it accepts the same counts as the model" {
  set_time_limit(120s)
  (off_counts, ratio, confidence): (Count, F64, Confidence) =
    each((0, 1.0, 0.9), (4, 1.0, 0.99), (7, 0.3, 0.6827), (1, 4.0, 0.3), (900, 0.01, 0.95))
  var ranker = Ranker.new(:measured(off_source(off_counts, ratio)))
  background = model.background_chances(off_counts, ratio, 35)
  for step, expected in model.measured_belt(background, F64(confidence), 2000) {
    counts = ranker.at(Photons.units(5 * step)).accepted_counts(confidence)
    expect List.filled_by(counts.end - counts.first, offset => counts.first + offset) == expected
  }
}

// Its chance is 2^-2001 with no signal, and a signal of 3 multiplies that by e^-3.
test "a count has a rank even if its chance is too small for a float" {
  var ranker = Ranker.new(:measured(off_source(2000, 1.0)))
  expect ranker.at(3).rank(0).is_near(-3.0, 1e-12)
}

test "the ranks at a strength don't depend on which strengths were ranked before" {
  var fresh = Ranker.new(:measured(off_source(4, 1.0)))
  var used = Ranker.new(:measured(off_source(4, 1.0)))
  _ = used.at(each(0, 60))
  expect fresh.at(2.5) == used.at(2.5)
}

fn with_no_signal(off: OffSource) -> Ranking {
  var ranker = Ranker.new(:measured(off))
  ranker.at(0)
}

test "with no signal, every count up to a measured background is accepted" {
  (off_counts, ratio) = each((0, 0.0), (5, 1e-320), (4, 1.0), (3, 10.0), (1_000_000, 0.0001))
  off = off_source(off_counts, ratio)
  ranking = with_no_signal(off)
  confidences: List<Confidence> = [0.01, 0.9, 0.9999999]
  for confidence in confidences {
    counts = ranking.accepted_counts(confidence)
    expect counts.first == 0 and counts.has(whole_part(off.expected))
  }
}

// Both counts are Poisson here, with the true background. A lower limit can only be above 0 if the
// strength 0 rejects the count. Counts beyond those that are tried are taken as false detections.
test "an empty field is detected no more often than the confidence allows, at any rate" {
  set_time_limit(120s)
  (ratio, most_off, top_rate) =
    each((0.02, 150, 80.0), (1.0 / 3.0, 70, 25.0), (1.0, 50, 15.0), (2.0, 35, 8.0), (10.0, 16, 2.0))
  rankings = List.filled_by(most_off, off_counts => with_no_signal(off_source(off_counts, ratio)))
  confidences: List<Confidence> = [0.1, 0.5, 0.6827, 0.9, 0.99, 0.9999999]
  for confidence in confidences {
    quiet = rankings.map(ranking => ranking.accepted_counts(confidence))
    for step in 0..=50 {
      off_mean = top_rate * (F64(step) / 50.0).powi(2)
      var undetected = 0.0
      for off_counts, counts in quiet {
        off_chance = model.probability(off_counts, off_mean)
        for count in counts.first..counts.end {
          undetected += off_chance * model.probability(count, off_mean * ratio)
        }
      }

      expect undetected >= F64(confidence)
    }
  }
}
