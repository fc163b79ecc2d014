import sim
import tasks
import ./acceptance { accepted }
import ./bounds { Count }
import ./model
import ./samples { off_source }
import ./strengths { Expected, Photons, whole_part }

// Count, background, confidence and interval, from Tables II, IV, VI and VIII of Feldman and
// Cousins, Phys. Rev. D 57, 3873 (1998).
const published: List<(Size, Expected, Confidence, Signal, Signal)> = [
  (0, 0.0, 0.9, 0, 2.44),
  (1, 0.0, 0.9, 0.11, 4.36),
  (2, 0.0, 0.9, 0.53, 5.91),
  (3, 0.0, 0.9, 1.10, 7.42),
  (5, 0.0, 0.9, 1.84, 9.99),
  (7, 0.0, 0.9, 3.56, 12.53),
  (10, 0.0, 0.9, 5.50, 16.50),
  (20, 0.0, 0.9, 13.55, 28.52),
  (1, 3.0, 0.9, 0, 1.88),
  (2, 3.0, 0.9, 0, 3.04),
  (3, 3.0, 0.9, 0, 4.42),
  (5, 3.0, 0.9, 0, 6.99),
  (6, 3.0, 0.9, 0.15, 8.47),
  (7, 3.0, 0.9, 0.89, 9.53),
  (10, 3.0, 0.9, 2.63, 13.50),
  (7, 4.0, 0.9, 0, 8.53),
  (0, 0.0, 0.6827, 0, 1.29),
  (1, 0.0, 0.6827, 0.37, 2.75),
  (0, 0.0, 0.95, 0, 3.09),
  (2, 0.0, 0.95, 0.36, 6.72),
  (0, 0.0, 0.99, 0, 4.74),
  (1, 0.0, 0.99, 0.01, 6.91),
]

// The paper gives its own precision as 0.01.
test "intervals agree with the published tables" {
  for (count, background, confidence, lower, upper) in published {
    found = interval(count, :known(background), confidence)
    expect (found.lower - lower).abs() <= 0.01 and (found.upper - upper).abs() <= 0.01
  }
}

// The paper has 1.08 here, after a smoothing that README.md describes.
test "fewer photons than background still give a positive upper limit" {
  expect interval(0, :known(3.0), 0.9) == Interval { lower: 0, upper: 0.955 }
  deficit = interval(0, :known(each(0.5, 15.0, 2000.0)), each(0.01, 0.9, 0.9999999))
  expect deficit.lower == 0 and deficit.upper > 0
}

// The model tries every strength, so this also checks the ones that a belt skips.
test "an interval ends one step outside the strengths that the model accepts" {
  set_time_limit(120s)
  background: Expected = each(0.0, 0.37, 3.0, 8.5)
  confidence: Confidence = each(0.3, 0.9, 0.99)
  regions = List.filled_by(5000, step => {
    model.accepted(F64(step) * 0.005, background, F64(confidence))
  })

  for count in 0..=10 {
    first = regions.find_where(region => region.has(count)) else panic("no strength accepts it")
    last = regions.find_last_where(region => region.has(count)) else panic("it was just found")
    expect interval(count, :known(background), confidence) == Interval {
      lower: Photons.units(max(first - 1, 0) * 5),
      upper: Photons.units(last * 5 + 5),
    }
  }
}

test "intervals catch the true signal often enough, even between tested strengths" {
  background: Expected = each(0.0, 4.0, 11.3)
  confidence: Confidence = each(0.6827, 0.9, 0.9999994)
  belt = Belt.new(:known(background), confidence, Counts { first: 0, end: 70 })
  intervals = List.filled_by(70, count => belt.interval(count))
  for step in 0..2000 {
    truth = F64(step) * 0.00731
    var coverage = 0.0
    for count, found in intervals {
      if F64(found.lower) <= truth <= F64(found.upper) {
        coverage += model.probability(count, truth + background)
      }
    }

    expect coverage >= F64(confidence)
  }
}

// An interval rests on the tested strengths alone, and here they step over a sliver that accepts 4.
test "a strength that accepts a count beyond its interval is still caught often enough" {
  belt = Belt.new(:known(15.0), 0.9, Counts { first: 0, end: 40 })
  truth = 1.2365
  expect model.accepted(truth, 15.0, 0.9).has(4) and belt.interval(4).upper == 0.975

  var coverage = 0.0
  for count in 0..40 {
    found = belt.interval(count)
    if F64(found.lower) <= truth <= F64(found.upper) {
      coverage += model.probability(count, truth + 15.0)
    }
  }

  expect coverage >= 0.9
}

test "a count's interval is the same whichever part of the belt is built" {
  background: Expected = each(2.5, 1590.0)
  first = whole_part(background)
  wide = Belt.new(:known(background), 0.9, Counts { first: 0, end: first + 100 })
  for count in [0, first, first + 90] {
    expect wide.interval(count) == interval(count, :known(background), 0.9)
  }
}

test "many photons give the Gaussian interval, 1.645 standard deviations each way" {
  found = interval(12_500, :known(2500.0), 0.9)
  expect (found.lower - 9816).abs() < 2 and (found.upper - 10_184).abs() < 2
}

type Few = Int where 0 <= it <= 40
type Faint = F64 where 0.0 <= it <= 40.0

test "an interval includes the best fit" (count: Few, background: Faint, confidence: Confidence) {
  found = interval(count, :known(background), confidence)
  expect F64(found.lower) <= max(F64(count) - background, 0.0) <= F64(found.upper)
}

test "each row has the counts that the model accepts at its strength" {
  background: Expected = each(0.0, 6.3)
  confidence: Confidence = each(0.5, 0.95)
  for row in Belt.new(:known(background), confidence, Counts { first: 12, end: 14 }).rows {
    expected = model.accepted(F64(row.signal), background, F64(confidence))
    expect row.accepted == Counts { first: expected[0], end: expected[0] + expected.size }
  }
}

// In thousandths of a photon, before they're scaled up.
type UpToTen = Int where 0 <= it <= 10_000

// A belt is cut off at one strength, for the sake of all those beyond it. So neither of two
// strengths may rule out a count that the weaker accepts as too high, or the stronger as too low.
test "nothing beyond a strength that's too faint or too bright accepts the count" (
  signal: UpToTen,
  background: UpToTen,
  gap: UpToTen,
  drawn: Confidence,
) {
  (scale, gap_scale) = each((1, 1), (30, 3), (1000, 20), (50_000, 200))
  confidence: Confidence = each(drawn, 0.9, 0.9999999)
  expected = F64(background * scale) / 1000.0
  weaker = Photons.units(signal * scale)
  stronger = weaker + Photons.units(gap * gap_scale)
  highest = accepted(weaker, expected, confidence).end - 1
  lowest = accepted(stronger, expected, confidence).first
  for strength in [weaker, stronger] {
    ranking = Ranking.known(strength, expected)
    for below in [0, 1, 10] {
      expect not is_too_faint(strength, :known(expected), max(highest - below, 0), confidence)
      expect not is_too_bright(ranking, lowest + below, confidence)
    }
  }
}

// This tries every strength from 0, with no skipping, to well past the end of the belt.
test "a belt leaves out no strength that accepts its count" {
  set_time_limit(120s)
  (count, background): (Size, Expected) =
    each((0, 0.0), (0, 30.0), (25, 0.4), (40, 35.5), (1650, 1590.0))
  confidence: Confidence = each(0.01, 0.9, 0.9999999)
  rows = Belt.new(:known(background), confidence, Counts { first: count, end: count + 1 }).rows
  (weakest, strongest) = (rows[0].signal, rows[rows.size - 1].signal)
  var signal: Signal = 0
  while signal < strongest + 20 {
    if not (weakest <= signal <= strongest) {
      expect not accepted(signal, background, confidence).has(count)
    }

    signal = next_tested(signal, background)
  }
}

test "a belt that was cut off too soon is never passed off as an interval" {
  whole = Belt.new(:known(0.0), 0.9, Counts { first: 20, end: 21 })
  is_start_lost = each(true, false)
  var cut = copy whole
  cut.rows.retain(row => if is_start_lost { row.signal > 15 } else { row.signal < 25 })
  sim.allow_panics(1)
  expect tasks.isolated(() => cut.interval(20)) fails tasks.StopReport { .. }
}

test "over a measured background, an interval ends one step outside what the model accepts" {
  set_time_limit(120s)
  (off_counts, ratio, confidence): (Count, F64, Confidence) =
    each((0, 1.0, 0.9), (12, 0.5, 0.9), (2, 0.05, 0.99), (1, 3.0, 0.5))
  background = model.background_chances(off_counts, ratio, 35)
  regions = model.measured_belt(background, F64(confidence), 4000)
  for count in [0, 1, 4, 7] {
    first = regions.find_where(region => region.has(count)) else panic("no strength accepts it")
    last = regions.find_last_where(region => region.has(count)) else panic("it was just found")
    expect interval(count, :measured(off_source(off_counts, ratio)), confidence) == Interval {
      lower: Photons.units(max(first - 1, 0) * 5),
      upper: Photons.units(last * 5 + 5),
    }
  }
}

test "a background that's measured for long enough is as good as known" {
  count = each(0, 7, 15)
  expect interval(count, :measured(off_source(1_000_000, 4e-6)), 0.9)
    == interval(count, :known(4.0), 0.9)
}

// This tries every third strength from 0 to well past the belt's end, with no count in mind.
test "over a measured background, a count only chooses which part of one belt is built" {
  set_time_limit(120s)
  (count, off_counts, ratio) = each((0, 0, 1.0), (0, 60, 0.5), (60, 1, 0.2), (50, 0, 1.0))
  confidence: Confidence = each(0.01, 0.9999999)
  background = Background.measured(off_source(off_counts, ratio))
  rows = Belt.new(background, confidence, Counts { first: count, end: count + 1 }).rows
  skipped = rows[0].signal.units / 5
  var ranker = Ranker.new(background)
  for step in 0..skipped + rows.size + 2000 by 3 {
    counts = ranker.at(Photons.units(5 * step)).accepted_counts(confidence)
    if rows.get(step - skipped) is some(row) {
      expect counts == row.accepted
    } else {
      expect not counts.has(count)
    }
  }
}
