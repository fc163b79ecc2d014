// A confidence belt is the counts accepted at each tested signal strength. Read the other way, it
// gives each count its interval.
import ./acceptance { Background, Confidence, Counts, Hypothesis, Photons, Signal }
import ./poisson { Distribution, whole_part }

pub type Interval { pub readonly lower: Signal, pub readonly upper: Signal }
  claim @lower <= @upper

type Row { signal: Signal, accepted: Counts, chances: ProofOnly<Distribution> }

// Whether a row was worked out at its own strength, with this background and confidence.
spec fn Row.is_right(self, background: Background, confidence: Confidence) -> Bool {
  hypothesis = Hypothesis { signal: @signal, background }
  @chances.mean == hypothesis.mean()
    and @accepted == hypothesis.accepted_counts(@chances, confidence)
}

// The part of a belt that decides the intervals of some counts. It has every tested strength that
// could accept one of them, and one more at each end unless it starts at 0.
pub type Belt { background: Background, confidence: Confidence, counts: Counts, rows: List<Row> }
  claim every row in @rows { row.is_right(@background, @confidence) }
  // At every strength, the accepted counts hold at least the requested probability.
  claim every row in @rows {
    range_list(row.accepted.first, row.accepted.end).sum(count => row.chances.probability(count))
      >= @confidence
  }
  claim every i in 0..@rows.size {
    every j in i..@rows.size { @rows[i].signal <= @rows[j].signal }
  }

pub fn Belt.new(background: Background, confidence: Confidence, counts: Counts) -> Belt {
  require counts.first < counts.end

  claim identical(result.background, background) and result.confidence == confidence
  claim result.counts == counts

  var hypothesis = Hypothesis { signal: 0, background }
  while is_too_faint(next_tested(hypothesis), counts.first, confidence) {
    invariant identical(hypothesis.background, background)

    hypothesis = next_tested(hypothesis)
  }

  var rows = List<Row>()
  loop {
    invariant identical(hypothesis.background, background)
    invariant every row in rows { row.is_right(background, confidence) }

    chances = Distribution.new(hypothesis.mean())
    accepted = hypothesis.accepted_counts(chances, confidence)
    rows.push(Row { signal: hypothesis.signal, accepted, chances: proof_only(chances) })
    if is_too_bright(hypothesis, counts.end - 1, confidence) {
      return Belt { background, confidence, counts, rows }
    }

    hypothesis = next_tested(hypothesis)
  }
}

// The strengths that accept a count can have gaps, which the interval spans. The true ends lie
// between tested strengths, so each is rounded outward to the next one.
pub fn Belt.interval(self, count: Size) -> Interval {
  require @counts.has(count)

  claim every row in @rows {
    if row.accepted.first <= count < row.accepted.end { result.lower <= row.signal <= result.upper }
  }

  first = @rows.find_where(row => row.accepted.has(count))
    else panic("a count ranks first at the strength that fits it best")
  last = @rows.find_last_where(row => row.accepted.has(count)) else panic("it was just found")
  Interval { lower: @rows[max(first - 1, 0)].signal, upper: @rows[last + 1].signal }
}

pub fn interval(count: Size, background: Background, confidence: Confidence) -> Interval {
  claim any Belt.new returned belt {
    identical(belt.background, background)
      and belt.confidence == confidence
      and belt.counts.has(count)
      and result == belt.interval(count)
  }

  Belt.new(background, confidence, Counts { first: count, end: count + 1 }).interval(count)
}

// Strengths are tested 0.005 photons apart, as in the paper. From a mean of 1,600 the step grows
// with the standard deviation, up to a quarter of a photon at a million. It has to stay under half
// a photon, so that every count ranks first somewhere.
fn next_tested(hypothesis: Hypothesis) -> Hypothesis {
  claim result.signal > hypothesis.signal

  step = Photons.units(5) * max(whole_part(hypothesis.mean().sqrt() / 20.0), 1)
  Hypothesis { ..hypothesis, signal: hypothesis.signal + step }
}

// Whether this strength and all weaker ones are sure to reject this count and all higher ones.
fn is_too_faint(hypothesis: Hypothesis, count: Size, confidence: Confidence) -> Bool {
  hypothesis.mean() < F64(count) and is_out_of_reach(hypothesis, count, confidence)
}

// Whether this strength and all stronger ones are sure to reject this count and all lower ones.
fn is_too_bright(hypothesis: Hypothesis, count: Size, confidence: Confidence) -> Bool {
  hypothesis.mean() > F64(count) and is_out_of_reach(hypothesis, count, confidence)
}

// By Chernoff's bound, the counts with a likelihood ratio of r or less hold at most r on each side.
// So if 2r is under 1 - confidence, better counts fill the acceptance region first. Another factor
// of 2 allows for probabilities being rounded down.
fn is_out_of_reach(hypothesis: Hypothesis, count: Size, confidence: Confidence) -> Bool {
  hypothesis.rank(count) < ((1.0 - F64(confidence)) / 4.0).ln()
}
