// A confidence belt is the counts accepted at each tested signal strength. Read the other way, it
// gives each count its interval.
import ./acceptance { Confidence, Counts, Ranker, Ranking, known_rank }
import ./backgrounds { Background }
import ./strengths { Signal, next_tested, tested_strength }

pub type Interval { pub readonly lower: Signal, pub readonly upper: Signal }
  claim @lower < @upper

type Row { signal: Signal, accepted: Counts, ranking: ProofOnly<Ranking> }

// Whether a row was worked out at its own strength, with this background and confidence.
spec fn Row.is_right(self, background: Background, confidence: Confidence) -> Bool {
  @ranking.is_for(@signal, background) and @accepted == @ranking.accepted_counts(confidence)
}

spec fn Row.holds(self, confidence: Confidence) -> Bool {
  range_list(@accepted.first, @accepted.end).sum(count => @ranking.chances.probability(count))
    >= confidence
}

spec data Steps { count: Int }

// The part of a belt that decides the intervals of some counts. It has every tested strength that
// could accept one of them, and one more at each end unless it starts at 0.
pub type Belt {
  pub readonly background: Background,
  pub readonly confidence: Confidence,
  counts: Counts,
  rows: List<Row>,
  skipped: ProofOnly<Steps>,  // the tested strengths that come before the first row
}
  // The rows are an unbroken run of the tested strengths, which depend on the background alone.
  claim @skipped.count >= 0
  claim every at, row in @rows {
    row.signal.units == tested_strength(@background.expected(), @skipped.count + at)
  }

  // A strength is only left out if it's beyond one that's too faint or too bright. That such
  // strengths all reject the counts is only tested.
  claim @rows.first() is some(row)
    and (row.signal == 0 or is_too_faint(row.signal, @background, @counts.first, @confidence))
  claim @counts.first < @counts.end
  claim @rows.last() is some(row) and is_too_bright(row.ranking, @counts.end - 1, @confidence)

  claim every row in @rows { row.is_right(@background, @confidence) }

  // At every strength, the accepted counts hold at least the requested probability.
  claim every row in @rows { row.holds(@confidence) }
  claim every i in 0..@rows.size {
    every j in i + 1..@rows.size { @rows[i].signal < @rows[j].signal }
  }

pub fn Belt.new(background: Background, confidence: Confidence, counts: Counts) -> Belt {
  require counts.first < counts.end

  claim identical(result.background, background) and result.confidence == confidence
  claim result.counts == counts

  expected = background.expected()
  var signal: Signal = 0
  spec var skipped = 0
  while is_too_faint(next_tested(signal, expected), background, counts.first, confidence) {
    invariant skipped >= 0 and signal.units == tested_strength(expected, skipped)
    invariant signal == 0 or is_too_faint(signal, background, counts.first, confidence)

    signal = next_tested(signal, expected)
    spec skipped += 1
  }

  var rows = List<Row>(), ranker = Ranker.new(background)
  loop {
    invariant identical(ranker.background, background)

    // `signal` is the next tested strength.
    invariant signal.units == tested_strength(expected, skipped + rows.size)

    // The rows so far are an unbroken run of the tested strengths.
    invariant every at, row in rows { row.signal.units == tested_strength(expected, skipped + at) }

    // Each was worked out at its own strength.
    invariant every row in rows { row.is_right(background, confidence) }

    // Each holds the requested probability.
    invariant every row in rows { row.holds(confidence) }

    ranking = ranker.at(signal)
    accepted = ranking.accepted_counts(confidence)
    rows.push(Row { signal, accepted, ranking: proof_only(ranking) })
    if is_too_bright(ranking, counts.end - 1, confidence) {
      return Belt {
        background,
        confidence,
        counts,
        rows,
        skipped: proof_only(Steps { count: skipped }),
      }
    }

    signal = next_tested(signal, expected)
  }
}

// The strengths that accept a count can have gaps, which the interval spans. Each end is rounded
// outward to the next tested strength. A run that's narrower than a step can still be missed.
pub fn Belt.interval(self, count: Size) -> Interval {
  require @counts.has(count)

  claim every row in @rows {
    if row.accepted.first <= count < row.accepted.end {
      (result.lower == 0 or result.lower < row.signal) and row.signal < result.upper
    }
  }

  // Each end is one step outside a strength that accepts the count, unless that strength is 0.
  claim any at in 0..@rows.size {
    @rows[at].accepted.has(count)
      and if at == 0 { result.lower == 0 } else { result.lower == @rows[at - 1].signal }
  }

  claim any at in 1..@rows.size {
    @rows[at - 1].accepted.has(count) and result.upper == @rows[at].signal
  }

  first = @rows.find_where(row => row.accepted.has(count))
    else panic("a count ranks first at the strength that fits it best")
  last = @rows.find_last_where(row => row.accepted.has(count)) else panic("it was just found")
  if (first == 0 and @rows[0].signal > 0) or last == @rows.size - 1 {
    panic("a belt is only cut off at a strength that rejects its counts")
  }

  Interval { lower: @rows[max(first - 1, 0)].signal, upper: @rows[last + 1].signal }
}

pub fn interval(count: Size, background: Background, confidence: Confidence) -> Interval {
  claim any Belt.new returned belt {
    identical(belt.background, background)
      and belt.confidence == confidence
      and belt.counts.has(count)
      and result == belt.interval(count)
  }

  Belt.new(background, confidence, Counts { first: count, end: count + 1 }).interval(count)
}

// Whether this strength and all weaker ones are sure to reject this count and all higher ones.
fn is_too_faint(
  signal: Signal,
  background: Background,
  count: Size,
  confidence: Confidence,
) -> Bool {
  match background {
    :known(photons) => F64(signal) + photons < F64(count)
      and is_out_of_reach(known_rank(signal, photons, count), confidence)
    // A rank would cost as much as the row that's skipped, and only listed counts are accepted.
    :measured(off) => off.last_listed(F64(signal)) < count
  }
}

// Whether this strength and all stronger ones are sure to reject this count and all lower ones.
fn is_too_bright(ranking: Ranking, count: Size, confidence: Confidence) -> Bool {
  count < ranking.start and is_out_of_reach(ranking.rank(count), confidence)
}

// By Chernoff's bound, the counts with a likelihood ratio of r or less hold at most r on each side.
// So if 2r is under 1 - confidence, better counts fill the acceptance region first. Another factor
// of 2 allows for probabilities being rounded down. The bound only needs higher counts to favor
// stronger signals, which they do over a measured background too.
fn is_out_of_reach(rank: F64, confidence: Confidence) -> Bool {
  rank < ((1.0 - F64(confidence)) / 4.0).ln()
}
