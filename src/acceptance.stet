// Decides which counts a signal strength accepts, by Feldman and Cousins's ranking.
import ./backgrounds { Background, OffSource }
import ./distribution { Distribution, Probability }
import ./fits { BestFits, Ranks }
import ./strengths { Expected, Hypothesis, Signal, whole_part }

// The highest is a little over five sigma, and leaves room for probabilities being rounded down.
pub type Confidence = Probability where 0 < it <= 0.9999999

// The counts from `first` up to `end`, which isn't one of them.
pub data Counts { first: Size, end: Size }

pub fn Counts.has(self, count: Int) -> Bool { @first <= count < @end }

// The chance and the rank of each count, at one strength.
pub type Ranking {
  pub readonly hypothesis: Hypothesis,
  pub readonly chances: Distribution,
  measured: Ranks?,  // none if the background is known, since a formula then gives the ranks
}
  claim match @measured {
    none => @chances.mean == @hypothesis.mean()
    some(ranks) => ranks.signal == @hypothesis.signal
      and identical(@chances.mean, ranks.off.mean(F64(ranks.signal)))
  }

pub fn Ranking.known(hypothesis: Hypothesis) -> Ranking {
  Ranking { hypothesis, chances: Distribution.known(hypothesis.mean()), measured: none }
}

fn Ranking.from_ranks(take ranks: Ranks) -> Ranking {
  claim any Distribution.measured(signal, off) returned chances {
    identical(signal, F64(ranks.signal))
      and identical(off, ranks.off)
      and identical(chances, result.chances)
  }

  Ranking {
    hypothesis: Hypothesis { signal: ranks.signal, background: ranks.off.expected },
    chances: Distribution.measured(F64(ranks.signal), ranks.off),
    measured: ranks,
  }
}

// Whether the ranking was worked out at this strength, and with this background.
pub spec fn Ranking.is_for(self, signal: Signal, background: Background) -> Bool {
  identical(@hypothesis, Hypothesis { signal, background: background.expected() })
    and match background {
      :known(_) => @measured is none
      :measured(off) => @measured is some(ranks) and identical(ranks.off, off)
    }
}

pub fn Ranking.rank(self, count: Size) -> F64 {
  ranks = @measured else return @hypothesis.rank(count)
  ranks.by_count.get(count) else -F64.infinity()  // A count that's too high to list ranks last.
}

// The lowest count that a stronger signal would fit better.
pub fn Ranking.start(self) -> Size { @measured?.start else (whole_part(@hypothesis.mean()) + 1) }

// Takes counts in order of rank until they hold the requested probability. Rank falls away on both
// sides of `start`, so the next best count is always a neighbor of those already taken.
pub fn Ranking.accepted_counts(self, confidence: Confidence) -> Counts {
  claim range_list(result.first, result.end).sum(count => @chances.probability(count)) >= confidence

  // Without one of its ends, the range falls short, unless that end ties for the top rank.
  claim @rank(result.first) >= 0.0
    or range_list(result.first, result.end).sum(count => @chances.probability(count))
      < confidence + max(@chances.probability(result.first), @chances.probability(result.end - 1))

  start = @start()
  var first = start, end = start, held: Probability = 0
  var rank_below = @rank_below(first), rank_above = @rank(end)

  // The counts that this strength fits best are just below `start`, and tie at the top rank, 0.
  // With no signal, that's all those up to the background. They're accepted together, or a count
  // far below the background could be left with no interval at all.
  while held < confidence or rank_below >= 0.0 {
    invariant held == range_list(first, end).sum(count => @chances.probability(count))
    invariant identical(rank_below, @rank_below(first))
    invariant held < confidence
      or rank_below >= 0.0
      or @rank(first) >= 0.0
      or held < confidence + max(@chances.probability(first), @chances.probability(end - 1))

    if rank_below > rank_above {
      first -= 1
      held += @chances.probability(first)
      rank_below = @rank_below(first)
    } else {
      if end > @chances.last() { panic("the listed counts hold more than any confidence") }
      held += @chances.probability(end)
      end += 1
      rank_above = @rank(end)
    }
  }

  Counts { first, end }
}

fn Ranking.rank_below(self, count: Size) -> F64 {
  if count == 0 { -F64.infinity() } else { @rank(count - 1) }
}

// Gives the ranking at any strength over one background, and keeps the work that they share.
pub type Ranker = known(Expected) | measured(BestFits)

pub fn Ranker.new(background: Background) -> Ranker {
  match background {
    :known(photons) => :known(photons)
    :measured(off) => :measured(BestFits.new(off))
  }
}

pub spec fn Ranker.background(self) -> Background {
  match self {
    :known(photons) => :known(photons)
    :measured(best) => :measured(best.off)
  }
}

pub fn Ranker.at(edit self, signal: Signal) -> Ranking {
  claim identical(@background(), (old self).background())
  claim result.is_for(signal, @background())

  match edit self {
    :known(background) => Ranking.known(Hypothesis { signal, background })
    :measured(best) => Ranking.from_ranks(best.ranks(signal))
  }
}
