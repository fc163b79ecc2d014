// Decides which counts a signal strength accepts, by Feldman and Cousins's ranking.
import ./backgrounds { Background, OffSource }
import ./distribution { Distribution, Probability }
import ./fits { Fit, next_fit }
import ./libm { Libm }
import ./strengths { Expected, Signal, whole_part }

// This is a little over five sigma, and leaves room for probabilities being rounded down.
pub const max_confidence: Probability = 0.9999999

pub type Confidence = Probability where 0 < it <= max_confidence

// The counts from `first` up to `end`, which isn't one of them.
pub data Counts { first: Size, end: Size }

pub fn Counts.has(self, count: Int) -> Bool { @first <= count < @end }

// The chance and the rank of each count, at one strength. A rank is the logarithm of a likelihood
// ratio: how likely the count is at this strength, over how likely it is at the one that fits it
// best.
pub type Ranking {
  pub readonly signal: Signal,
  pub readonly background: Background,
  pub readonly chances: Distribution,
  pub readonly start: Size,  // the lowest count that a stronger signal would fit better
  listed_ranks: List<F64>,   // from a count of 0, unless `known_rank` gives them
}
  claim match @background {
    :known(photons) => @chances.mean == F64(@signal) + photons
    :measured(off) => identical(@chances.mean, off.mean(F64(@signal)))
  }

pub fn Ranking.known(signal: Signal, photons: Expected) -> Ranking {
  mean = F64(signal) + photons
  Ranking {
    signal,
    background: :known(photons),
    chances: Distribution.known(mean),
    start: whole_part(mean) + 1,
    listed_ranks: [],
  }
}

// Ranks every count that isn't too high to be listed at this strength, and adds any of their best
// fits that `best` doesn't have yet.
fn Ranking.measured(signal: Signal, off: OffSource, edit best: List<Fit>) -> Ranking {
  claim result.is_for(signal, :measured(off))
  claim any Distribution.measured(its_signal, its_off) returned chances {
    identical(its_signal, F64(signal))
      and identical(its_off, off)
      and identical(chances, result.chances)
  }

  // A count ranks by its chance at this strength, over its chance at its best fit.
  claim last Libm.log_measured(asked_signal, off_counts, ratio, first, _) returned logs
    and identical(asked_signal, F64(signal))
    and off_counts == off.counts
    and identical(ratio, off.ratio)
    and first == 0
    and result.listed_ranks.size == logs.size <= best.size
    and every count, rank in result.listed_ranks {
      identical(rank, logs[count] - best[count].log_chance)
    }

  size = off.last_listed(F64(signal)) + 1
  while best.size < size { best.push(next_fit(off, best)) }
  logs = Libm.log_measured(F64(signal), off.counts, off.ratio, 0, size)
  listed_ranks = List.filled_by(size, count => logs[count] - best[count].log_chance)
  Ranking {
    signal,
    background: :measured(off),
    chances: Distribution.measured(F64(signal), off),
    start: best.partition_point(fit => fit.signal <= signal),
    listed_ranks,
  }
}

// Whether the ranking was worked out at this strength, and with this background.
pub spec fn Ranking.is_for(self, signal: Signal, background: Background) -> Bool {
  @signal == signal and identical(@background, background)
}

pub fn Ranking.rank(self, count: Size) -> F64 {
  match @background {
    :known(photons) => known_rank(@signal, photons, count)
    // A count that's too high to list ranks last.
    :measured(_) => @listed_ranks.get(count) else -F64.infinity()
  }
}

// Over a known background, a formula gives the rank. The signal that fits a count best can't be
// negative, so the best mean is never below the background. The factorials cancel.
pub fn known_rank(signal: Signal, background: Expected, count: Size) -> F64 {
  best_mean = max(F64(count), background)
  excess = F64(signal) + background - best_mean
  if count == 0 { -excess } else { F64(count) * (excess / best_mean).log1p() - excess }
}

// Takes counts in order of rank until they hold the requested probability. Rank falls away on both
// sides of `start`, so the next best count is always a neighbor of those already taken.
pub fn Ranking.accepted_counts(self, confidence: Confidence) -> Counts {
  claim range_list(result.first, result.end).sum(count => @chances.probability(count)) >= confidence

  // Without one of its ends, the range falls short, unless that end ties for the top rank.
  claim @rank(result.first) >= 0.0
    or range_list(result.first, result.end).sum(count => @chances.probability(count))
      < confidence + max(@chances.probability(result.first), @chances.probability(result.end - 1))

  var first = @start, end = @start, held: Probability = 0
  var rank_below = @rank_below(first), rank_above = @rank(end)

  // The counts that this strength fits best are just below `start`, and tie at the top rank, 0.
  // With no signal, that's all those up to the background. They're accepted together, or a count
  // far below the background could be left with no interval at all.
  while held < confidence or rank_below >= 0.0 {
    invariant held == range_list(first, end).sum(count => @chances.probability(count))
    invariant identical(rank_below, @rank_below(first))
    invariant held < confidence
      or rank_below >= 0.0
      or @rank(first) >= 0.0
      or held < confidence + max(@chances.probability(first), @chances.probability(end - 1))

    if rank_below > rank_above {
      first -= 1
      held += @chances.probability(first)
      rank_below = @rank_below(first)
    } else {
      if end > @chances.last() { panic("the listed counts hold more than any confidence") }
      held += @chances.probability(end)
      end += 1
      rank_above = @rank(end)
    }
  }

  Counts { first, end }
}

fn Ranking.rank_below(self, count: Size) -> F64 {
  if count == 0 { -F64.infinity() } else { @rank(count - 1) }
}

// Gives the ranking at any strength over one background, and keeps the work that they share.
pub type Ranker {
  pub readonly background: Background,
  best: List<Fit>,  // each count's best fit from 0 up, as far as they've been needed
}

pub fn Ranker.new(background: Background) -> Ranker { Ranker { background, best: [] } }

pub fn Ranker.at(edit self, signal: Signal) -> Ranking {
  claim identical(@background, old @background)
  claim result.is_for(signal, @background)

  match @background {
    :known(photons) => Ranking.known(signal, photons)
    :measured(off) => Ranking.measured(signal, off, edit @best)
  }
}
