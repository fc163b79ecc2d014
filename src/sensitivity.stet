// How well a flight could be expected to do, which is known before any photon is counted.
import ./acceptance { Confidence, Counts }
import ./backgrounds { Background }
import ./belt { Belt }
import ./distribution { Distribution }

// Feldman and Cousins's sensitivity: the mean upper limit, in photons, over many flights that have
// this background and no source. The counts that aren't listed are too rare to show in it.
pub fn expected_upper_limit(background: Background, confidence: Confidence) -> F64 {
  claim before Belt.new(its_background, its_confidence, _) {
    identical(its_background, background) and its_confidence == confidence
  }

  chances = match background {
    :known(photons) => Distribution.known(photons)
    :measured(off) => Distribution.measured(0.0, off)
  }

  plausible =
    Belt.new(background, confidence, Counts { first: chances.first, end: chances.last() + 1 })
  var mean = 0.0
  for offset, chance in chances.listed {
    mean += F64(chance) * F64(plausible.interval(chances.first + offset).upper)
  }

  mean
}
