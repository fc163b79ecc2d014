// Sorts the segments into targets, and adds up each target's usable ones.
import math
import ./acceptance { Background }
import ./bounds { Count, OutOfRange, max_photons }
import ./segments { Exclusion, Measurements, Reading, Segment }
import ./strengths { Expected }

pub data Used { name: Text, measured: Reading }
pub data LeftOut { name: Text, why: Exclusion }

pub data Target {
  name: Text,
  other_names: List<Text> = [],  // in the order that they first appear in the file
  usable: List<Used>,
  excluded: List<LeftOut>,
}

pub fn Used.has_light(self) -> Bool { @measured.transmission() is some(share) and share > 0.0 }

spec fn used(segment: Segment) -> Used? {
  :usable(measured) = segment.status else return none
  Used { name: segment.name, measured }
}

spec fn left_out(segment: Segment) -> LeftOut? {
  :left_out(why) = segment.status else return none
  LeftOut { name: segment.name, why }
}

// Targets are in the order of their first segments. Case matters in their names, since b Centauri
// and B Centauri are different stars.
pub fn sort_into_targets(segments: [Segment]) -> List<Target> {
  claim every target in result {
    identical(
      target.usable,
      segments
        .filter(segment => segment.target == target.name)
        .filter_map(segment => used(segment)),
    )
  }

  claim every target in result {
    target.excluded == segments
      .filter(segment => segment.target == target.name)
      .filter_map(segment => left_out(segment))
  }

  claim every target in result {
    every other: Text {
      target.other_names.has(other)
        == segments.any(segment => segment.target == target.name and segment.logged_as == other)
    }
  }

  claim every segment in segments { result.any(target => target.name == segment.target) }
  claim every target in result { segments.any(segment => segment.target == target.name) }
  claim every i in 0..result.size {
    every j in 0..i { result[i].name != result[j].name }
  }

  segments.group_by(segment => segment.target).map((name, own) => Target.new(name, own))
}

fn Target.new(name: Str, own: [Segment]) -> Target {
  claim result.name == name
  claim every other: Text {
    result.other_names.has(other) == own.any(segment => segment.logged_as == other)
  }

  claim identical(result.usable, own.filter_map(segment => used(segment)))
  claim result.excluded == own.filter_map(segment => left_out(segment))
  claim result.usable.size + result.excluded.size == own.size

  var usable = List<Used>(), excluded = List<LeftOut>()
  for segment in own {
    match segment.status {
      :usable(measured) => usable.push(Used { name: segment.name, measured })
      :left_out(why) => excluded.push(LeftOut { name: segment.name, why })
    }
  }

  other_names = Set.of(own.filter_map(segment => segment.logged_as)).into_list()
  Target { name, other_names, usable, excluded }
}

// A sum of Poisson counts is a Poisson count, so a target's segments act as one long observation.
pub data Totals {
  counts: Count,
  background: Background,
  clear_seconds: F64,  // the live time that would collect as much light with no atmosphere
}

fn Target.stares(self) -> List<Measurements> {
  claim if @usable.all(segment => segment.measured is :staring(_)) {
    identical(result.map(stare => Reading.staring(stare)), @usable.map(segment => segment.measured))
  }

  @usable.filter_map(segment => if segment.measured is :staring(stare) { stare } else { none })
}

// This is for a staring telescope.
pub fn Target.totals(self) -> Totals {
  spec all_counts = @stares().sum(stare => stare.counts)
  spec all_background = math.exact_sum(@stares().map(stare => stare.background))
  claim succeeds == (all_counts <= 1_000_000 and 0.0 <= all_background <= 1e6)
  claim if succeeds { result.counts == all_counts }
  claim if succeeds {
    result.background is :known(photons) and identical(photons, all_background)
  }

  claim if succeeds {
    identical(
      result.clear_seconds,
      math.exact_sum(@stares().map(stare => stare.seconds * stare.transmission)),
    )
  }

  stares = @stares()
  var counts: Count = 0
  for stare in stares {
    if stare.counts > max_photons - counts { fail OutOfRange.staring_photons }
    counts += stare.counts
  }

  // Exact sums don't depend on the order of the segments.
  background = Expected.of(math.exact_sum(stares.map(stare => stare.background)))
    else fail OutOfRange.staring_photons
  clear_seconds = math.exact_sum(stares.map(stare => stare.seconds * stare.transmission))
  Totals { counts, background: :known(background), clear_seconds }
}
