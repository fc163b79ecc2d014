// Chooses the usable segments, and adds them up for each target.
import math
import ./acceptance { Background }
import ./poisson { max_photons }
import ./segments { Health, Kilometers, Segment }

pub table Exclusion | reason: Str {
  too_low           | "too low"
  unhealthy         | "bad instrument health"
  low_and_unhealthy | "too low, and bad instrument health"
}

// This is the whole rule for choosing segments, and it isn't given their counts.
pub fn exclusion(altitude_km: Kilometers, health: Health, min_km: Kilometers) -> Exclusion? {
  claim (result is none) == (altitude_km >= min_km and health == :good)

  match (altitude_km >= min_km, health) {
    (true, :good) => none
    (true, :bad) => :unhealthy
    (false, :good) => :too_low
    (false, :bad) => :low_and_unhealthy
  }
}

// Only its name is kept, so that nothing that it measured can reach a limit or the report.
pub data LeftOut { name: Text, why: Exclusion }

pub data Target { name: Text, usable: List<Segment>, excluded: List<LeftOut> }

spec fn left_out(segment: Segment, min_km: Kilometers) -> LeftOut? {
  LeftOut { name: segment.name, why: try exclusion(segment.altitude_km, segment.health, min_km) }
}

// Targets are in the order of their first segments. Case matters in their names, since b Centauri
// and B Centauri are different stars.
pub fn sort_into_targets(segments: [Segment], min_km: Kilometers) -> List<Target> {
  claim every target in result {
    identical(
      target.usable,
      segments
        .filter(segment => segment.target == target.name)
        .filter(segment => segment.altitude_km >= min_km and segment.health == :good),
    )
  }

  claim every target in result {
    target.excluded == segments
      .filter(segment => segment.target == target.name)
      .filter_map(segment => left_out(segment, min_km))
  }

  claim every segment in segments { result.any(target => target.name == segment.target) }
  claim every target in result { segments.any(segment => segment.target == target.name) }
  claim every i in 0..result.size {
    every j in 0..i { result[i].name != result[j].name }
  }

  segments.group_by(segment => segment.target).map((name, own) => Target.new(name, own, min_km))
}

spec fn differ_in_left_out_counts(
  seen: [Segment],
  imagined: [Segment],
  min_km: Kilometers,
) -> Bool {
  seen.size == imagined.size and every at, segment in seen {
    if segment.altitude_km >= min_km and segment.health == :good {
      identical(imagined[at], segment)
    } else {
      identical(imagined[at], Segment { ..segment, counts: imagined[at].counts })
    }
  }
}

// Whatever the segments that are left out had counted, each target would be just the same.
pub proof fn left_out_counts_are_ignored(seen: [Segment], imagined: [Segment], min_km: Kilometers) {
  require differ_in_left_out_counts(seen, imagined, min_km)

  claim every target in sort_into_targets(seen, min_km) {
    sort_into_targets(imagined, min_km).any(other => identical(other, target))
  } by {
    same_segments(seen, imagined, min_km, target.name)
  }
}

proof fn same_segments(seen: [Segment], imagined: [Segment], min_km: Kilometers, name: Text) {
  require differ_in_left_out_counts(seen, imagined, min_km)
  decreases seen.size

  claim identical(
    seen
      .filter(segment => segment.target == name)
      .filter(segment => segment.altitude_km >= min_km and segment.health == :good),
    imagined
      .filter(segment => segment.target == name)
      .filter(segment => segment.altitude_km >= min_km and segment.health == :good),
  )
  claim seen
      .filter(segment => segment.target == name)
      .filter_map(segment => left_out(segment, min_km))
    == imagined
      .filter(segment => segment.target == name)
      .filter_map(segment => left_out(segment, min_km))

  if seen.size > 0 {
    same_segments(seen[..seen.size - 1], imagined[..seen.size - 1], min_km, name)
  }
}

fn Target.new(name: Str, own: [Segment], min_km: Kilometers) -> Target {
  claim result.name == name
  claim identical(
    result.usable,
    own.filter(segment => segment.altitude_km >= min_km and segment.health == :good),
  )
  claim result.excluded == own.filter_map(segment => left_out(segment, min_km))
  claim result.usable.size + result.excluded.size == own.size

  var usable = List<Segment>(), excluded = List<LeftOut>()
  for segment in own {
    match exclusion(segment.altitude_km, segment.health, min_km) {
      none => usable.push(segment)
      some(why) => excluded.push(LeftOut { name: segment.name, why })
    }
  }

  Target { name, usable, excluded }
}

pub type Count = Int where 0 <= it <= max_photons

// A sum of Poisson counts is a Poisson count, so a target's segments act as one long observation.
pub data Totals {
  counts: Count,
  background: Background,
  clear_seconds: F64,  // the live time that would collect as much light with no atmosphere
}

pub data TooManyPhotons {}

pub fn Target.totals(self) -> Totals {
  spec all_counts = @usable.sum(segment => segment.counts)
  spec all_background = math.exact_sum(@usable.map(segment => segment.background))
  claim succeeds == (all_counts <= 1_000_000 and 0.0 <= all_background <= 1e6)
  claim if succeeds { result.counts == all_counts }
  claim if succeeds { identical(result.background, all_background) }
  claim if succeeds {
    identical(
      result.clear_seconds,
      math.exact_sum(@usable.map(segment => segment.transmission * segment.seconds)),
    )
  }

  var counts: Count = 0
  for segment in @usable {
    if segment.counts > max_photons - counts { fail TooManyPhotons {} }
    counts += segment.counts
  }

  // Exact sums don't depend on the order of the segments.
  background = Background.of(math.exact_sum(@usable.map(segment => segment.background)))
    else fail TooManyPhotons {}
  clear_seconds = math.exact_sum(@usable.map(segment => segment.seconds * segment.transmission))
  Totals { counts, background, clear_seconds }
}
