// Sorts the segments into targets.
import ./segments { Exclusion, Reading, Segment }

pub data Used { name: Text, measured: Reading }
pub data LeftOut { name: Text, why: Exclusion }

pub data Target {
  name: Text,
  other_names: List<Text> = [],  // in the order that they first appear in the file
  usable: List<Used>,
  excluded: List<LeftOut>,
}

pub fn Used.has_light(self) -> Bool { @measured.transmission() is some(share) and share > 0.0 }

spec fn used(segment: Segment) -> Used? {
  :usable(measured) = segment.status else return none
  Used { name: segment.name, measured }
}

spec fn left_out(segment: Segment) -> LeftOut? {
  :left_out(why) = segment.status else return none
  LeftOut { name: segment.name, why }
}

// Targets are in the order of their first segments. Case matters in their names, since b Centauri
// and B Centauri are different stars.
pub fn sort_into_targets(segments: [Segment]) -> List<Target> {
  claim every target in result {
    identical(
      target.usable,
      segments
        .filter(segment => segment.target == target.name)
        .filter_map(segment => used(segment)),
    )
  }

  claim every target in result {
    target.excluded == segments
      .filter(segment => segment.target == target.name)
      .filter_map(segment => left_out(segment))
  }

  claim every target in result {
    every other: Text {
      target.other_names.has(other)
        == segments.any(segment => segment.target == target.name and segment.logged_as == other)
    }
  }

  claim every segment in segments { result.any(target => target.name == segment.target) }
  claim every target in result { segments.any(segment => segment.target == target.name) }
  claim every i in 0..result.size {
    every j in 0..i { result[i].name != result[j].name }
  }

  segments.group_by(segment => segment.target).map((name, own) => Target.new(name, own))
}

fn Target.new(name: Str, own: [Segment]) -> Target {
  claim result.name == name
  claim every other: Text {
    result.other_names.has(other) == own.any(segment => segment.logged_as == other)
  }

  claim identical(result.usable, own.filter_map(segment => used(segment)))
  claim result.excluded == own.filter_map(segment => left_out(segment))
  claim result.usable.size + result.excluded.size == own.size

  var usable = List<Used>(), excluded = List<LeftOut>()
  for segment in own {
    match segment.status {
      :usable(measured) => usable.push(Used { name: segment.name, measured })
      :left_out(why) => excluded.push(LeftOut { name: segment.name, why })
    }
  }

  other_names = Set.of(own.filter_map(segment => segment.logged_as)).into_list()
  Target { name, other_names, usable, excluded }
}
