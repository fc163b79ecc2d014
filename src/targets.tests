import ./segments { Measurements }

pub const sample = Measurements { seconds: 100.0, counts: 3, background: 1.5, transmission: 0.5 }
pub const dropout = Segment { target: "A", name: "s", status: :left_out(:unhealthy) }

pub fn usable(measured: Measurements) -> Segment {
  Segment { ..dropout, status: :usable(:staring(measured)) }
}

pub fn segment_of(target: Str, exclusion: Exclusion?, measured: Measurements) -> Segment {
  Segment {
    target,
    name: "s",
    status: if exclusion is some(why) { :left_out(why) } else { :usable(:staring(measured)) },
  }
}

test "targets keep their order and their own segments" {
  names = ["b Cen", "Crab", "B Cen", "b Cen"]
  targets = sort_into_targets(names.map(target => Segment { ..usable(sample), target }))
  expect targets.map(target => "{target.name}: {target.usable.size}")
    == ["b Cen: 2", "Crab: 1", "B Cen: 1"]
}

test "targets come in the order of their first segments" (rows: List<(u8, Exclusion?, u8)>) {
  segments = rows.map(((star, exclusion, counts)) => {
    segment_of("star {star % 5}", exclusion, Measurements { ..sample, counts })
  })

  var expected = List<Text>()
  for segment in segments { expected.push_unique(segment.target) }
  expect sort_into_targets(segments).map(target => target.name) == expected
}
