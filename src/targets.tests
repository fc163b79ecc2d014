const sample = Segment {
  target: "A",
  name: "s",
  altitude_km: 38.0,
  health: :good,
  seconds: 100.0,
  counts: 3,
  background: 1.5,
  transmission: 0.5,
}

fn totals_of(segments: [Segment]) -> Totals { sort_into_targets(segments, 35.0)[0].totals() }

test "a segment has to be healthy, and at the minimum altitude or above" {
  expect exclusion(35.0, :good, 35.0) is none
  expect exclusion(34.999, :good, 35.0) == :too_low
  expect exclusion(40.0, :bad, 35.0) == :unhealthy
  expect exclusion(-0.1, :bad, 35.0) == :low_and_unhealthy
}

test "only usable segments are added up, each weighted by its own transmission" {
  segments = [
    sample,
    Segment { ..sample, altitude_km: 20.0, counts: Int.max_value(), background: 1e300 },
    Segment { ..sample, seconds: 400.0, counts: 4, background: 2.5, transmission: 0.75 },
    Segment { ..sample, health: :bad },
  ]

  expect totals_of(segments) == Totals { counts: 7, background: 4.0, clear_seconds: 350.0 }
}

test "targets keep their order and their own segments" {
  names = ["b Cen", "Crab", "B Cen", "b Cen"]
  targets = sort_into_targets(names.map(target => Segment { ..sample, target }), 35.0)
  expect targets.map(target => "{target.name}: {target.usable.size}")
    == ["b Cen: 2", "Crab: 1", "B Cen: 1"]
}

test "a target with no usable segment is kept, with nothing in its totals" {
  expect totals_of([Segment { ..sample, health: :bad }])
    == Totals { counts: 0, background: 0.0, clear_seconds: 0.0 }
}

test "a target can have a million photons, and no more" {
  half = Segment { ..sample, counts: 500_000, background: 500_000.0 }
  expect totals_of([half, half])
    == Totals { counts: 1_000_000, background: 1e6, clear_seconds: 100.0 }
  extra = each(
    Segment { ..sample, counts: 1, background: 0.0 },
    Segment { ..sample, counts: Int.max_value(), background: 0.0 },
    Segment { ..sample, counts: 0, background: 0.001 },
    Segment { ..sample, counts: 0, background: F64.max_value() },
  )

  expect totals_of([half, half, extra, extra]) fails TooManyPhotons {}
}

test "other counts never change which segments are used" (
  rows: List<(Bool, Health, u8, u32, u32)>,
) {
  var seen = List<Segment>(), imagined = List<Segment>()
  for index, (is_crab, health, altitude, counts, other_counts) in rows {
    target = if is_crab { "Crab" } else { "Vela" }
    segment = Segment { ..sample, target, name: "{index}", altitude_km: F64(altitude), health }
    seen.push(Segment { ..segment, counts })
    imagined.push(Segment { ..segment, counts: other_counts })
  }

  expect usable_names(seen) == usable_names(imagined)
}

fn usable_names(segments: [Segment]) -> List<List<Text>> {
  sort_into_targets(segments, 35.0).map(target => target.usable.map(segment => segment.name))
}

// Backgrounds and transmissions are in 256ths, so that whole numbers give the exact answer.
test "the totals are the exact sums over the target's own usable segments" (
  rows: List<(Bool, Health, Bool, u8, u16, u16, u8)>,
) {
  var segments: List<Segment> = [Segment { ..sample, health: :bad }]
  var all_counts = 0, all_background = 0, all_light = 0
  for (is_own, health, is_high, counts, background, seconds, transmission) in rows {
    segments.push(Segment {
      ..sample,
      target: if is_own { "A" } else { "B" },
      altitude_km: if is_high { 35.0 } else { 34.9 },
      health,
      counts,
      background: F64(background) / 256.0,
      seconds: F64(seconds) + 1.0,
      transmission: F64(transmission) / 256.0,
    })

    if is_own and is_high and health == :good {
      all_counts += counts
      all_background += background
      all_light += (Int(seconds) + 1) * transmission
    }
  }

  totals = totals_of(segments)
  expect totals.counts == all_counts
  expect totals.background * 256.0 == F64(all_background)
  expect totals.clear_seconds * 256.0 == F64(all_light)
}

test "small segments aren't lost beside a large one, in either order" {
  small = Segment { ..sample, seconds: 1.0, transmission: 1.0, background: 1e-11 }
  var segments = List.filled(1000, small)
  segments.insert(each(0, 1000), Segment { ..small, seconds: 1e16, background: 500_000.0 })
  totals = totals_of(segments)
  expect totals.background == 500_000.00000001 and totals.clear_seconds == 1e16 + 1000.0
}

test "targets come in the order of their first segments" (rows: List<(u8, Health, u8)>) {
  segments = rows.map(((star, health, counts)) => {
    Segment { ..sample, target: "star {star % 5}", health, counts }
  })

  var expected = List<Text>()
  for segment in segments { expected.push_unique(segment.target) }
  expect sort_into_targets(segments, 35.0).map(target => target.name) == expected
}
