import server/scenarios
import ./main { blocks_for, refused, run_on, with_tool }
import ./segments { Exclusion, Segment }
import ./targets { dropout, sample, segment_of, sort_into_targets, usable }

fn totals_of(segments: [Segment]) -> Totals { Stares.new(sort_into_targets(segments)[0]).totals() }

test "only usable segments are added up, each weighted by its own transmission" {
  segments = [
    usable(sample),
    Segment { ..dropout, status: :left_out(:too_low) },
    usable(Measurements { seconds: 400.0, counts: 4, background: 2.5, transmission: 0.75 }),
    dropout,
  ]

  expect totals_of(segments) == Totals { counts: 7, background: :known(4.0), clear_seconds: 350.0 }
}

test "a target with no usable segment is kept, with nothing in its totals" {
  expect totals_of([dropout]) == Totals { counts: 0, background: :known(0.0), clear_seconds: none }
}

test "a target can have a million photons, and no more" {
  half = usable(Measurements { ..sample, counts: 500_000, background: 500_000.0 })
  expect totals_of([half, half])
    == Totals { counts: 1_000_000, background: :known(1e6), clear_seconds: 100.0 }
  extra = usable(
    each(
      Measurements { ..sample, counts: 1, background: 0.0 },
      Measurements { ..sample, counts: Int.max_value(), background: 0.0 },
      Measurements { ..sample, counts: 0, background: 0.001 },
      Measurements { ..sample, counts: 0, background: F64.max_value() },
    )
  )

  expect totals_of([half, half, extra, extra]) fails OutOfRange.staring_photons
}

// Backgrounds and transmissions are in 256ths, so that whole numbers give the exact answer.
test "the totals are the exact sums over the target's own usable segments" (
  rows: List<(Bool, Exclusion?, u8, u16, u16, u8)>,
) {
  var segments: List<Segment> = [dropout]
  var all_counts = 0, all_background = 0, all_light = 0
  for (is_own, exclusion, counts, background, seconds, transmission) in rows {
    segments.push(segment_of(if is_own { "A" } else { "B" }, exclusion, Measurements {
      counts,
      background: F64(background) / 256.0,
      seconds: F64(seconds) + 1.0,
      transmission: F64(transmission) / 256.0,
    }))

    if is_own and exclusion is none {
      all_counts += counts
      all_background += background
      all_light += (Int(seconds) + 1) * transmission
    }
  }

  totals = totals_of(segments)
  expect totals.counts == all_counts
  expect totals.background.expected() * 256.0 == F64(all_background)
  expect totals.clear_seconds == if all_light == 0 { none } else { F64(all_light) / 256.0 }
}

test "small segments aren't lost beside a large one, in either order" {
  small = Measurements { ..sample, seconds: 1.0, transmission: 1.0, background: 1e-11 }
  large = Measurements { ..small, seconds: 1e16, background: 500_000.0 }
  var segments = List.filled(1000, usable(small))
  segments.insert(each(0, 1000), usable(large))
  totals = totals_of(segments)
  expect totals.background.expected() == 500_000.00000001 and totals.clear_seconds == 1e16 + 1000.0
}

test "a target with nothing to go on gets no limit, and says why" with scenarios {
  with_tool(() => {
    expect blocks_for("A,s1,20,bad,600,7,4,0.8\nB,s1,38,good,600,7,4,0") == """
      A
        segments  0 of 1 used
        left out  s1 (too low, and bad instrument health)
        no limit  no segment is usable

      B
        segments  1 of 1 used
        photons   7 counted, 4 expected from background
        no limit  no light gets through the atmosphere

      """
  })
}

test "an exposure too small for a float is refused, and isn't called an opaque sky" with scenarios {
  with_tool(() => {
    expect run_on("A,s1,38,good,1e-200,7,4,1e-200")
      == refused(1, "A: its exposure isn't between 1e-40 and 1e40 cm² s")
  })
}

test "a later target that's out of range refuses the whole file, by its own name" with scenarios {
  with_tool(() => {
    crab = "Crab,a,38,good,100,500000,4,0.8\nCrab,b,38,good,100,500001,4,0.8"
    expect run_on("Vela,a,38,good,100,7,4,0.8\n{crab}")
      == refused(1, "Crab: its counts or its background add up to over a million photons")
    expect run_on("Vela,a,38,good,1000,7,4,0\nCrab,a,38,good,1e-200,7,4,1e-200")
      == refused(1, "Crab: its exposure isn't between 1e-40 and 1e40 cm² s")
  })
}
