import csv
import server/scenarios
import ./flight_log { segments_in }
import ./main { blocks_for, expect_refused, refused, run_on, with_tool }
import ./samples { faulty_measurements, header, sample_row, unknown_altitudes }

test "a segment has to be healthy, and at the minimum altitude or above" {
  expect exclusion(:good(35.0), 35.0) is none
  expect exclusion(:good(34.999), 35.0) == :too_low
  expect exclusion(:bad(40.0), 35.0) == :unhealthy
  expect exclusion(:bad(none), 35.0) == :unhealthy
  expect exclusion(:bad(-0.1), 35.0) == :low_and_unhealthy
}

fn usable_names(text: Str) -> List<Text> {
  segments_in(text).filter(segment => segment.status is :usable(_)).map(segment => segment.name)
}

type Reachable = Int where 0 <= it <= 60

// Good health any higher refuses the file, as altitudes.tests shows.
type Flown = good(Reachable) | bad(u8)

test "other counts never change which segments are used" (rows: List<(Bool, Flown, u32, u32)>) {
  var seen = "{header}{sample_row}\n", imagined = "{header}{sample_row}\n"
  for index, (is_crab, flown, counts, other_counts) in rows {
    target = if is_crab { "Crab" } else { "Vela" }
    conditions = match flown {
      :good(km) => "{km},good"
      :bad(km) => "{km},bad"
    }

    seen.add("{target},{index},{conditions},100,{counts},1.5,0.5\n")
    imagined.add("{target},{index},{conditions},100,{other_counts},1.5,0.5\n")
  }

  expect usable_names(seen) == usable_names(imagined)
}

test "the count in a segment that's left out changes nothing" with scenarios {
  with_tool(() => {
    kept = "A,s1,38,good,600,0,4,0.8\n"
    expect blocks_for(kept + "A,s2,30,good,600,0,4,0.8")
      == blocks_for(kept + "A,s2,30,good,600,9000000000,4,0.8")
  })
}

test "dropouts and resets are listed as left out, and the rest get limits" with scenarios {
  rows = """
    Cyg X-1,ascent,29.4,good,900,-999,NaN,n/a
    Cyg X-1,night-1,38.6,good,3600,3,1.8,0.74
    Cyg X-1,dropout,,bad,,,,
    Cyg X-1,reset,38.3,bad,0,0,0,0.72
    Cyg X-1,night-2,38.1,good,4200,4,2.2,0.71
    Crab,descent,20,bad,0,,,
    Crab,lost,NaN,bad,600,2,1,0.8
    """

  with_tool(() => {
    expect blocks_for(rows) == """
      Cyg X-1
        segments     2 of 5 used
        left out     ascent (too low)
        left out     dropout (bad instrument health)
        left out     reset (bad instrument health)
        photons      7 counted, 4 expected from background
        signal       at most 8.535 photons
        brightness   at most 3.024e-5 photons/cm²/s
        sensitivity  1.708e-5 photons/cm²/s (4.82 photons)

      Crab
        segments  0 of 2 used
        left out  descent (too low, and bad instrument health)
        left out  lost (bad instrument health)
        no limit  no segment is usable

      """
  })
}

test "a left-out segment's reason comes from its altitude and health alone" with scenarios {
  var reasons: List<(Text, Text)> = [
    ("34.99,good", "too low"),
    ("35,bad", "bad instrument health"),
    ("34.99,bad", "too low, and bad instrument health"),
    ("-999,bad", "too low, and bad instrument health"),
    (" \"+2e1\" , bad", "too low, and bad instrument health"),
  ]

  reasons += unknown_altitudes.map(altitude => ("{altitude},bad", "bad instrument health"))
  with_tool(() => {
    for (conditions, reason) in reasons {
      for (measured, _) in faulty_measurements {
        expect blocks_for("A,s1,{conditions},{measured}").contains("left out  s1 ({reason})\n")
      }
    }
  })
}

test "a left-out segment still needs its own names, a health and all its cells" with scenarios {
  with_tool(() => {
    expect_refused(",reset,,bad,,,,", "target")
    expect_refused("Crab,,20,good,,,,", "segment")
    expect_refused("Crab,reset,20,,,,,", "health")
    expect_refused("Crab,reset,20,broken,,,,", "health")
    expect run_on("Crab,dawn,38,good,600,2,1,0.8\nCrab,dawn,,bad,,,,\n")
      == refused(1, "line 3 repeats the segment on line 2")
    for row in ["Crab,reset,,bad,,,", "Crab,reset,,bad,,,,,"] {
      expect run_on(row) == refused(1, "{csv.ParseError { line: 2, kind: :wrong_cell_count }}")
    }
  })
}
