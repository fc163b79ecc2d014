// The altitudes that refuse a file. selection.tests has those that leave a segment out.
import server/scenarios { CommandResult }
import ./flight_log { refusal, segments_in }
import ./log_rows { Health, Slip }
import ./main { expect_refused, refused, run_on, with_tool }
import ./samples { header, pointing_header, sample_row, unknown_altitudes }
import ./segments { Kilometers, Mode }

test "good health needs a valid altitude" with scenarios {
  with_tool(() => {
    for altitude in unknown_altitudes {
      expect_refused("Crab,no-fix,{altitude},good,600,2,1,0.8", "altitude_km")
    }
  })
}

fn refused_as_too_high(line: Int) -> CommandResult {
  refused(1, "altitude_km: has to be at most 60 km, on line {line}")
}

test "altitudes in metres refuse the file, and so does one that's just over 60 km" with scenarios {
  with_tool(() => {
    expect run_on("A,ascent,12000,good,100,30,4,0.1\nA,b,38000,good,100,4,4,0.8\n")
      == refused_as_too_high(2)
    expect run_on("A,a,on,60,good,1000,7,0.8\nA,b,off,60.001,good,1000,4,\n", :nodding)
      == refused_as_too_high(3)
  })
}

test "an altitude refuses the file exactly when it's over 60 km with good health" (
  drawn_km: Kilometers,
  drawn_min_km: Kilometers,
  health: Health,
  mode: Mode,
) {
  text = "{pointing_header}on,{sample_row}\non,A,s2,?,{health.name},600,7,4,0.8"
  for km in [drawn_km, 60.0, 60.0000000000001, 12_000.0, 38_000.0] {
    for min_km in [drawn_min_km, 35.0, 35_000.0] {
      expect refusal(text.replace("?", "{km}"), mode, min_km)
        == if health == :good and km > 60.0 {
          "altitude_km: has to be at most 60 km, on line 3"
        } else {
          "accepted"
        }
    }
  }
}

type TooHigh = u8 where it > 60

test "an altitude over 60 km is refused at its own line, whatever was counted" (
  earlier_rows: u8,
  km: TooHigh,
  counts: u32,
) {
  earlier = List.filled_by(earlier_rows, index => "Vela,{index},38,good,100,{counts},1.5,0.5\n")
  text = "{header}{earlier.join("")}Crab,high,{km},good,100,{counts},1.5,0.5\n"
  expect segments_in(text) fails Slip.too_high(_)
  expect refusal(text) == "altitude_km: has to be at most 60 km, on line {earlier.size + 2}"
}
