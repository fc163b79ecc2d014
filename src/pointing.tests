// The `pointing` column, with and without --measure-background.
import server/scenarios { run_command }
import ./columns { Padding, with_columns }
import ./flight_log { nodding_statuses, refusal, segments_in }
import ./log_rows { Pointing, Slip }
import ./main { blocks_in, method, refused, run_on, with_tool }
import ./samples { header, nodding_header, pointing_header, sample_row }
import ./segments { Dwell }

test "a nodding flight needs no transmission off source, and no pointing where it's left out" {
  cell = each("", "0.5", "80", "n/a", "slew", "on")
  rows = "A,a, on ,38,good,600,7,0.8\nA,b,off,37,good,900,4,{cell}\n"
    + "A,c,{cell},34,good,,,\nA,d,{cell},,bad,,,\nA,e,off,38,bad,900,4,"
  expect nodding_statuses(nodding_header + rows) == [
    :usable(:on(Dwell { altitude_km: 38.0, seconds: 600.0, counts: 7 }, 0.8)),
    :usable(:off(Dwell { altitude_km: 37.0, seconds: 900.0, counts: 4 })),
    :left_out(:too_low),
    :left_out(:unhealthy),
    :left_out(:unhealthy),
  ]
}

test "without the option, a pointing other than off changes nothing" with scenarios {
  with_tool(() => {
    row = "Cyg X-1,a,38,good,7200,7,4,0.8"
    outcome = run_command(method, input: "pointing,{header}north,{row}")
    expect outcome == run_on(row) and outcome.stdout.contains("at most 2.964e-5 photons/")
  })
}

test "blank sky refuses the file if --measure-background is forgotten" with scenarios {
  input = """
    target,segment,altitude_km,health,seconds,counts,background,transmission,pointing
    A,a,38,good,1000,15,4,0.8,on
    A,b,38,good,3000,12,12,0.8,off

    """

  with_tool(() => {
    expect run_command(method, input: input)
      == refused(1, "pointing: is off, which needs --measure-background, on line 3")
    expect blocks_in(run_command("{method} --measure-background", input: input))
      .contains("1.171e-4 to 4.669e-4")
  })
}

test "an off segment is refused for the missing option, and not for its empty cells" {
  expect segments_in(pointing_header + "off,A,s1,38,good,600,7,,") fails Slip.off_source(2)
}

table PointingCell | typed: Str  | means: Pointing? {
  on               | "on"        | :on
  off              | "off"       | :off
  padded_off       | " off\t"    | :off
  quoted_off       | ` " off " ` | :off
  empty            | ""          | none
  capitals         | "OFF"       | none
  longer           | "offset"    | none
  two_words        | "off axis"  | none
}

test "a segment that's marked off is never read as time on source, in either mode" (
  place: u8,
  padding: Padding,
) {
  text = with_columns([(place, "{padding.text}pointing{padding.text}")], "?")
  for cell in PointingCell.all {
    usable = text.replace("?", cell.typed)
    if cell.means == :off {
      expect refusal(usable) == "pointing: is off, which needs --measure-background, on line 2"
    } else {
      expect segments_in(usable) == segments_in(header + sample_row)
    }

    match cell.means {
      some(:on) => expect nodding_statuses(usable) is [:usable(:on(_, _))]
      some(:off) => expect nodding_statuses(usable) is [:usable(:off(_))]
      none => expect refusal(usable, :nodding).ends_with("allowed values (on, off), on line 2")
    }

    expect segments_in(usable.replace("38", "34"))[0].status == :left_out(:too_low)
    expect segments_in(usable.replace("good", "bad"))[0].status == :left_out(:unhealthy)
  }
}

test "a staring flight can't have two pointing columns, even if every segment is left out" {
  (above, line) = each(("", 1), ("\n\r\n", 3))
  row = each("{sample_row},off,north", "{sample_row},on,off", "A,s1,,bad,,,,,,")
  expect refusal("{above}{header.trim()},pointing, pointing\n\n{row}")
    == "two columns are named pointing, on line {line}"
}

test "two pointing columns that agree still exit with 1, at the header's line" with scenarios {
  with_tool(() => {
    expect run_command(method, input: "\n\n{header.trim()},pointing,pointing\n{sample_row},on,on\n")
      == refused(1, "two columns are named pointing, on line 3")
  })
}
