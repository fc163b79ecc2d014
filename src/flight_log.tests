import server/scenarios { run_command }
import ./main { blocks_in, method, with_tool }
import ./samples { header }
import ./segments { Status }

const no_aliases = aliases.parse([]) catch _ { panic("an empty list is valid") }

pub fn segments_in(text: Str) -> List<Segment> { parse(text, 35.0, :staring, no_aliases) }

pub fn nodding_statuses(text: Str) -> List<Status> {
  parse(text, 35.0, :nodding, no_aliases).map(segment => segment.status)
}

pub fn refusal(text: Str, mode: Mode = :staring, min_km: Kilometers = 35.0) -> Text {
  _ = parse(text, min_km, mode, no_aliases) catch e { return "{e}" }
  "accepted"
}

test "a file with no segments is refused" {
  expect segments_in(each("", header)) fails Problem.no_segments
}

test "two targets can share a segment's name, but one can't list it twice" {
  rows = "A,s1,38,good,600,7,4,0.8\nB,s1,38,good,600,7,4,0.8\n"
  expect segments_in(header + rows).size == 2
  expect refusal(header + rows + "A ,s1,39,good,60,1,1,0.8")
    == "line 4 repeats the segment on line 2"
}

test "a spreadsheet's log is read, with its odd spacing, columns and line endings" with scenarios {
  lines = [
    "\u{feff}counts, error, health, target, transmission, segment, background, error, seconds, altitude_km",
    "4.00, 2, good, Her X-1, 0.7, dusk, 1.5, 0.1, 1.8e3, 37.5",
    "",
    "30, 5, good, \"Her X-1\", 0.2, climb, 9, 0.4, 600, 22",
    "1.10e+01, 3, good, Her X-1, 0.85, dawn, 2.5, 0.2, 2400, 39",
  ]

  with_tool(() => {
    expect blocks_in(run_command(method, input: lines.join("\r\n"))) == """
      Her X-1
        segments     2 of 3 used
        left out     climb (too low)
        photons      15 counted, 4 expected from background
        signal       5.480 to 18.525 photons
        brightness   3.321e-5 to 1.123e-4 photons/cm²/s
        sensitivity  2.922e-5 photons/cm²/s (4.82 photons)

      """
  })
}
