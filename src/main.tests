// These tests run the real main, and the real C code, on a simulated machine.
import csv
import server/scenarios { CommandResult, run_command, start_command }
import ./samples { faulty_measurements, header, nodding_header, unknown_altitudes }
import ./segments { Mode }

const flight: [u8] = embed "../examples/flight.csv"
pub const flight_report: [u8] = embed "../examples/flight.txt"

pub const method = "--area 50 --min-altitude 35"

pub fn with_tool(scene: fn()) {
  scenarios.run(main, autostart: false, files: [("flight.csv", flight.utf8_lossy())], scene)
}

// Runs the tool on these rows, under the mode's header, with any options beyond the usual ones.
pub fn run_on(rows: Str, mode: Mode = :staring, options: Str = "") -> CommandResult {
  match mode {
    :staring => run_command("{method} {options}", input: header + rows)
    :nodding => run_command("{method} --measure-background {options}", input: nodding_header + rows)
  }
}

// Returns the report without its heading.
pub fn blocks_in(outcome: CommandResult) -> Text {
  expect outcome.exit_code == 0 and outcome.stderr == ""
  outcome.stdout.cut_text("\n\n").1 else panic("a blank line follows the heading")
}

pub fn blocks_for(rows: Str, mode: Mode = :staring, options: Str = "") -> Text {
  blocks_in(run_on(rows, mode, options))
}

pub fn refused(exit_code: Int, message: Str) -> CommandResult {
  CommandResult { exit_code, stderr: "faint: {message}\n" }
}

test "the example flight, from a file or from standard input" with scenarios {
  with_tool(() => {
    expected = CommandResult { stdout: flight_report.utf8_lossy() }
    expect run_command("flight.csv {method}") == expected
    expect run_command(method, input: flight) == expected
  })
}

test "each option reaches the result" with scenarios {
  with_tool(() => {
    report = run_command(
      "--area 2 --min-altitude 20 --confidence 0.95",
      input: header + "A,s1,20,good,1000,0,0,0.5",
    ).stdout

    expect report.starts_with("Feldman-Cousins limits at 95% confidence, for an area of 2 cm²\n")
    expect report.contains("altitude is 20 km or more")
    expect report.contains("at most 3.095 photons") and report.contains("at most 3.095e-3 photons/")
  })
}

test "the count in a segment that's left out changes nothing" with scenarios {
  with_tool(() => {
    kept = "A,s1,38,good,600,0,4,0.8\n"
    expect blocks_for(kept + "A,s2,30,good,600,0,4,0.8")
      == blocks_for(kept + "A,s2,30,good,600,9000000000,4,0.8")
  })
}

test "dropouts and resets are listed as left out, and the rest get limits" with scenarios {
  rows = """
    Cyg X-1,ascent,29.4,good,900,-999,NaN,n/a
    Cyg X-1,night-1,38.6,good,3600,3,1.8,0.74
    Cyg X-1,dropout,,bad,,,,
    Cyg X-1,reset,38.3,bad,0,0,0,0.72
    Cyg X-1,night-2,38.1,good,4200,4,2.2,0.71
    Crab,descent,20,bad,0,,,
    Crab,lost,NaN,bad,600,2,1,0.8
    """

  with_tool(() => {
    expect blocks_for(rows) == """
      Cyg X-1
        segments     2 of 5 used
        left out     ascent (too low)
        left out     dropout (bad instrument health)
        left out     reset (bad instrument health)
        photons      7 counted, 4 expected from background
        signal       at most 8.535 photons
        brightness   at most 3.024e-5 photons/cm²/s
        sensitivity  1.708e-5 photons/cm²/s (4.82 photons)

      Crab
        segments  0 of 2 used
        left out  descent (too low, and bad instrument health)
        left out  lost (bad instrument health)
        no limit  no segment is usable

      """
  })
}

test "bad data exits with 1, and prints no limits" with scenarios {
  with_tool(() => {
    expect run_on("") == refused(1, "there are no segments")
    expect run_command(method, input: [0xff]) == refused(1, "the input isn't UTF-8")
    expect run_on("A,s1,38,good,600,7,4,80")
      == refused(1, "transmission: has to be from 0 to 1, on line 2")
    expect run_on("A,s1,38,good,600,7,4,1\nB,s1,38,good,600,1000001,4,1")
      == refused(1, "B: its counts or its background add up to over a million photons")
    expect run_on("A,s1,38,good,1e308,7,4,1\nA,s2,38,good,1e308,7,4,1")
      == refused(1, "A: its exposure isn't between 1e-40 and 1e40 cm² s")
  })
}

test "a wrong option or a missing file exits with 2" with scenarios {
  with_tool(() => {
    expect run_command("x {method}") == refused(2, "\"x\": no such file or folder")
    expect run_command("--area 50") == refused(2, "--min-altitude is needed (see --help)")
    expect run_command("--area 0 --min-altitude 35")
      == refused(2, "--area: has to be above 0 (see --help)")
    for confidence in ["0", "1", "90", "0.99999991"] {
      expect run_command("{method} --confidence {confidence}") == refused(
        2,
        "--confidence: has to be above 0 and at most 0.9999999, as in 0.9 for 90% (see --help)",
      )
    }
  })
}

test "a reader that goes away ends the tool with 141" with scenarios {
  with_tool(() => {
    process = start_command("flight.csv {method}")
    process.close_output()
    expect process.wait_for_exit(1m) == 141
  })
}

test "a left-out segment's reason comes from its altitude and health alone" with scenarios {
  var reasons: List<(Text, Text)> = [
    ("34.99,good", "too low"),
    ("35,bad", "bad instrument health"),
    ("34.99,bad", "too low, and bad instrument health"),
    ("-999,bad", "too low, and bad instrument health"),
    (" \"+2e1\" , bad", "too low, and bad instrument health"),
  ]

  reasons += unknown_altitudes.map(altitude => ("{altitude},bad", "bad instrument health"))
  with_tool(() => {
    for (conditions, reason) in reasons {
      for (measured, _) in faulty_measurements {
        expect blocks_for("A,s1,{conditions},{measured}").contains("left out  s1 ({reason})\n")
      }
    }
  })
}

// Expects the file to be refused for a cell in this row, which follows a dropout and a valid row.
pub fn expect_refused(row: Str, column: Str) {
  outcome = run_on("Crab,dropout,,bad,,,,\nCrab,dawn,38,good,600,2,1,0.8\n{row}\n")
  expect outcome.exit_code == 1 and outcome.stdout == ""
  expect outcome.stderr.starts_with("faint: {column}: ")
  expect outcome.stderr.ends_with(", on line 4\n")
}

test "a usable segment with a faulty measurement is refused, and not left out" with scenarios {
  with_tool(() => {
    for (measured, column) in faulty_measurements {
      expect_refused("Crab,edge,35,good,{measured}", column)
    }

    expect run_on("Crab,low,34.9,good,600,,1,0.8\nCrab,edge,35,good,600,,1,0.8\n")
      == refused(1, "counts: is empty, but must be a whole number, on line 3")
  })
}

test "good health needs a valid altitude" with scenarios {
  with_tool(() => {
    for altitude in unknown_altitudes {
      expect_refused("Crab,no-fix,{altitude},good,600,2,1,0.8", "altitude_km")
    }
  })
}

test "a left-out segment still needs its own names, a health and all its cells" with scenarios {
  with_tool(() => {
    expect_refused(",reset,,bad,,,,", "target")
    expect_refused("Crab,,20,good,,,,", "segment")
    expect_refused("Crab,reset,20,,,,,", "health")
    expect_refused("Crab,reset,20,broken,,,,", "health")
    expect run_on("Crab,dawn,38,good,600,2,1,0.8\nCrab,dawn,,bad,,,,\n")
      == refused(1, "line 3 repeats the segment on line 2")
    for row in ["Crab,reset,,bad,,,", "Crab,reset,,bad,,,,,"] {
      expect run_on(row) == refused(1, "{csv.ParseError { line: 2, kind: :wrong_cell_count }}")
    }
  })
}

fn refused_as_too_high(line: Int) -> CommandResult {
  refused(1, "altitude_km: has to be at most 60 km, on line {line}")
}

test "altitudes in metres refuse the file, and so does one that's just over 60 km" with scenarios {
  with_tool(() => {
    expect run_on("A,ascent,12000,good,100,30,4,0.1\nA,b,38000,good,100,4,4,0.8\n")
      == refused_as_too_high(2)
    expect run_on("A,a,on,60,good,1000,7,0.8\nA,b,off,60.001,good,1000,4,\n", :nodding)
      == refused_as_too_high(3)
  })
}

test "closed quotes, 60 km, a bad altitude and a left-out off refuse nothing" with scenarios {
  lines = [
    `target,segment,altitude_km,health,seconds,counts,background,transmission,pointing,note`,
    `A,ascent,31,good,900,11,9,0.5,off,`,
    `A,a,60,good,1000,3,2,0.8,on,"a 5"" drift, then steady"`,
    `A,dropout,9999,bad,,,,,off,`,
    `A,b,38,good,1000,2,1,0.8,offset,""""`,
    `A,c,38,good,1000,2,1,0.8,,`,
  ]

  with_tool(() => {
    expect blocks_in(run_command(method, input: lines.join("\n"))) == """
      A
        segments     3 of 5 used
        left out     ascent (too low)
        left out     dropout (bad instrument health)
        photons      7 counted, 4 expected from background
        signal       at most 8.535 photons
        brightness   at most 7.113e-5 photons/cm²/s
        sensitivity  4.017e-5 photons/cm²/s (4.82 photons)

      """
  })
}
