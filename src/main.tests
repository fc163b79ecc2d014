// The command as a whole, and the helpers by which other modules' tests run it. They run the real
// main, and the real C code, on a simulated machine.
import server/scenarios { CommandResult, run_command, start_command }
import ./samples { header, nodding_header }
import ./segments { Mode }

const flight: [u8] = embed "../examples/flight.csv"
pub const flight_report: [u8] = embed "../examples/flight.txt"

pub const method = "--area 50 --min-altitude 35"

pub fn with_tool(scene: fn()) {
  scenarios.run(main, autostart: false, files: [("flight.csv", flight.utf8_lossy())], scene)
}

// Runs the tool on these rows, under the mode's header, with any options beyond the usual ones.
pub fn run_on(rows: Str, mode: Mode = :staring, options: Str = "") -> CommandResult {
  match mode {
    :staring => run_command("{method} {options}", input: header + rows)
    :nodding => run_command("{method} --measure-background {options}", input: nodding_header + rows)
  }
}

// Returns the report without its heading.
pub fn blocks_in(outcome: CommandResult) -> Text {
  expect outcome.exit_code == 0 and outcome.stderr == ""
  outcome.stdout.cut_text("\n\n").1 else panic("a blank line follows the heading")
}

pub fn blocks_for(rows: Str, mode: Mode = :staring, options: Str = "") -> Text {
  blocks_in(run_on(rows, mode, options))
}

pub fn refused(exit_code: Int, message: Str) -> CommandResult {
  CommandResult { exit_code, stderr: "faint: {message}\n" }
}

// Expects the file to be refused for a cell in this row, which follows a dropout and a valid row.
pub fn expect_refused(row: Str, column: Str) {
  outcome = run_on("Crab,dropout,,bad,,,,\nCrab,dawn,38,good,600,2,1,0.8\n{row}\n")
  expect outcome.exit_code == 1 and outcome.stdout == ""
  expect outcome.stderr.starts_with("faint: {column}: ")
  expect outcome.stderr.ends_with(", on line 4\n")
}

test "the example flight, from a file or from standard input" with scenarios {
  with_tool(() => {
    expected = CommandResult { stdout: flight_report.utf8_lossy() }
    expect run_command("flight.csv {method}") == expected
    expect run_command(method, input: flight) == expected
  })
}

test "each option reaches the result" with scenarios {
  with_tool(() => {
    report = run_command(
      "--area 2 --min-altitude 20 --confidence 0.95",
      input: header + "A,s1,20,good,1000,0,0,0.5",
    ).stdout

    expect report.starts_with("Feldman-Cousins limits at 95% confidence, for an area of 2 cm²\n")
    expect report.contains("altitude is 20 km or more")
    expect report.contains("at most 3.095 photons") and report.contains("at most 3.095e-3 photons/")
  })
}

test "a repeated option takes its last value" with scenarios {
  with_tool(() => {
    overridden = "--area 10 --min-altitude 20 --confidence 0.5"
    expect run_command("{overridden} {method} --confidence 0.9 flight.csv")
      == CommandResult { stdout: flight_report.utf8_lossy() }
  })
}

test "bad data exits with 1, and prints no limits" with scenarios {
  with_tool(() => {
    expect run_on("") == refused(1, "there are no segments")
    expect run_command(method, input: [0xff]) == refused(1, "the input isn't UTF-8")
    expect run_on("A,s1,38,good,600,7,4,80")
      == refused(1, "transmission: has to be from 0 to 1, on line 2")
    expect run_on("A,s1,38,good,600,7,4,1\nB,s1,38,good,600,1000001,4,1")
      == refused(1, "B: its counts or its background add up to over a million photons")
    expect run_on("A,s1,38,good,1e308,7,4,1\nA,s2,38,good,1e308,7,4,1")
      == refused(1, "A: its exposure isn't between 1e-40 and 1e40 cm² s")
  })
}

test "a wrong option or a missing file exits with 2" with scenarios {
  with_tool(() => {
    expect run_command("x {method}") == refused(2, "\"x\": no such file or folder")
    expect run_command("--area 50") == refused(2, "--min-altitude is needed (see --help)")
    expect run_command("--area 0 --min-altitude 35")
      == refused(2, "--area: has to be above 0 (see --help)")
    for confidence in ["0", "1", "90", "0.99999991"] {
      expect run_command("{method} --confidence {confidence}") == refused(
        2,
        "--confidence: has to be above 0 and at most 0.9999999, as in 0.9 for 90% (see --help)",
      )
    }
  })
}

test "a reader that goes away ends the tool with 141" with scenarios {
  with_tool(() => {
    process = start_command("flight.csv {method}")
    process.close_output()
    expect process.wait_for_exit(1m) == 141
  })
}
