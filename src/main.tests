// These tests run the real main, and the real C code, on a simulated machine.
import csv
import server/scenarios { CommandResult, run_command, start_command }
import ./model
import ./samples { header, nodding_header }
import ./segments { Mode }

const flight: [u8] = embed "../examples/flight.csv"
pub const flight_report: [u8] = embed "../examples/flight.txt"

pub const method = "--area 50 --min-altitude 35"

pub fn with_tool(scene: fn()) {
  scenarios.run(main, autostart: false, files: [("flight.csv", flight.utf8_lossy())], scene)
}

// Runs the tool on these rows, under the mode's header, with any options beyond the usual ones.
pub fn run_on(rows: Str, mode: Mode = :staring, options: Str = "") -> CommandResult {
  match mode {
    :staring => run_command("{method} {options}", input: header + rows)
    :nodding => run_command("{method} --measure-background {options}", input: nodding_header + rows)
  }
}

// Returns the report without its heading.
pub fn blocks_in(outcome: CommandResult) -> Text {
  expect outcome.exit_code == 0 and outcome.stderr == ""
  outcome.stdout.cut_text("\n\n").1 else panic("a blank line follows the heading")
}

pub fn blocks_for(rows: Str, mode: Mode = :staring, options: Str = "") -> Text {
  blocks_in(run_on(rows, mode, options))
}

pub fn refused(exit_code: Int, message: Str) -> CommandResult {
  CommandResult { exit_code, stderr: "faint: {message}\n" }
}

fn refused_for_open_quote(line: Int) -> CommandResult {
  refused(1, "a quote isn't closed, on line {line}")
}

test "the example flight, from a file or from standard input" with scenarios {
  with_tool(() => {
    expected = CommandResult { stdout: flight_report.utf8_lossy() }
    expect run_command("flight.csv {method}") == expected
    expect run_command(method, input: flight) == expected
  })
}

test "each option reaches the result" with scenarios {
  with_tool(() => {
    report = run_command(
      "--area 2 --min-altitude 20 --confidence 0.95",
      input: header + "A,s1,20,good,1000,0,0,0.5",
    ).stdout

    expect report.starts_with("Feldman-Cousins limits at 95% confidence, for an area of 2 cm²\n")
    expect report.contains("altitude is 20 km or more")
    expect report.contains("at most 3.095 photons") and report.contains("at most 3.095e-3 photons/")
  })
}

test "the count in a segment that's left out changes nothing" with scenarios {
  with_tool(() => {
    kept = "A,s1,38,good,600,0,4,0.8\n"
    expect blocks_for(kept + "A,s2,30,good,600,0,4,0.8")
      == blocks_for(kept + "A,s2,30,good,600,9000000000,4,0.8")
  })
}

test "dropouts and resets are listed as left out, and the rest get limits" with scenarios {
  rows = """
    Cyg X-1,ascent,29.4,good,900,-999,NaN,n/a
    Cyg X-1,night-1,38.6,good,3600,3,1.8,0.74
    Cyg X-1,dropout,,bad,,,,
    Cyg X-1,reset,38.3,bad,0,0,0,0.72
    Cyg X-1,night-2,38.1,good,4200,4,2.2,0.71
    Crab,descent,20,bad,0,,,
    Crab,lost,NaN,bad,600,2,1,0.8
    """

  with_tool(() => {
    expect blocks_for(rows) == """
      Cyg X-1
        segments     2 of 5 used
        left out     ascent (too low)
        left out     dropout (bad instrument health)
        left out     reset (bad instrument health)
        photons      7 counted, 4 expected from background
        signal       at most 8.535 photons
        brightness   at most 3.024e-5 photons/cm²/s
        sensitivity  1.708e-5 photons/cm²/s (4.82 photons)

      Crab
        segments  0 of 2 used
        left out  descent (too low, and bad instrument health)
        left out  lost (bad instrument health)
        no limit  no segment is usable

      """
  })
}

test "a name can't put its own lines or colors in the report" with scenarios {
  with_tool(() => {
    expect run_on("\"A\nB\x1b[31m\",\"s\n1\",20,good,600,7,4,0.8") == refused_for_open_quote(2)
    blocks = blocks_for("\"A\rB\x1b[31m\",\"s\r1\",20,good,600,7,4,0.8")
    expect blocks.lines().size == 4 and not blocks.contains("\x1b") and not blocks.has('\r')
    cautioned = blocks_for("A,s1,38,good,600,1,0,0.8\nA,\"s\r2\x1b[31m\",38,good,600,0,0,0")
    expect cautioned.lines().size == 7
      and not cautioned.contains("\x1b")
      and not cautioned.has('\r')
  })
}

test "names that look the same don't split a target or hide a repeated segment" with scenarios {
  with_tool(() => {
    cells = "38,good,600,7,4,0.8\n"
    expect blocks_for("Cyg X-1,s1,{cells}Cyg\u{a0}X-1,s2,{cells}").contains("1.390 to 13.505")
    expect run_on("A,mont\u{e9}e,{cells}A,monte\u{301}e,{cells}")
      == refused(1, "line 3 repeats the segment on line 2")
  })
}

test "bad data exits with 1, and prints no limits" with scenarios {
  with_tool(() => {
    expect run_on("") == refused(1, "there are no segments")
    expect run_command(method, input: [0xff]) == refused(1, "the input isn't UTF-8")
    expect run_on("A,s1,38,good,600,7,4,80")
      == refused(1, "transmission: has to be from 0 to 1, on line 2")
    expect run_on("A,s1,38,good,600,7,4,1\nB,s1,38,good,600,1000001,4,1")
      == refused(1, "B: its counts or its background add up to over a million photons")
    expect run_on("A,s1,38,good,1e308,7,4,1\nA,s2,38,good,1e308,7,4,1")
      == refused(1, "A: its exposure isn't between 1e-40 and 1e40 cm² s")
  })
}

test "a wrong option or a missing file exits with 2" with scenarios {
  with_tool(() => {
    expect run_command("x {method}") == refused(2, "\"x\": no such file or folder")
    expect run_command("--area 50") == refused(2, "--min-altitude is needed (see --help)")
    expect run_command("--area 0 --min-altitude 35")
      == refused(2, "--area: has to be above 0 (see --help)")
    for confidence in ["0", "1", "90", "0.99999991"] {
      expect run_command("{method} --confidence {confidence}") == refused(
        2,
        "--confidence: has to be above 0 and at most 0.9999999, as in 0.9 for 90% (see --help)",
      )
    }
  })
}

test "a reader that goes away ends the tool with 141" with scenarios {
  with_tool(() => {
    process = start_command("flight.csv {method}")
    process.close_output()
    expect process.wait_for_exit(1m) == 141
  })
}

type Star = vela | crab
type Height = below | at_minimum | above
type Few = Int where 0 <= it <= 6
type Quarters = Int where 0 <= it <= 4

data Observation {
  star: Star,
  height: Height,
  is_healthy: Bool,
  minutes: u8,
  counts: Few,
  background: Quarters,
  transmission: Quarters,
}

type Flight = List<Observation> where 1 <= it.size <= 5

fn Observation.is_usable(self) -> Bool { @is_healthy and @height != :below }
fn Observation.seconds(self) -> Int { 60 * Int(@minutes) + 1 }

fn Observation.measured(self) -> Text {
  "{@seconds()},{@counts},{F64(@background) / 4.0},{F64(@transmission) / 4.0}"
}

fn Observation.row(self, name: Int, measured: Str) -> Text {
  altitude = ["34.99", "35", "41"][Int(@height)]
  health = if @is_healthy { "good" } else { "bad" }
  "{@star.name},s{name},{altitude},{health},{measured}\n"
}

type Cell = empty | whole(Int) | float(F64) | quoted(Text)

fn Cell.typed(self) -> Text {
  match self {
    :empty => ""
    :whole(number) => "{number}"
    :float(number) => "{number}"
    :quoted(text) => "\"" + text.replace("\"", "\"\"") + "\""
  }
}

test "nothing that a left-out segment measured changes the output, if it stays on its line" (
  observations: Flight,
  other_cells: [[Cell; 4]; 5],
) with scenarios {
  set_time_limit(120s)
  var seen = "", imagined = List<Text>()
  for index, observation in observations {
    own = observation.measured()
    other = other_cells[index].map(cell => cell.typed()).join(",")
    seen.add(observation.row(index, own))
    imagined.push(observation.row(index, if observation.is_usable() { own } else { other }))
  }

  with_tool(() => {
    outcome = run_on(seen)
    expect outcome.exit_code == 0
    expect run_on(imagined.join("")) == match imagined.find_where(row => row.count("\n") > 1) {
      some(index) => refused_for_open_quote(index + 2)
      none => outcome
    }
  })
}

// Each of these has one missing or invalid measurement, in the column that's named beside it.
const faulty_measurements: List<(Text, Text)> = [
  (",7,4,0.8", "seconds"),
  ("0,7,4,0.8", "seconds"),
  ("600,,4,0.8", "counts"),
  ("600,-999,4,0.8", "counts"),
  ("600,7,,0.8", "background"),
  ("600,7,NaN,0.8", "background"),
  ("600,7,4,", "transmission"),
  ("600,7,4,n/a", "transmission"),
]

const unknown_altitudes: List<Text> = ["", "no fix", "20 km", "NaN", "inf", "-inf", "-1e999"]

test "a left-out segment's reason comes from its altitude and health alone" with scenarios {
  var reasons: List<(Text, Text)> = [
    ("34.99,good", "too low"),
    ("35,bad", "bad instrument health"),
    ("34.99,bad", "too low, and bad instrument health"),
    ("-999,bad", "too low, and bad instrument health"),
    (" \"+2e1\" , bad", "too low, and bad instrument health"),
  ]

  reasons += unknown_altitudes.map(altitude => ("{altitude},bad", "bad instrument health"))
  with_tool(() => {
    for (conditions, reason) in reasons {
      for (measured, _) in faulty_measurements {
        expect blocks_for("A,s1,{conditions},{measured}").contains("left out  s1 ({reason})\n")
      }
    }
  })
}

// Expects the file to be refused for a cell in this row, which follows a dropout and a valid row.
fn expect_refused(row: Str, column: Str) {
  outcome = run_on("Crab,dropout,,bad,,,,\nCrab,dawn,38,good,600,2,1,0.8\n{row}\n")
  expect outcome.exit_code == 1 and outcome.stdout == ""
  expect outcome.stderr.starts_with("faint: {column}: ")
  expect outcome.stderr.ends_with(", on line 4\n")
}

test "a usable segment with a faulty measurement is refused, and not left out" with scenarios {
  with_tool(() => {
    for (measured, column) in faulty_measurements {
      expect_refused("Crab,edge,35,good,{measured}", column)
    }

    expect run_on("Crab,low,34.9,good,600,,1,0.8\nCrab,edge,35,good,600,,1,0.8\n")
      == refused(1, "counts: is empty, but must be a whole number, on line 3")
  })
}

test "good health needs a valid altitude" with scenarios {
  with_tool(() => {
    for altitude in unknown_altitudes {
      expect_refused("Crab,no-fix,{altitude},good,600,2,1,0.8", "altitude_km")
    }
  })
}

test "a left-out segment still needs its own names, a health and all its cells" with scenarios {
  with_tool(() => {
    expect_refused(",reset,,bad,,,,", "target")
    expect_refused("Crab,,20,good,,,,", "segment")
    expect_refused("Crab,reset,20,,,,,", "health")
    expect_refused("Crab,reset,20,broken,,,,", "health")
    expect run_on("Crab,dawn,38,good,600,2,1,0.8\nCrab,dawn,,bad,,,,\n")
      == refused(1, "line 3 repeats the segment on line 2")
    for row in ["Crab,reset,,bad,,,", "Crab,reset,,bad,,,,,"] {
      expect run_on(row) == refused(1, "{csv.ParseError { line: 2, kind: :wrong_cell_count }}")
    }
  })
}

test "each column has to be there once, even if every segment is left out" with scenarios {
  with_tool(() => {
    for column in header.trim().split(',') {
      expect run_command(method, input: header.replace(column, "x") + "A,s1,,bad,,,,") == refused(
        1,
        "{column}: there's no column with this name (no field matches 'x'), on line 2",
      )

      expect run_command(method, input: "{header.trim()},{column}\nA,s1,,bad,,,,,")
        == refused(1, "two columns are named {column}")
    }
  })
}

// Returns the numbers on the line that has this label. An upper limit starts at 0.
fn numbers_in(block: Str, label: Str) -> List<F64> {
  line = block.lines().first_where(line => line.starts_with("  {label} ")) else return []
  line.replace("at most", "0").words().filter_map(word => word.to_float())
}

fn expect_limits(block: Str, counts: Int, background: F64, cm2_seconds: F64, confidence: F64) {
  [lower, upper] = numbers_in(block, "signal") else panic("no interval in {block}")
  expect block.contains("at most") == (lower == 0.0)
  expect lower == 0.0 or not model.accepted(lower, background, confidence).has(counts)
  expect not model.accepted(upper, background, confidence).has(counts)
  expect model.accepted(upper - 0.005, background, confidence).has(counts)
  expect model.accepted(lower + 0.005, background, confidence).has(counts)
    or (lower == 0.0 and model.accepted(0.0, background, confidence).has(counts))

  // Four digits, rounded outward. The last factor only allows for this test's own rounding.
  [faintest, brightest] = numbers_in(block, "brightness") else panic("no brightness in {block}")
  expect lower * 0.999 <= faintest * cm2_seconds <= lower * (1.0 + 1e-14)
  expect upper * 1.001 >= brightest * cm2_seconds >= upper * (1.0 - 1e-14)
}

// Expects just the right cautions after the sensitivity, which are worked out from what's printed.
fn expect_cautions(block: Str, observations: Flight, star: Star) {
  var expected = List<Text>()
  for index, observation in observations {
    if observation.star == star and observation.is_usable() and observation.transmission == 0 {
      expected.push("s{index} is used, but lets no light through")
    }
  }

  if 2.0 * numbers_in(block, "signal")[1] < numbers_in(block.replace("(", ""), "sensitivity")[1] {
    expected.push("the limit is under half the sensitivity, so quote both")
  }

  expect block.count("caution") == expected.size
  expect block.trim_end()
    .ends_with(" photons)" + expected.map(text => "\n  caution      {text}").join(""))
}

test "each target's limits and cautions are the model's, for its own usable segments" (
  observations: Flight,
  area: u16,
  is_strict: Bool,
) with scenarios {
  set_time_limit(120s)
  area_cm2 = (F64(area) + 1.0) / 8.0
  confidence = if is_strict { 0.95 } else { 0.6827 }
  var input = "{header}"
  for index, observation in observations {
    input.add(observation.row(index, observation.measured()))
  }

  with_tool(() => {
    outcome =
      run_command("--area {area_cm2} --min-altitude 35 --confidence {confidence}", input: input)
    expect outcome.exit_code == 0
    blocks = outcome.stdout.split_text("\n\n").list()[1..]
    stars = observations.group_by(observation => observation.star).entry_list()
    expect blocks.size == stars.size
    for index, star in stars {
      block = blocks[index]
      usable = star.value.filter(observation => observation.is_usable())
      expect block.starts_with("{star.key.name}\n")
      expect numbers_in(block, "segments") == [F64(usable.size), F64(star.value.size)]
      expect block.count("left out") == star.value.size - usable.size

      counts = usable.sum(observation => Int(observation.counts))
      background = F64(usable.sum(observation => Int(observation.background))) / 4.0
      light = usable.sum(observation => observation.seconds() * observation.transmission)
      expect usable.is_empty() or numbers_in(block, "photons") == [F64(counts), background]
      expect block.contains("no limit") == (light == 0)
      if light > 0 {
        expect_limits(block, counts, background, area_cm2 * F64(light) / 4.0, confidence)
        expect_cautions(block, observations, star.key)
      } else {
        expect not block.contains("caution")
      }
    }
  })
}

test "without the option, a pointing other than off changes nothing" with scenarios {
  with_tool(() => {
    row = "Cyg X-1,a,38,good,7200,7,4,0.8"
    outcome = run_command(method, input: "pointing,{header}north,{row}")
    expect outcome == run_on(row) and outcome.stdout.contains("at most 2.964e-5 photons/")
  })
}

test "ditto marks refuse the file, and don't swallow the segments between them" with scenarios {
  in_notes = """
    target,segment,altitude_km,health,seconds,counts,background,transmission,note
    A,a,38,good,100,2,2,0.8,clear
    A,b,38,good,100,2,2,0.8,"
    A,c,38,good,100,12,2,0.8,"

    """

  in_left_out_rows = header + """
    A,a,38,good,100,2,2,0.8
    A,x,3,good,",,,
    A,c,38,good,100,12,2,0.8
    A,y,3,good,",,,

    """

  input = each(in_notes, in_left_out_rows)
  with_tool(() => {
    expect run_command(method, input: input) == refused_for_open_quote(3)
  })
}

fn refused_as_too_high(line: Int) -> CommandResult {
  refused(1, "altitude_km: has to be at most 60 km, on line {line}")
}

test "altitudes in metres refuse the file, and so does one that's just over 60 km" with scenarios {
  with_tool(() => {
    expect run_on("A,ascent,12000,good,100,30,4,0.1\nA,b,38000,good,100,4,4,0.8\n")
      == refused_as_too_high(2)
    expect run_on("A,a,on,60,good,1000,7,0.8\nA,b,off,60.001,good,1000,4,\n", :nodding)
      == refused_as_too_high(3)
  })
}

test "blank sky refuses the file if --measure-background is forgotten" with scenarios {
  input = """
    target,segment,altitude_km,health,seconds,counts,background,transmission,pointing
    A,a,38,good,1000,15,4,0.8,on
    A,b,38,good,3000,12,12,0.8,off

    """

  with_tool(() => {
    expect run_command(method, input: input)
      == refused(1, "pointing: is off, which needs --measure-background, on line 3")
    expect blocks_in(run_command("{method} --measure-background", input: input))
      .contains("1.171e-4 to 4.669e-4")
  })
}

test "closed quotes, 60 km, a bad altitude and a left-out off refuse nothing" with scenarios {
  lines = [
    `target,segment,altitude_km,health,seconds,counts,background,transmission,pointing,note`,
    `A,ascent,31,good,900,11,9,0.5,off,`,
    `A,a,60,good,1000,3,2,0.8,on,"a 5"" drift, then steady"`,
    `A,dropout,9999,bad,,,,,off,`,
    `A,b,38,good,1000,2,1,0.8,offset,""""`,
    `A,c,38,good,1000,2,1,0.8,,`,
  ]

  with_tool(() => {
    expect blocks_in(run_command(method, input: lines.join("\n"))) == """
      A
        segments     3 of 5 used
        left out     ascent (too low)
        left out     dropout (bad instrument health)
        photons      7 counted, 4 expected from background
        signal       at most 8.535 photons
        brightness   at most 7.113e-5 photons/cm²/s
        sensitivity  4.017e-5 photons/cm²/s (4.82 photons)

      """
  })
}
