import server/scenarios { CommandResult, run_command }
import ./main { blocks_for, blocks_in, method, refused, run_on, with_tool }
import ./segments { Reading }
import ./targets { Used }

fn on(seconds: F64, counts: Int) -> Reading {
  :on(Dwell { altitude_km: 38.0, seconds, counts }, 0.5)
}

fn off(seconds: F64, counts: Int) -> Reading { :off(Dwell { altitude_km: 38.0, seconds, counts }) }

fn target_with(readings: [Reading]) -> Target {
  Target { name: "A", usable: readings.map(measured => Used { name: "s", measured }), excluded: [] }
}

fn nods_of(readings: [Reading]) -> Nods { Nods.new(target_with(readings)) }

test "on segments give the count and the exposure, and off segments give the background" {
  expect nods_of([on(100.0, 3), off(900.0, 5), on(300.0, 4), off(700.0, 1)]).totals() == Totals {
    counts: 7,
    background: :measured(OffSource { counts: 6, ratio: 0.25, expected: 1.5 }),
    clear_seconds: 200.0,
  }
}

test "a target needs some time on source, and a tenth as much off" {
  expect nods_of([off(1000.0, 4)]).shortfall() == :no_time_on
  expect nods_of([on(5e-324, 4)]).shortfall() == :too_little_off
  expect nods_of([on(1000.0, 4), on(1e-300, 0), off(100.0, 1)]).shortfall() == :too_little_off
  expect nods_of([on(1000.0, 4), off(100.0, 1)]).shortfall() is none
  expect nods_of([on(0.1, 4), on(0.2, 0), off(0.03, 1)]).shortfall() is none
}

test "exactly a tenth is enough, and can expect 10,000 photons" (first: u32, second: u32) {
  (a, b) = (F64(first) + 1.0, F64(second) + 1.0)
  nods = nods_of([on(a / 1000.0, 0), on(b / 1000.0, 0), off((a + b) / 10_000.0, 1000)])
  expect nods.totals().background
    == :measured(OffSource { counts: 1000, ratio: 10.0, expected: 10_000.0 })
}

test "a target can reach each bound, and go no further" {
  full: List<Reading> = [on(4.0, 6000), on(6.0, 4000), off(1000.0, 1_000_000)]
  expect nods_of(full).totals().background.expected() == 10_000.0

  extra = each(1, Int.max_value())
  expect nods_of(full + [on(1.0, extra)]) fails OutOfRange.on_source
  expect nods_of(full + [off(1.0, extra)]) fails OutOfRange.off_source
  expect nods_of(full + [on(1e-9, 0)]).totals() fails OutOfRange.measured_background
}

test "times whose sums are too large for a float still have a ratio" {
  nods = nods_of([on(1e308, 0), on(1e308, 0), off(1e308, 1), off(1e308, 2)])
  expect nods.totals().background == :measured(OffSource { counts: 3, ratio: 1.0, expected: 3.0 })
}

const nodding_flight: [u8] = embed "../examples/nodding.csv"
const nodding_report: [u8] = embed "../examples/nodding.txt"

test "the example of a nodding flight" with scenarios {
  with_tool(() => {
    expect run_command("{method} --measure-background", input: nodding_flight)
      == CommandResult { stdout: nodding_report.utf8_lossy() }
  })
}

test "with no photons off source, it takes four on source to make a detection" with scenarios {
  rows = """
    Empty,a,on,38,good,1000,0,0.8
    Empty,b,off,38,good,1000,0,n/a
    Three,a,on,38,good,1000,3,0.8
    Three,b,off,38,good,1000,0,0
    Four,a,on,38.2,good,1000,4,0.8
    Four,b,off,37.2,good,1000,0,
    """

  with_tool(() => {
    expect blocks_for(rows, :nodding) == """
      Empty
        segments     2 of 2 used
        time         1000 s on source, 1000 s off
        photons      0 counted on source, 0 off, 0.00 expected from background
        signal       at most 1.915 photons
        brightness   at most 4.788e-5 photons/cm²/s
        sensitivity  8.806e-5 photons/cm²/s (3.52 photons)

      Three
        segments     2 of 2 used
        time         1000 s on source, 1000 s off
        photons      3 counted on source, 0 off, 0.00 expected from background
        signal       at most 6.490 photons
        brightness   at most 1.623e-4 photons/cm²/s
        sensitivity  8.806e-5 photons/cm²/s (3.52 photons)

      Four
        segments     2 of 2 used
        time         1000 s on source, 1000 s off
        photons      4 counted on source, 0 off, 0.00 expected from background
        signal       0.470 to 7.975 photons
        brightness   1.175e-5 to 1.994e-4 photons/cm²/s
        sensitivity  8.806e-5 photons/cm²/s (3.52 photons)

      """
  })
}

test "a nodding target with too little time or no light gets no limit" with scenarios {
  rows = """
    Only on,a,on,38,good,1000,5,0.8
    Only on,b,off,38,bad,1000,4,
    Only off,a,off,38,good,1000,4,
    Short,a,on,38,good,1001,5,0.8
    Short,b,off,38,good,100,1,
    Dark,a,on,38,good,1000,5,0
    Dark,b,off,36,good,100,1,0.8
    Lost,a,on,20,good,1000,5,0.8
    """

  with_tool(() => {
    expect blocks_for(rows, :nodding) == """
      Only on
        segments  1 of 2 used
        left out  b (bad instrument health)
        time      1000 s on source, 0 s off
        no limit  too little time off source

      Only off
        segments  1 of 1 used
        time      0 s on source, 1000 s off
        no limit  no time on source

      Short
        segments  2 of 2 used
        time      1001 s on source, 100 s off
        no limit  too little time off source

      Dark
        segments  2 of 2 used
        time      1000 s on source, 100 s off
        photons   5 counted on source, 1 off, 10.00 expected from background
        no limit  no light gets through the atmosphere

      Lost
        segments  0 of 1 used
        left out  a (too low)
        no limit  no segment is usable

      """
  })
}

test "a measured background takes the confidence, and ignores the file's own" with scenarios {
  input = """
    target,segment,pointing,altitude_km,health,seconds,counts,background,transmission
    Sco X-1,a,on,38,good,3000,30,unknown,0.6
    Sco X-1,b,off,38,good,1500,3,,
    """

  with_tool(() => {
    outcome = run_command("{method} --confidence 0.99 --measure-background", input: input)
    expect blocks_in(outcome) == """
      Sco X-1
        segments     2 of 2 used
        time         3000 s on source, 1500 s off
        photons      30 counted on source, 3 off, 6.00 expected from background
        signal       5.300 to 41.225 photons
        brightness   5.888e-5 to 4.581e-4 photons/cm²/s
        sensitivity  1.480e-4 photons/cm²/s (13.31 photons)

      """
  })
}

test "a nodding flight's bad data exits with 1, and prints no limits" with scenarios {
  too_many_on = refused(1, "Crab: its counts on source add up to over 10,000 photons")
  with_tool(() => {
    slew = run_on("Crab,a,on,38,good,1000,5,0.8\nCrab,b,slew,38,good,1000,4,0.8", :nodding)
    expect slew.exit_code == 1 and slew.stdout == "" and slew.stderr.ends_with("on line 3\n")
    expect run_on("Crab,a,on,38,good,1000,10001,0.8\nCrab,b,off,38,good,1000,4,", :nodding)
      == too_many_on
    expect run_on("Crab,a,on,38,good,1e-200,5,1e-200\nCrab,b,off,38,good,1000,4,", :nodding)
      == refused(1, "Crab: its exposure isn't between 1e-40 and 1e40 cm² s")

    // None of these would get a limit.
    expect run_on("Crab,a,on,38,good,1000,10001,0.8", :nodding) == too_many_on
    expect run_on("Crab,b,off,38,good,1000,1000001,", :nodding)
      == refused(1, "Crab: its counts off source add up to over a million photons")
    expect run_on("Crab,a,on,38,good,1000,5,0\nCrab,b,off,38,good,100,1001,", :nodding)
      == refused(1, "Crab: over 10,000 photons are expected from its background")
  })
}

test "a target with no photons row can't expect too many" with scenarios {
  with_tool(() => {
    expect blocks_for("A,a,on,38,good,1000.0004,5,0.8\nA,b,off,38,good,0.1235,1000000,", :nodding)
      .ends_with("1000 s on source, 0.124 s off\n  no limit  too little time off source\n")
  })
}

test "times and altitudes count as the decimals that were typed, and halves round up"
    with scenarios {
  rows = """
    Edge,a,on,38,good,0.1,3,0
    Edge,b,on,38,good,0.2,2,0
    Edge,c,off,38,good,0.03,1,
    Half,a,on,38.05,good,1000,4,0.8
    Half,b,off,37,good,8000,1,
    """

  with_tool(() => {
    expect blocks_for(rows, :nodding) == """
      Edge
        segments  3 of 3 used
        time      0.3 s on source, 0.03 s off
        photons   5 counted on source, 1 off, 10.00 expected from background
        no limit  no light gets through the atmosphere

      Half
        segments     2 of 2 used
        time         1000 s on source, 8000 s off
        photons      4 counted on source, 1 off, 0.13 expected from background
        signal       1.310 to 8.385 photons
        brightness   3.275e-5 to 2.097e-4 photons/cm²/s
        sensitivity  6.699e-5 photons/cm²/s (2.68 photons)
        caution      mean altitude is 38.1 km on source, but 37.0 km off

      """
  })
}
