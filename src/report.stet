// Writes the report, which has a block of lines for each target.
import printf
import unicode
import ./bounds { OutOfRange }
import ./exact { Exact }
import ./libm { Libm }
import ./limits { Limits, Sensitivity }
import ./nodding { Nods }
import ./outcomes { Method, Outcome, Tally }
import ./segments { Segment }
import ./staring { Stares }
import ./strengths { Photons, Signal }
import ./targets { Target }

pub data Refusal { target: Text, why: OutOfRange }

Refusal is Shown {
  fn text(self) -> Text { "{@target}: {@why.reason}" }
}

pub fn write(segments: [Segment], method: Method) -> Text {
  // The report is written from the targets alone.
  claim before write_targets(given, chosen) {
    identical(given, targets.sort_into_targets(segments)) and identical(chosen, method)
  }

  claim if succeeds { last write_targets returned report and result == report }
  claim fails == (write_targets failed _)

  write_targets(targets.sort_into_targets(segments), method)
}

fn write_targets(sorted: [Target], method: Method) -> Text uses Libm {
  // Each target is tried in turn with the user's method, and its block shows its own outcome.
  claim if succeeds { target_rows.calls.size == sorted.size }
  claim before Outcome.find(target, chosen) {
    identical(sorted.get(target_rows.calls.size), target) and identical(chosen, method)
  }

  claim before target_rows(target, outcome) {
    identical(sorted.get(target_rows.calls.size), target)
      and last Outcome.find(tried, _) returned found
      and identical(tried, target)
      and identical(outcome, found)
  }

  var report = heading(method)
  for target in sorted {
    outcome = Outcome.find(target, method) catch why { fail Refusal { target: target.name, why } }
    rows = target_rows(target, outcome)
    report.add("\n{printf.replace_control_chars(target.name)}\n")
    report.add(unicode.format_table(rows.map(((label, value)) => ["  {label}", value]), []))
  }

  report
}

fn heading(method: Method) -> Text {
  percent = (method.confidence * 100).text().without_trailing_zeros()
  "Feldman-Cousins limits at {percent}% confidence, for an area of {method.area_cm2} cm²\n"
    + "Segments are used if health is good and altitude is {method.min_altitude_km} km or more\n"
    + "Sensitivity is the mean upper limit that background alone would give\n"
    + match method.mode {
      :staring => ""
      :nodding => "Background is measured off source, and the limits allow for its uncertainty\n"
    }
}

type Row = (Text, Text)

fn target_rows(target: Target, outcome: Outcome) -> List<Row> {
  // A block ends with the limits that were found, and then their cautions.
  claim if outcome is :limits(_, found) {
    end = result.size - caution_rows(target, found).size
    end >= 3
      and result[end - 3..end - 1] == limit_rows(found)
      and result[end - 1].1 == sensitivity_text(found.sensitivity)
      and result[end..] == caution_rows(target, found)
  }

  rows = segment_rows(target)
  match outcome {
    :nothing_usable => rows + [("no limit", "no segment is usable")]
    :too_little_time(nods, why) => rows + [("time", time_text(nods)), ("no limit", why.reason)]
    :no_light(tally) =>
      rows + tally_rows(tally) + [("no limit", "no light gets through the atmosphere")]
    :limits(tally, found) => rows
      + tally_rows(tally)
      + limit_rows(found)
      + [("sensitivity", sensitivity_text(found.sensitivity))]
      + caution_rows(target, found)
  }
}

fn segment_rows(target: Target) -> List<Row> {
  used = target.usable.size
  var rows: List<Row> = target.other_names.map(name => ("also called", name))
  rows.push(("segments", "{used} of {used + target.excluded.size} used"))
  for segment in target.excluded {
    rows.push(("left out", "{segment.name} ({segment.why.reason})"))
  }

  rows
}

fn tally_rows(tally: Tally) -> List<Row> {
  match tally {
    :staring(stares) => [("photons", staring_photons_text(stares))]
    :nodding(nods) => [("time", time_text(nods)), ("photons", nodding_photons_text(nods))]
  }
}

fn caution_rows(target: Target, found: Limits) -> List<Row> {
  var rows = List<Row>()
  for segment in target.usable {
    // None of such a segment's photons are the source's, and yet they can make a detection.
    if segment.measured.transmission() == 0.0 {
      rows.push(("caution", "{segment.name} is used, but lets no light through"))
    }
  }

  if is_under_half(found.signal.upper, found.sensitivity) {
    rows.push(("caution", "the limit is under half the sensitivity, so quote both"))
  }

  // Background changes with altitude, and the method takes it to be the same on and off source.
  if nodding.mean_altitudes(target) is some(mean) and mean.are_far_apart() {
    rows.push(("caution", "mean altitude is {mean.on_km} km on source, but {mean.off_km} km off"))
  }

  rows
}

// Compares the two as they're printed, so that the caution agrees with the numbers above it.
fn is_under_half(upper: Signal, expected: Sensitivity) -> Bool {
  printed =
    Photons.read(sensitivity_photons(expected)) else panic("a sensitivity is a mean of signals")
  upper * 2 < printed
}

fn staring_photons_text(stares: Stares) -> Text {
  background = stares.background.to_fixed(9).without_trailing_zeros()
  "{stares.counts} counted, {background} expected from background"
}

fn time_text(nods: Nods) -> Text {
  "{seconds_text(nods.on.seconds)} on source, {seconds_text(nods.off.seconds)} off"
}

fn seconds_text(seconds: Exact) -> Text { "{seconds.rounded(3).text().without_trailing_zeros()} s" }

fn nodding_photons_text(nods: Nods) -> Text {
  (on, off) = (nods.on, nods.off)
  background = off.photons_in(on.seconds).rounded(2)
  "{on.counts} counted on source, {off.counts} off, {background} expected from background"
}

fn limit_rows(found: Limits) -> List<Row> {
  claim result.size == 2

  brightest = "{scientific(found.brightest, :up)} photons/cm²/s"
  if found.is_upper_limit() {
    [("signal", "at most {found.signal.upper} photons"), ("brightness", "at most {brightest}")]
  } else {
    [
      ("signal", "{found.signal.lower} to {found.signal.upper} photons"),
      ("brightness", "{scientific(found.faintest, :down)} to {brightest}"),
    ]
  }
}

fn sensitivity_text(expected: Sensitivity) -> Text {
  "{scientific(expected.brightness, :up)} photons/cm²/s ({sensitivity_photons(expected)} photons)"
}

fn sensitivity_photons(expected: Sensitivity) -> Text { expected.photons.to_fixed(2) }

type Rounding = down | up

// Shows four significant digits. Limits are rounded outward, so printing never narrows an interval.
fn scientific(number: F64, rounding: Rounding) -> Text {
  require number > 0.0

  (all_digits, power) = number.decimal_digits() else panic("a brightness is finite")
  var digits = all_digits, exponent = power + 3
  while digits >= 10_000 {
    digits = if rounding is :up { digits.ceil_div(10) } else { digits / 10 }
    exponent += 1
  }

  while digits < 1000 {
    digits *= 10
    exponent -= 1
  }

  "{digits / 1000}.{(digits % 1000).zero_pad(3)}e{exponent}"
}
