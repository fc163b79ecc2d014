// Whole reports for small generated flights.
import server/scenarios { run_command }
import ./main { run_on, with_tool }
import ./model
import ./samples { header }
import ./sheets { refused_for_open_quote }

type Star = vela | crab
type Height = below | at_minimum | above
type Few = Int where 0 <= it <= 6
type Quarters = Int where 0 <= it <= 4

data Observation {
  star: Star,
  height: Height,
  is_healthy: Bool,
  minutes: u8,
  counts: Few,
  background: Quarters,
  transmission: Quarters,
}

type Flight = List<Observation> where 1 <= it.size <= 5

fn Observation.is_usable(self) -> Bool { @is_healthy and @height != :below }
fn Observation.seconds(self) -> Int { 60 * Int(@minutes) + 1 }

fn Observation.measured(self) -> Text {
  "{@seconds()},{@counts},{F64(@background) / 4.0},{F64(@transmission) / 4.0}"
}

fn Observation.row(self, name: Int, measured: Str) -> Text {
  altitude = ["34.99", "35", "41"][Int(@height)]
  health = if @is_healthy { "good" } else { "bad" }
  "{@star.name},s{name},{altitude},{health},{measured}\n"
}

type Cell = empty | whole(Int) | float(F64) | quoted(Text)

fn Cell.typed(self) -> Text {
  match self {
    :empty => ""
    :whole(number) => "{number}"
    :float(number) => "{number}"
    :quoted(text) => "\"" + text.replace("\"", "\"\"") + "\""
  }
}

test "nothing that a left-out segment measured changes the output, if it stays on its line" (
  observations: Flight,
  other_cells: [[Cell; 4]; 5],
) with scenarios {
  set_time_limit(120s)
  var seen = "", imagined = List<Text>()
  for index, observation in observations {
    own = observation.measured()
    other = other_cells[index].map(cell => cell.typed()).join(",")
    seen.add(observation.row(index, own))
    imagined.push(observation.row(index, if observation.is_usable() { own } else { other }))
  }

  with_tool(() => {
    outcome = run_on(seen)
    expect outcome.exit_code == 0
    expect run_on(imagined.join("")) == match imagined.find_where(row => row.count("\n") > 1) {
      some(index) => refused_for_open_quote(index + 2)
      none => outcome
    }
  })
}

// Returns the numbers on the line that has this label. An upper limit starts at 0.
fn numbers_in(block: Str, label: Str) -> List<F64> {
  line = block.lines().first_where(line => line.starts_with("  {label} ")) else return []
  line.replace("at most", "0").words().filter_map(word => word.to_float())
}

fn expect_limits(block: Str, counts: Int, background: F64, cm2_seconds: F64, confidence: F64) {
  [lower, upper] = numbers_in(block, "signal") else panic("no interval in {block}")
  expect block.contains("at most") == (lower == 0.0)
  expect lower == 0.0 or not model.accepted(lower, background, confidence).has(counts)
  expect not model.accepted(upper, background, confidence).has(counts)
  expect model.accepted(upper - 0.005, background, confidence).has(counts)
  expect model.accepted(lower + 0.005, background, confidence).has(counts)
    or (lower == 0.0 and model.accepted(0.0, background, confidence).has(counts))

  // Four digits, rounded outward. The last factor only allows for this test's own rounding.
  [faintest, brightest] = numbers_in(block, "brightness") else panic("no brightness in {block}")
  expect lower * 0.999 <= faintest * cm2_seconds <= lower * (1.0 + 1e-14)
  expect upper * 1.001 >= brightest * cm2_seconds >= upper * (1.0 - 1e-14)
}

// Expects just the right cautions after the sensitivity, which are worked out from what's printed.
fn expect_cautions(block: Str, observations: Flight, star: Star) {
  var expected = List<Text>()
  for index, observation in observations {
    if observation.star == star and observation.is_usable() and observation.transmission == 0 {
      expected.push("s{index} is used, but lets no light through")
    }
  }

  if 2.0 * numbers_in(block, "signal")[1] < numbers_in(block.replace("(", ""), "sensitivity")[1] {
    expected.push("the limit is under half the sensitivity, so quote both")
  }

  expect block.count("caution") == expected.size
  expect block.trim_end()
    .ends_with(" photons)" + expected.map(text => "\n  caution      {text}").join(""))
}

test "each target's limits and cautions are the model's, for its own usable segments" (
  observations: Flight,
  area: u16,
  is_strict: Bool,
) with scenarios {
  set_time_limit(120s)
  area_cm2 = (F64(area) + 1.0) / 8.0
  confidence = if is_strict { 0.95 } else { 0.6827 }
  var input = "{header}"
  for index, observation in observations {
    input.add(observation.row(index, observation.measured()))
  }

  with_tool(() => {
    outcome =
      run_command("--area {area_cm2} --min-altitude 35 --confidence {confidence}", input: input)
    expect outcome.exit_code == 0
    blocks = outcome.stdout.split_text("\n\n").list()[1..]
    stars = observations.group_by(observation => observation.star).entry_list()
    expect blocks.size == stars.size
    for index, star in stars {
      block = blocks[index]
      usable = star.value.filter(observation => observation.is_usable())
      expect block.starts_with("{star.key.name}\n")
      expect numbers_in(block, "segments") == [F64(usable.size), F64(star.value.size)]
      expect block.count("left out") == star.value.size - usable.size

      counts = usable.sum(observation => Int(observation.counts))
      background = F64(usable.sum(observation => Int(observation.background))) / 4.0
      light = usable.sum(observation => observation.seconds() * observation.transmission)
      expect usable.is_empty() or numbers_in(block, "photons") == [F64(counts), background]
      expect block.contains("no limit") == (light == 0)
      if light > 0 {
        expect_limits(block, counts, background, area_cm2 * F64(light) / 4.0, confidence)
        expect_cautions(block, observations, star.key)
      } else {
        expect not block.contains("caution")
      }
    }
  })
}
