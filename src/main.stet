// faint --area CM2 --min-altitude KM [--confidence P] [--measure-background]
//       [--alias OTHER=NAME]... [FILE]
//
// Reads a flight's observing segments, and prints each target's brightness limits.
import cli
import io
import system
import ./aliases
import ./flight_log
import ./outcomes { Method }
import ./report
import ./segments { Kilometers }
import ./typed_confidence

type Area = F64 where 0.0 < it <= F64.max_value(), "has to be above 0"

// Prints Feldman-Cousins brightness limits for each target of a balloon flight. FILE, or else
// standard input, is CSV with the columns target, segment, altitude_km, health (good or bad),
// seconds, counts, background and transmission. With --measure-background, it has pointing (on or
// off) in place of background.
data Options {
  file: cli.File?,
  area: Area,                // the telescope's effective area, in cm²
  min_altitude: Kilometers,  // leave out segments below this altitude
  confidence: Text?,         // the confidence level (0.9 by default)
  measure_background: Bool,  // take the background from the segments that point off source
  aliases: List<Text>,       // count target OTHER as part of target NAME
}

Options is cli.Cli {
  file as "FILE",
  area as "--area CM2",
  min_altitude as "--min-altitude KM",
  confidence as "--confidence P",
  aliases as "--alias OTHER=NAME"
}

type Failure = bad_option(Text) | bad_data(Text) | read_failed(Text) | write_failed(Text)

fn run(options: Options) {
  // The report is for the segments that were read, and the options that were given.
  claim before flight_log.parse(_, min_km, mode, _) {
    identical(min_km, options.min_altitude) and (mode == :nodding) == options.measure_background
  }

  claim before flight_log.parse(_, _, _, given) {
    aliases.parse(options.aliases) returns parsed and identical(given, parsed)
  }

  claim before report.write(given, method) {
    last flight_log.parse returned parsed
      and identical(given, parsed)
      and typed_confidence.parse(options.confidence else "0.9") returns confidence
      and identical(method, Method {
        min_altitude_km: options.min_altitude,
        area_cm2: options.area,
        confidence,
        mode: if options.measure_background { :nodding } else { :staring },
      })
  }

  claim if succeeds {
    last report.write returned output and io.printed() == output.bytes
  }

  claim if fails :bad_data(_) { io.with_stdout never called }

  // A wrong alias is refused whatever the file holds.
  claim if aliases.parse failed _ {
    fails :bad_option(_) and io.reader_or_stdin never called and io.with_stdout never called
  }

  confidence = typed_confidence.parse(options.confidence else "0.9") catch e {
    fail Failure.bad_option("--confidence: {e.reason()} (see --help)")
  }

  known_as = aliases.parse(options.aliases) catch e {
    fail Failure.bad_option("--alias: {e} (see --help)")
  }

  input = io.reader_or_stdin(options.file?.path()).read_all() catch e {
    fail Failure.read_failed("{e}")
  }

  text = input.utf8() else fail Failure.bad_data("the input isn't UTF-8")
  method = Method {
    min_altitude_km: options.min_altitude,
    area_cm2: options.area,
    confidence,
    mode: if options.measure_background { :nodding } else { :staring },
  }

  output = report.write(
    flight_log.parse(text, method.min_altitude_km, method.mode, known_as),
    method,
  ) catch e {
    fail Failure.bad_data("{e}")
  }

  io.with_stdout(add => add(output)) catch e {
    fail Failure.write_failed("the output is incomplete: {e}")
  }
}

fn report_error(exit_code: u8, message: Str) -> u8 {
  io.report(exit_code, "faint: {system.unquoted_line(message)}")
}

fn main() -> u8 {
  options = cli.read<Options>("faint") catch e { return cli.report(e) }
  run(options) catch failure {
    return match failure {
      :bad_option(message) => report_error(2, message)
      :bad_data(message) => report_error(1, message)
      :read_failed(message) => report_error(2, message)
      :write_failed(message) => report_error(3, message)
    }
  }

  0
}
