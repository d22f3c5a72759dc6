// The command. This is the only module that touches files or the terminal.
import cli
import io
import system
import ./chart { chart }
import ./election { Election }
import ./input/reports { parse_reports }
import ./input/sheet { Invalid }
import ./input/stations { parse_stations }
import ./race { Race }
import ./repeats { without_repeats }
import ./standing { Places }
import ./summary { summary }
import ./timeline { replay }

// Charts an election count: each candidate's possible share, and when a result became certain.
data Options {
  stations: cli.File,  // CSV with the columns station, region and registered
  reports: cli.File,   // CSV with the columns time, station and one for each candidate
  out: cli.File?,      // save the SVG here instead of printing it
  places: Places?,     // say who goes through to a runoff with N places
}

Options is cli.Cli {
  stations as "STATIONS", reports as "REPORTS", out as "-o --out", places as "--places N"
}

data Failure { exit_code: u8, message: Text }

fn mistake_in(file: cli.File, mistake: Invalid) -> Failure {
  Failure { exit_code: 1, message: "{file}: {mistake.message}" }
}

fn read_text(file: cli.File) -> Text {
  io.read_text(file.path()) catch e { fail Failure { exit_code: 2, message: "{e}" } }
}

fn read_election(options: Options) -> Election {
  stations = read_text(options.stations)
  register = parse_stations(stations) catch e { fail mistake_in(options.stations, e) }
  reports = read_text(options.reports)
  parse_reports(reports, register) catch e { fail mistake_in(options.reports, e) }
}

fn write_chart(options: Options, picture: Str) {
  if options.out is some(out) {
    for source in [options.stations, options.reports] {
      if io.is_same_file(out.path(), source.path()) {
        fail Failure { exit_code: 2, message: "--out would overwrite {source}" }
      }
    }
  }

  io.save_or_print(options.out?.path(), add => add(picture))
}

fn run(options: Options) {
  phoned_in = read_election(options)
  election = without_repeats(phoned_in)
  timeline = replay(election)
  race = options.places.map(places => Race(timeline, places))
  write_chart(options, chart(election, timeline, race)) catch io.Error(e) {
    fail Failure { exit_code: 3, message: "the chart wasn't written: {e}" }
  }

  ignored = phoned_in.reports.size - election.reports.size
  io.print_error(summary(election, timeline, race, ignored))
}

fn main() -> u8 {
  options = cli.read<Options>("vote-bands") catch e { return cli.report(e) }
  run(options) catch failure {
    return io.report(failure.exit_code, "vote-bands: {system.unquoted_line(failure.message)}")
  }

  0
}
