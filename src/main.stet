// The command: reads the files, and prints the report. No other module uses a port.
import cli
import io
import system
import ./criteria { Criteria }
import ./findings { assess }
import ./logbook { Logbook }
import ./logs
import ./report
import ./road { Road }
import ./route { Route }
import ./sessions { Session }
import ./setups
import ./sheet { Mistake }

type LogFiles = List<cli.File> where it.size > 0

// Finds the clean coasts in a solar car's test logs, and estimates each setup's drag.
data Options {
  logs: LogFiles,    // CSV with the columns time, channel and value
  road: cli.File,    // CSV with the columns section, elevation, and position or coordinates
  setups: cli.File,  // CSV with the columns setup and mass
  // treat a lone wild reading as missing, unless it's power or braking in a coast
  drop_spikes: Bool,
  criteria: Criteria,
}

Options is cli.Cli { logs as "LOG" }

type BadInput { message: Text }

// Puts the file's name in any failure to parse it.
fn in_file<T: Owned>(file: cli.File, parse: fn() -> T fails Mistake) -> T {
  parse() catch mistake {
    place = if mistake.line is some(line) { "{file.text()}:{line}" } else { "{file.text()}" }
    fail BadInput { message: "{place}: {mistake.message}" }
  }
}

fn load<T: Owned>(file: cli.File, parse: fn(Str) -> T fails Mistake) -> T {
  text = io.read_text(file.path()) catch e { fail BadInput { message: "{e.unquoted()}" } }
  in_file(file, () => parse(text))
}

// A road's coordinates aren't checked until a log of fixes needs them.
fn route_for(log_file: cli.File, road_file: cli.File, surveyed: Road) -> Frozen<Route> {
  route = in_file(road_file, () => Route(surveyed)) else {
    lack = "its fixes need rows with latitude and longitude in {road_file.text()}"
    fail BadInput { message: "{log_file.text()}: {lack}" }
  }

  Frozen.of(route)
}

fn analyse(options: Options) -> Text {
  claim if not options.drop_spikes { Session.without_spikes never called }

  surveyed = load(options.road, text => road.parse(text))
  known_setups = load(options.setups, text => setups.parse(text))
  var logbook = Logbook(), known_route: Frozen<Route>? = none
  for file in options.logs {
    var log = load(file, text => logs.parse(text, known_setups))
    if not log.fixes.is_empty() {
      route = known_route else route_for(file, options.road, surveyed)
      log.place_fixes(route)
      known_route = route
    }

    session = if options.drop_spikes {
      Session.without_spikes(file.text(), log, surveyed.sections, options.criteria)
    } else {
      Session(file.text(), log, surveyed.sections, options.criteria)
    }

    logbook.add(session) catch repeat {
      fail BadInput { message: "{file.text()}: repeats a coast from {repeat.original}" }
    }
  }

  findings = known_setups.map(setup => assess(setup, logbook, options.criteria))
  report.render(logbook, findings, options.criteria)
}

fn main() -> u8 {
  options = cli.read<Options>("coasts") catch e { return cli.report(e) }
  output = analyse(options) catch e {
    return io.report(2, "coasts: {system.unquoted_line(e.message)}")
  }

  io.with_stdout(add => add(output)) catch e {
    return io.report(3, "coasts: the output is incomplete: {e}")
  }

  0
}
