// The command: reads the files, and prints the report. No other module uses a port.
import cli
import io
import system
import ./analysis { Logbook, Session }
import ./criteria { Criteria }
import ./logs
import ./report
import ./road
import ./setups
import ./sheet { Mistake }

type LogFiles = List<cli.File> where it.size > 0

// Finds the clean coasts in a solar car's test logs, and estimates each setup's drag.
data Options {
  logs: LogFiles,    // CSV with the columns time, channel and value
  road: cli.File,    // CSV with the columns section, elevation, and position or coordinates
  setups: cli.File,  // CSV with the columns setup and mass
  criteria: Criteria,
}

Options is cli.Cli { logs as "LOG" }

type BadInput { message: Text }

// Reads and parses a file, and puts its name in any failure.
fn load<T: Owned>(file: cli.File, parse: fn(Str) -> T fails Mistake) -> T {
  text = io.read_text(file.path()) catch e { fail BadInput { message: "{e.unquoted()}" } }
  parse(text) catch mistake {
    place = if mistake.line is some(line) { "{file.text()}:{line}" } else { "{file.text()}" }
    fail BadInput { message: "{place}: {mistake.message}" }
  }
}

fn analyse(options: Options) -> Text {
  sections = load(options.road, text => road.parse(text))
  known_setups = load(options.setups, text => setups.parse(text))
  var logbook = Logbook()
  for file in options.logs {
    log = load(file, text => logs.parse(text, known_setups))
    logbook.add(Session(file.text(), log, sections, options.criteria)) catch repeat {
      fail BadInput { message: "{file.text()}: repeats a coast from {repeat.original}" }
    }
  }

  findings = known_setups.map(setup => analysis.assess(setup, logbook, options.criteria))
  report.render(logbook, findings, options.criteria)
}

fn main() -> u8 {
  options = cli.read<Options>("coasts") catch e { return cli.report(e) }
  output = analyse(options) catch e {
    return io.report(2, "coasts: {system.unquoted_line(e.message)}")
  }

  io.with_stdout(add => add(output)) catch e {
    return io.report(3, "coasts: the output is incomplete: {e}")
  }

  0
}
