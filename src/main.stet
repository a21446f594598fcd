// The command line: reads the files, and prints a report.
import cli
import io
import system
import time { Date }
import ./figures { Precision }
import ./fleet { Unit }
import ./forecast { Peak }
import ./input
import ./report

// Works out the chance of a generation shortfall. FOLDER holds units.csv, outages.csv and
// peaks.csv.
data Options {
  exact: Bool,  // print every digit, instead of rounding up
  command: Command,
}

type Command =
  | capacity(folder: cli.File, date: Date)  // print the capacity table for the week that has DATE
  | days(folder: cli.File)  // print each day's shortfall chance and expected missing power

Options is cli.Cli { command as "COMMAND" }

// The message is for the user.
data BadInput { message: Text }

fn read_file<T: Owned>(folder: Path, name: Str, parse: fn(Str) -> T fails input.Mistake) -> T {
  text = io.read_text("{folder}/{name}") catch e { fail BadInput { message: e.unquoted() } }
  parse(text) catch e { fail BadInput { message: "{name}: {e.message}" } }
}

fn read_fleet(folder: Path) -> List<Unit> {
  units = read_file(folder, "units.csv", input.read_units)
  read_file(folder, "outages.csv", text => input.with_outages(units, text))
}

fn read_forecast(folder: Path) -> List<Peak> { read_file(folder, "peaks.csv", input.read_peaks) }

fn run(options: Options) -> Text {
  precision: Precision = if options.exact { :exact } else { :rounded_up }
  match options.command {
    :capacity(folder, date) => report.week_tables(read_fleet(folder.path()), date, precision)
    :days(folder) => {
      units = read_fleet(folder.path())
      report.daily_risks(units, forecast.assess(units, read_forecast(folder.path())), precision)
    }
  }
}

fn main() -> u8 {
  options = cli.read<Options>("shortfall", reject_repeats: true) catch e { return cli.report(e) }
  output = run(options) catch e {
    return io.report(2, "shortfall: {system.unquoted_line(e.message)}")
  }

  io.with_stdout(add => add(output)) catch e {
    return io.report(3, "shortfall: output was lost: {e}")
  }

  0
}
