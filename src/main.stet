// The command line: reads the files, and prints a report.
import cli
import io
import system
import time { Date, epoch_day }
import ./csv_file { Mistake }
import ./figures { Precision }
import ./fleet { Unit }
import ./forecast { Peak }
import ./input
import ./limits { DailyLimits }
import ./periods { Period, calendar, covers }
import ./plan
import ./quantities { Percent }
import ./report
import ./request { Count, Length, Request }

// Works out the chance of a generation shortfall. FOLDER holds units.csv, outages.csv and
// peaks.csv, and for a plan, requests.csv.
data Options {
  exact: Bool,  // print every digit, instead of rounding up
  command: Command,
}

type Command =
  | capacity(folder: cli.File, date: Date)  // print the capacity table for the week that has DATE
  | days(folder: cli.File)  // print each day's shortfall chance and expected missing power
  | request(folder: cli.File, unit: Text, Terms)  // find the least risky window to take UNIT out
  | plan(folder: cli.File, PlanTerms)  // find a window for each row of requests.csv, in order

data Terms {
  limit: Text,    // the highest shortfall chance to allow on any day, in percent
  weeks: Count?,  // how many weeks the unit will be out, from a Monday (1 by default)
  days: Count?,   // or else how many days it will be out, from any weekday
  from: Date?,    // the earliest day that it may be out
  until: Date?,   // the latest day that it may be out
}

data PlanTerms {
  limit: Text,  // the highest daily shortfall chance, in percent, for a row with no limit_percent
}

Options is cli.Cli { command as "COMMAND" }
PlanTerms is cli.Cli { limit as "--limit PERCENT" }

Terms is cli.Cli {
  limit as "--limit PERCENT", from as "--from DATE", until as "--until DATE"
}

// The message is for the user.
data BadInput { message: Text }

fn read_file<T: Owned>(folder: Path, name: Str, parse: fn(Str) -> T fails Mistake) -> T {
  text = io.read_text("{folder}/{name}") catch e { fail BadInput { message: e.unquoted() } }
  parse(text) catch e { fail BadInput { message: "{name}: {e.message}" } }
}

fn read_fleet(folder: Path) -> List<Unit> {
  units = read_file(folder, "units.csv", input.read_units)
  read_file(folder, "outages.csv", text => input.with_outages(units, text))
}

fn read_forecast(folder: Path) -> List<Peak> { read_file(folder, "peaks.csv", input.read_peaks) }

data Output { text: Text, exit_code: u8 = 0 }

fn run(options: Options) -> Output {
  precision: Precision = if options.exact { :exact } else { :rounded_up }
  match options.command {
    :capacity(folder, date) => Output {
      text: report.week_tables(read_fleet(folder.path()), date, precision),
    }
    :days(folder) => {
      units = read_fleet(folder.path())
      outlook = forecast.assess(units, read_forecast(folder.path()))
      Output { text: report.daily_risks(units, outlook, precision) }
    }
    :request(folder, name, terms) => run_request(folder.path(), name, terms, precision)
    :plan(folder, terms) => run_plan(folder.path(), read_limit(terms.limit), precision)
  }
}

fn run_request(folder: Path, name: Str, terms: Terms, precision: Precision) -> Output {
  asked = terms.request()
  units = read_fleet(folder)
  at = fleet.find_unit(units, name) else fail BadInput { message: "no unit is named \"{name}\"" }
  decision = request.decide(units, at, read_forecast(folder), asked)
  Output {
    text: report.answer(units[at], asked, decision, precision),
    exit_code: if decision.approved is none { 1 } else { 0 },
  }
}

fn run_plan(folder: Path, plan_limit: Percent, precision: Precision) -> Output {
  units = read_fleet(folder)
  peaks = read_forecast(folder)
  entries = read_file(folder, "requests.csv", text => input.read_requests(units, text))
  made = plan.make(units, peaks, entries, plan_limit)
  Output {
    text: report.season(made, precision),
    exit_code: if made.answers.all(answer => answer.outcome is :approved(_)) { 0 } else { 1 },
  }
}

fn read_limit(text: Str) -> Percent {
  quantities.read_percent(text)
    else fail BadInput { message: "--limit has to be a percentage from 0 to 100, such as 0.5%" }
}

fn Terms.request(self) -> Request {
  // The request is judged by the length and the limit that were asked for.
  claim if succeeds {
    quantities.read_percent(@limit) == result.limits.own
      and result.limits.caps.is_empty()
      and match result.length {
        :weeks(count) => count == (@weeks else 1) and @days is none
        :days(count) => count == @days and @weeks is none
      }
  }

  // The allowed dates are just those from --from to --until, both included.
  claim if succeeds {
    every date: Date {
      covers(result.allowed, date)
        == ((if @from is some(first) { epoch_day(first) <= epoch_day(date) })
          and (if @until is some(last) { epoch_day(date) <= epoch_day(last) }))
    }
  }

  limits = DailyLimits { own: read_limit(@limit) }
  allowed = Period { first: @from else calendar.first, last: @until else calendar.last }
  if allowed.last < allowed.first { fail BadInput { message: "--until is before --from" } }
  if @days is not none and @weeks is not none {
    fail BadInput { message: "give --days or --weeks, but not both" }
  }

  length: Length = if @days is some(count) { :days(count) } else { :weeks(@weeks else 1) }
  Request { length, allowed, limits }
}

fn main() -> u8 {
  options = cli.read<Options>("shortfall", reject_repeats: true) catch e { return cli.report(e) }
  output = run(options) catch e {
    return io.report(2, "shortfall: {system.unquoted_line(e.message)}")
  }

  io.with_stdout(add => add(output.text)) catch e {
    return io.report(3, "shortfall: output was lost: {e}")
  }

  output.exit_code
}
