// What each command should print, by the slow model. Like it, this calls none of the program's
// code. A line has one space between its words, so the widths of the columns are left to the
// examples.
import ./model { Station, certain, date_of, outcomes_on, risk_on }

pub fn lines_of(output: Str) -> List<Text> {
  output.lines().map(line => line.words().list().join(" "))
}

// Prints a number of 256ths, which 8 places are enough to hold.
fn figure(amount: Int, places: Int, is_exact: Bool) -> Text {
  shown = if is_exact { 8 } else { places }
  one = 10.pow(shown)
  units = (amount * one).ceil_div(certain)
  text = "{units / one}.{(units % one).zero_pad(shown)}"
  if is_exact { text.without_trailing_zeros() } else { text }
}

fn percent(chance: Int, is_exact: Bool) -> Text { "{figure(100 * chance, 6, is_exact)}%" }

fn span(first: Int, last: Int) -> Text {
  if first == last { "{date_of(first)}" } else { "{date_of(first)} to {date_of(last)}" }
}

fn away_on(stations: [Station], day: Int) -> Text {
  var names = List<Text>()
  for at, station in stations {
    if station.is_away(day) { names.push("U{at}") }
  }

  if names.is_empty() { "none" } else { names.join(", ") }
}

fn heading(stations: [Station], days: [Int]) -> Text {
  "{span(days[0], days[days.size - 1])}, under maintenance: {away_on(stations, days[0])}"
}

// Lists the days of each table. A new one begins on a Monday, or when a station leaves or returns.
fn tables(stations: [Station], first: Int, count: Int) -> List<List<Int>> {
  var parts = List<List<Int>>()
  for day in first..first + count {
    if day % 7 == 0 or away_on(stations, day) != away_on(stations, day - 1) { parts.push([]) }
    parts[parts.size - 1].push(day)
  }

  parts
}

pub fn capacity(stations: [Station], day: Int, is_exact: Bool) -> List<Text> {
  var lines = List<Text>()
  for days in tables(stations, day - day % 7, 7) {
    if not lines.is_empty() { lines.push("") }
    lines.push(heading(stations, days))
    lines.push("Available MW Chance Chance of less")
    outcomes = outcomes_on(stations, days[0])
    for power in 0..=240 by 10 {
      chance = outcomes.filter(outcome => outcome.0 == power).sum(outcome => outcome.1)
      less = outcomes.filter(outcome => outcome.0 < power).sum(outcome => outcome.1)
      if chance > 0 {
        lines.push("{power} {percent(chance, is_exact)} {percent(less, is_exact)}")
      }
    }

    lines.push("Total {percent(certain, is_exact)}")
  }

  lines
}

fn risk_of(stations: [Station], peaks: [Int?], day: Int) -> (Int, Int) {
  risk_on(stations, day, peaks[day] else panic("the day has a forecast"))
}

fn day_lines(stations: [Station], peaks: [Int?], days: [Int], is_exact: Bool) -> List<Text> {
  var lines: List<Text> = ["Date Peak MW Shortfall chance Expected missing MW"]
  for day in days {
    peak = peaks[day] else panic("the day has a forecast")
    (chance, missing) = risk_on(stations, day, peak)
    lines.push("{date_of(day)} {peak} {percent(chance, is_exact)} {figure(missing, 3, is_exact)}")
  }

  lines
}

pub fn daily_risks(stations: [Station], peaks: [Int?], is_exact: Bool) -> List<Text> {
  var lines = List<Text>(), chances = 0, count = 0
  for part in tables(stations, 0, peaks.size) {
    days = part.filter(day => peaks[day] is not none)
    if days.is_empty() { continue }
    lines.push(heading(stations, days))
    lines.append(day_lines(stations, peaks, days, is_exact))
    lines.push("")
    chances += days.sum(day => risk_of(stations, peaks, day).0)
    count += days.size
  }

  lines.push("Expected days of shortfall: {figure(chances, 8, is_exact)} of {count}")
  lines
}
