// What each command should print, by the slow model. Like it, this calls none of the program's
// code. A line has one space between its words, so the widths of the columns are left to the
// examples.
import ./model { Sixteenths, Station, certain, date_of, outcomes_on, risk_on }

pub fn lines_of(output: Str) -> List<Text> {
  output.lines().map(line => line.words().list().join(" "))
}

// Prints a number of 256ths, which 8 places are enough to hold.
pub fn figure(amount: Int, places: Int, is_exact: Bool) -> Text {
  shown = if is_exact { 8 } else { places }
  one = 10.pow(shown)
  units = (amount * one).ceil_div(certain)
  text = "{units / one}.{(units % one).zero_pad(shown)}"
  if is_exact { text.without_trailing_zeros() } else { text }
}

pub fn percent(chance: Int, is_exact: Bool) -> Text { "{figure(100 * chance, 6, is_exact)}%" }

pub fn span(first: Int, last: Int) -> Text {
  if first == last { "{date_of(first)}" } else { "{date_of(first)} to {date_of(last)}" }
}

fn away_on(stations: [Station], day: Int) -> Text {
  var names = List<Text>()
  for at, station in stations {
    if station.is_away(day) { names.push("U{at}") }
  }

  if names.is_empty() { "none" } else { names.join(", ") }
}

fn heading(stations: [Station], days: [Int]) -> Text {
  "{span(days[0], days[days.size - 1])}, under maintenance: {away_on(stations, days[0])}"
}

// Lists the days of each table. A new one begins on a Monday, or when a station leaves or returns.
fn tables(stations: [Station], first: Int, count: Int) -> List<List<Int>> {
  var parts = List<List<Int>>()
  for day in first..first + count {
    if day % 7 == 0 or away_on(stations, day) != away_on(stations, day - 1) { parts.push([]) }
    parts[parts.size - 1].push(day)
  }

  parts
}

pub fn capacity(stations: [Station], day: Int, is_exact: Bool) -> List<Text> {
  var lines = List<Text>()
  for days in tables(stations, day - day % 7, 7) {
    if not lines.is_empty() { lines.push("") }
    lines.push(heading(stations, days))
    lines.push("Available MW Chance Chance of less")
    outcomes = outcomes_on(stations, days[0])
    for power in 0..=240 by 10 {
      chance = outcomes.filter(outcome => outcome.0 == power).sum(outcome => outcome.1)
      less = outcomes.filter(outcome => outcome.0 < power).sum(outcome => outcome.1)
      if chance > 0 {
        lines.push("{power} {percent(chance, is_exact)} {percent(less, is_exact)}")
      }
    }

    lines.push("Total {percent(certain, is_exact)}")
  }

  lines
}

fn risk_of(stations: [Station], peaks: [Int?], day: Int) -> (Int, Int) {
  risk_on(stations, day, peaks[day] else panic("the day has a forecast"))
}

pub fn day_lines(stations: [Station], peaks: [Int?], days: [Int], is_exact: Bool) -> List<Text> {
  var lines: List<Text> = ["Date Peak MW Shortfall chance Expected missing MW"]
  for day in days {
    peak = peaks[day] else panic("the day has a forecast")
    (chance, missing) = risk_on(stations, day, peak)
    lines.push("{date_of(day)} {peak} {percent(chance, is_exact)} {figure(missing, 3, is_exact)}")
  }

  lines
}

pub fn daily_risks(stations: [Station], peaks: [Int?], is_exact: Bool) -> List<Text> {
  var lines = List<Text>(), chances = 0, count = 0
  for part in tables(stations, 0, peaks.size) {
    days = part.filter(day => peaks[day] is not none)
    if days.is_empty() { continue }
    lines.push(heading(stations, days))
    lines.append(day_lines(stations, peaks, days, is_exact))
    lines.push("")
    chances += days.sum(day => risk_of(stations, peaks, day).0)
    count += days.size
  }

  lines.push("Expected days of shortfall: {figure(chances, 8, is_exact)} of {count}")
  lines
}

type Weeks = Int where 1 <= it <= 3
type Days = Int where 1 <= it <= 15
pub type Length = weeks(Weeks) | days(Days)

// These run from a little before the forecast to a little after it.
type EarlyDay = Int where -1 <= it <= 15
type LateDay = Int where 12 <= it <= 28

pub data Asked { limit: Sixteenths, length: Length, from: EarlyDay?, until: LateDay? }

fn Asked.limit_text(self) -> Text { percent(16 * @limit, true) }

pub fn Asked.options(self) -> Text {
  var text = "--limit {@limit_text()}"
  match @length {
    :weeks(count) => if count > 1 { text.add(" --weeks {count}") }
    :days(count) => text.add(" --days {count}")
  }

  if @from is some(day) { text.add(" --from {date_of(day)}") }
  if @until is some(day) { text.add(" --until {date_of(day)}") }
  text
}

// Returns the lines and the exit code of a request for `stations[at]`.
pub fn answer(
  stations: [Station],
  at: Int,
  peaks: [Int?],
  asked: Asked,
  is_exact: Bool,
) -> (List<Text>, u8) {
  others = stations[..at] + stations[at + 1..]
  (count, noun, step, weekday) = match asked.length {
    :weeks(weeks) => (Int(weeks), "week", 7, " from a Monday")
    :days(days) => (Int(days), "day", 1, "")
  }

  length = if count == 1 { "1 {noun}" } else { "{count} {noun}s" }
  var lines: List<Text> = [
    "Request: U{at} out for {length}, with a risk limit of {asked.limit_text()} a day",
    "",
  ]

  last_forecast = peaks.find_last_where(peak => peak is not none) else panic("there's a peak")
  (earliest, latest) = (asked.from else 0, min(asked.until else last_forecast, last_forecast))
  var windows = List<Text>()
  for start in 0..peaks.size by step {
    days = days_from(start, count * step)
    if peaks[start] is not none and days.all(day => earliest <= day <= latest) {
      windows.push(window_line(stations[at], others, peaks, days, 16 * asked.limit, is_exact))
    }
  }

  if windows.is_empty() {
    lines.push("Refused: the forecast doesn't cover {length}{weekday}, within the dates allowed")
    return (lines, 1)
  }

  lines.push("Window Worst day Expected days short Verdict")
  lines.append(windows)
  lines.push("")

  allowed =
    List.filled_by(peaks.size, day => if earliest <= day <= latest { peaks[day] } else { none })
  start = model.best_start(
    stations[at],
    others,
    allowed,
    count * step,
    step,
    16 * asked.limit,
  ) else {
    lines.push("Refused: no window is permitted")
    return (lines, 1)
  }

  days = days_from(start, count * step)
  lines.append(["Approved: {span(start, days[days.size - 1])}", "", "With U{at} out:"])
  (lines + day_lines(others, peaks, days, is_exact), 0)
}

pub fn days_from(start: Int, count: Int) -> List<Int> { List.filled_by(count, day => start + day) }

// `limit` is in 256ths.
fn window_line(
  asking: Station,
  others: [Station],
  peaks: [Int?],
  days: [Int],
  limit: Int,
  is_exact: Bool,
) -> Text {
  period = span(days[0], days[days.size - 1])
  if days.first_where(day => peaks[day] is none) is some(gap) {
    return "{period} - - no forecast for {date_of(gap)}"
  }

  chances = days.map(day => risk_of(others, peaks, day).0)
  verdict = if days.first_where(day => asking.is_away(day)) is some(clash) {
    "already out on {date_of(clash)}"
  } else if chances.find_where(chance => chance > limit) is some(risky) {
    "over the limit on {date_of(days[risky])}"
  } else {
    Text("permitted")
  }

  worst = chances.max() else panic("a window has days")
  "{period} {percent(worst, is_exact)} {figure(chances.sum(), 8, is_exact)} {verdict}"
}
