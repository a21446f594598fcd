// What plan should print, by the rules in README.md. It calls none of the program's code.
import ./model { Sixteenths, Station, date_of, risk_on }
import ./model_output { day_lines, days_from, figure, percent, span }

type Days = Int where 1 <= it <= 6

// These run from a little before the forecast to a little after it.
type AnyDay = Int where -1 <= it <= 28

// One row of requests.csv. Its dates are put in order before they're used.
pub data Row { position: u8, days: Days, dates: (AnyDay?, AnyDay?), limit: Sixteenths? }

fn Row.unit(self, stations: [Station]) -> Int { Int(@position) % stations.size }

// In 256ths.
fn Row.limit_or(self, plan_limit: Int) -> Int {
  if @limit is some(own) { 16 * own } else { plan_limit }
}

fn Row.limit_cell(self) -> Text {
  if @limit is some(own) { percent(16 * own, true) } else { "" }
}

fn Row.ordered_dates(self) -> (AnyDay?, AnyDay?) {
  if @dates is (some(first), some(last)) and last < first { (last, first) } else { @dates }
}

fn date_cell(day: AnyDay?) -> Text {
  if day is some(given) { "{date_of(given)}" } else { "" }
}

pub fn request_rows(stations: [Station], rows: [Row], has_limits: Bool) -> Text {
  rows
    .map(row => {
      (earliest, latest) = row.ordered_dates()
      last = if has_limits { ",{row.limit_cell()}" } else { "" }
      "u{row.unit(stations)},{row.days},{date_cell(earliest)},{date_cell(latest)}{last}\n"
    })
    .join("")
}

// `taken` has the station and the day for each day of an approved window, and `promised` has the
// day and that request's limit.
data Grid {
  stations: List<Station>,
  peaks: List<Int?>,
  taken: List<(Int, Int)> = [],
  promised: List<(Int, Int)> = [],
}

fn Grid.is_out(self, at: Int, day: Int) -> Bool {
  @stations[at].is_away(day) or @taken.has((at, day))
}

fn Grid.peak(self, day: Int) -> Int { @peaks[day] else panic("the day has a forecast") }

fn Grid.with_out(self, at: Int, days: [Int]) -> Grid {
  Grid { ..self, taken: @taken + days.map(day => (at, day)) }
}

fn Grid.running(self, day: Int) -> List<Station> {
  var running = List<Station>()
  for at, station in @stations {
    if not @is_out(at, day) { running.push(station) }
  }

  running
}

fn Grid.risk(self, day: Int) -> (Int, Int) { risk_on(@running(day), day, @peak(day)) }
fn Grid.chances(self, days: [Int]) -> List<Int> { days.map(day => @risk(day).0) }
fn Grid.worst(self, days: [Int]) -> Int { @chances(days).max() else panic("a window has days") }

fn Grid.rank(self, days: [Int]) -> (Int, Int, Int) {
  (@chances(days).sum(), days.sum(day => @risk(day).1), days[0])
}

// Each day and limit that a new window has to meet.
fn Grid.conditions(self, days: [Int], limit: Int) -> List<(Int, Int)> {
  days.map(day => (day, limit)) + @promised.filter(promise => days.has(promise.0))
}

fn Grid.need(self, days: [Int], limit: Int) -> Int {
  @conditions(days, limit)
      .map(((day, most)) => model.need(@running(day), day, @peak(day), most))
      .max()
    else panic("a window has days")
}

fn Grid.free_windows(self, row: Row) -> List<List<Int>> {
  (earliest, latest) = row.ordered_dates()
  List
    .filled_by(@peaks.size - row.days + 1, start => days_from(start, row.days))
    .filter(days => days.all(day => {
      (earliest else day) <= day <= (latest else day)
        and @peaks[day] is not none
        and not @is_out(row.unit(@stations), day)
    }))
}

fn Grid.best_window(self, row: Row, limit: Int) -> List<Int>? {
  at = row.unit(@stations)
  permitted = @free_windows(row).filter(days => {
    @conditions(days, limit).all(((day, most)) => @with_out(at, days).risk(day).0 <= most)
  })

  permitted.min_by(days => @with_out(at, days).rank(days))
}

fn Grid.refusal(self, row: Row, limit: Int, is_exact: Bool) -> Text {
  at = row.unit(@stations)
  free = @free_windows(row)
  shown = free.min_by(
    days => (@with_out(at, days).need(days, limit), @with_out(at, days).rank(days))
  ) else return "- - refused: no free window in the forecast"
  added = @with_out(at, shown)
  "{added.window_cells(shown, is_exact)} refused: needs {added.need(shown, limit)} MW more"
}

fn Grid.window_cells(self, days: [Int], is_exact: Bool) -> Text {
  "{span(days[0], days[days.size - 1])} {percent(@worst(days), is_exact)}"
}

// Returns the lines and the exit code. `limit` is in 256ths.
pub fn answer(
  stations: [Station],
  peaks: [Int?],
  rows: [Row],
  limit: Int,
  is_exact: Bool,
) -> (List<Text>, u8) {
  before = Grid { stations, peaks }
  var after = copy before, windows = List<List<Int>?>()
  for row in rows {
    window = after.best_window(row, row.limit_or(limit))
    if window is some(days) {
      after = after.with_out(row.unit(stations), days)
      after.promised += days.map(day => (day, row.limit_or(limit)))
    }

    windows.push(window)
  }

  count = if rows.size == 1 { Text("1 request") } else { "{rows.size} requests" }
  var lines: List<Text> = [
    "Plan: {count}, with a risk limit of {percent(limit, true)} a day",
    "",
    "Unit Window Worst day Verdict",
  ]

  for turn, row in rows {
    rest = if windows[turn] is some(days) {
      "{after.window_cells(days, is_exact)} approved"
    } else {
      after.refusal(row, row.limit_or(limit), is_exact)
    }

    ending = if row.limit is not none { " (limit {row.limit_cell()})" } else { "" }
    lines.push("U{row.unit(stations)} {rest}{ending}")
  }

  forecast = days_from(0, peaks.size).filter(day => peaks[day] is not none)
  for at, day in forecast.filter(day => after.risk(day).0 > limit) {
    listed = day_lines(after.running(day), peaks, [day], is_exact)
    if at == 0 { lines.append(["", "Already over the limit:", listed[0]]) }
    lines.push(listed[1])
  }

  was = figure(before.chances(forecast).sum(), 8, is_exact)
  now = figure(after.chances(forecast).sum(), 8, is_exact)
  lines.append(["", "Expected days of shortfall: {was} before, {now} after, of {forecast.size}"])
  (lines, if windows.any(window => window is none) { 1 } else { 0 })
}
