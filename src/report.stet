// Lays out what each command prints.
import big { Integer }
import printf
import time { Date }
import unicode
import ./figures { Precision, chance_text, expected_days_text, expected_power_text, shows }
import ./fleet { Unit, names_out_on }
import ./forecast { Day, Outlook }
import ./periods { Period, covers }
import ./plan { Answer, Plan }
import ./quantities { megawatts_text, percent_text }
import ./request { Decision, Request, Verdict, Window }
import ./sheets { Sheet }
import ./stretches

pub fn week_tables(units: [Unit], date: Date, precision: Precision) -> Text {
  sheets.for_week(units, date, precision).map(sheet => capacity_table(sheet, precision)).join("\n")
}

fn capacity_table(sheet: Sheet, precision: Precision) -> Text {
  var lines: List<List<Text>> = [["Available MW", "Chance", "Chance of less"]]
  for level in sheet.levels {
    lines.push([megawatts_text(level.power), level.chance, level.chance_of_less])
  }

  lines.push(["Total", sheet.total])
  heading(sheet.period, sheet.out)
    + unicode.format_table(lines, [:right, figure_side(precision), figure_side(precision)])
}

// Lists the days under a heading for each of the tables that they come from.
pub fn daily_risks(units: [Unit], outlook: Outlook, precision: Precision) -> Text {
  var sections = List<Text>()
  for days in outlook.days.chunks_by(day => stretches.stretch_on(units, day.peak.date)) {
    period = Period { first: days[0].peak.date, last: days[days.size - 1].peak.date }
    sections.push(
      heading(period, names_out_on(units, period.first))
        + day_lines(days, outlook.denominator, precision)
    )
  }

  expected_days = total_text(outlook, precision)
  sections.push("Expected days of shortfall: {expected_days} of {outlook.days.size}\n")
  sections.join("\n")
}

fn total_text(outlook: Outlook, precision: Precision) -> Text {
  expected_days_text(forecast.total_risk(outlook.days).shortfall, outlook.denominator, precision)
}

// Lists every window that was judged, then the answer, and then the approved window's days.
pub fn answer(unit: Unit, asked: Request, decision: Decision, precision: Precision) -> Text {
  name = printf.replace_control_chars(unit.name)
  (length, start) = match asked.length {
    :weeks(count) => (count.with_noun("week", "weeks"), " from a Monday")
    :days(count) => (count.with_noun("day", "days"), "")
  }

  var text = "Request: {name} out for {length}, with a risk limit of {percent_text(asked.limits.own)} a day\n\n"
  if decision.windows.is_empty() {
    return text + "Refused: the forecast doesn't cover {length}{start}, within the dates allowed\n"
  }

  text.add(window_lines(decision.windows, decision.denominator, precision))
  window = decision.approved else return text + "\nRefused: no window is permitted\n"
  text
    + "\nApproved: {window.period}\n\nWith {name} out:\n"
    + day_lines(window.days, decision.denominator, precision)
}

fn window_lines(windows: [Window], denominator: Integer, precision: Precision) -> Text {
  proved require denominator.value() > 0

  var lines: List<List<Text>> = [["Window", "Worst day", "Expected days short", "Verdict"]]
  for window in windows { lines.push(window_cells(window, denominator, precision)) }
  unicode.format_table(lines, [:left, figure_side(precision), figure_side(precision)])
}

fn window_cells(window: Window, denominator: Integer, precision: Precision) -> List<Text> {
  proved require denominator.value() > 0
  claim result.size == 4

  // Figures for only some of a window's days would make it look safer than it may be.
  claim if window.verdict is :no_forecast(_) {
    result[1] == "-" and result[2] == "-"
  } else {
    shows(result[1], 100 * highest_shortfall(window.days), denominator.value())
      and shows(result[2], window.total.shortfall.value(), denominator.value())
  }

  (worst, total) = if window.verdict is :no_forecast(_) {
    (Text("-"), Text("-"))
  } else {
    (
      chance_text(worst_shortfall(window.days), denominator, precision),
      expected_days_text(window.total.shortfall, denominator, precision),
    )
  }

  ["{window.period}", worst, total, verdict_text(window.verdict)]
}

// Lists each request's outcome, then any days that are over the limit, and then the totals.
pub fn season(made: Plan, precision: Precision) -> Text {
  var lines: List<List<Text>> = [["Unit", "Window", "Worst day", "Verdict"]]
  for row in made.answers { lines.push(answer_cells(row, made.after, precision)) }

  requests = made.answers.size.with_noun("request", "requests")
  var sections: List<Text> = [
    "Plan: {requests}, with a risk limit of {percent_text(made.finished.plan_limit)} a day\n",
    unicode.format_table(lines, [:left, :left, figure_side(precision)]),
  ]

  risky = made.days_over_limit()
  if not risky.is_empty() {
    sections.push("Already over the limit:\n" + day_lines(risky, made.after.denominator, precision))
  }

  (before, after) = (total_text(made.before, precision), total_text(made.after, precision))
  sections.push(
    "Expected days of shortfall: {before} before, {after} after, of {made.after.days.size}\n"
  )
  sections.join("\n")
}

fn answer_cells(row: Answer, after: Outlook, precision: Precision) -> List<Text> {
  claim result.size == 4 and match row.outcome {
    :approved(period) => shows(
      result[2],
      100 * highest_shortfall(after.days.filter(day => covers(period, day.peak.date))),
      after.denominator.value(),
    )
    :refused(shown) =>
      shows(result[2], 100 * highest_shortfall(shown.window.days), shown.denominator.value())
    :no_free_window => result[2] == "-"
  }

  name = printf.replace_control_chars(row.name)
  ending = if row.row_limit is some(limit) { " (limit {percent_text(limit)})" } else { "" }
  match row.outcome {
    :approved(period) => {
      worst = worst_shortfall(after.days.filter(day => period.has(day.peak.date)))
      [name, "{period}", chance_text(worst, after.denominator, precision), "approved{ending}"]
    }
    :refused(shown) => [
      name,
      "{shown.window.period}",
      chance_text(worst_shortfall(shown.window.days), shown.denominator, precision),
      "refused: needs {megawatts_text(shown.need)} MW more{ending}",
    ]
    :no_free_window => [name, "-", "-", "refused: no free window in the forecast{ending}"]
  }
}

spec fn highest_shortfall(days: [Day]) -> Int {
  claim result >= 0 and every day in days { day.risk.shortfall.value() <= result }
  claim days.is_empty() or any day in days { day.risk.shortfall.value() == result }

  last = days.last() else return 0
  max(highest_shortfall(days[..days.size - 1]), last.risk.shortfall.value())
}

fn worst_shortfall(days: [Day]) -> Integer {
  claim result.value() == highest_shortfall(days)

  var worst = Integer.from_int(0)
  for day in days {
    if day.risk.shortfall.compare(worst) > 0 { worst = day.risk.shortfall }
  }

  worst
}

fn verdict_text(verdict: Verdict) -> Text {
  match verdict {
    :permitted => "permitted"
    :over_limit(date) => "over the limit on {date}"
    :already_out(date) => "already out on {date}"
    :no_forecast(date) => "no forecast for {date}"
  }
}

fn day_lines(days: [Day], denominator: Integer, precision: Precision) -> Text {
  proved require denominator.value() > 0

  var lines: List<List<Text>> = [["Date", "Peak MW", "Shortfall chance", "Expected missing MW"]]
  for day in days { lines.push(day_cells(day, denominator, precision)) }
  unicode.format_table(lines, [:left, :right, figure_side(precision), figure_side(precision)])
}

fn day_cells(day: Day, denominator: Integer, precision: Precision) -> List<Text> {
  proved require denominator.value() > 0
  claim result.size == 4
  claim shows(result[2], 100 * day.risk.shortfall.value(), denominator.value())
  claim shows(result[3], day.risk.missing.value(), 1000 * denominator.value())

  [
    "{day.peak.date}",
    megawatts_text(day.peak.demand),
    chance_text(day.risk.shortfall, denominator, precision),
    expected_power_text(day.risk.missing, denominator, precision),
  ]
}

// Exact figures differ in length, and may be hundreds of digits long.
fn figure_side(precision: Precision) -> unicode.Align {
  match precision {
    :rounded_up => :right
    :exact => :left
  }
}

fn heading(period: Period, names: [Text]) -> Text {
  list = if names.is_empty() { "none" } else { printf.replace_control_chars(names.join(", ")) }
  "{period}, under maintenance: {list}\n"
}
