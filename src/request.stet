// Decides a request to take a unit out for maintenance.
import big { Integer }
import time { Date }
import ./capacity { Risk }
import ./fleet { Period, Unit }
import ./forecast { Day, Outlook, Peak }
import ./quantities { Percent, hundred_percent }

pub type Weeks = Int where it >= 1, "has to be 1 or more"

// The outage has to lie inside `allowed`. `limit` is the most that a day's shortfall chance may be.
pub data Request { weeks: Weeks, allowed: Period, limit: Percent }

pub type Verdict =
  | permitted
  | over_limit(Date)   // the first day whose risk is too high
  | already_out(Date)  // the first day of the window that one of the unit's own outages covers
  | no_forecast(Date)  // the first day that has no peak

// `days` has the window's forecast days, with the unit out, and `total` is the sum of their risks.
pub data Window { period: Period, days: List<Day>, total: Risk, verdict: Verdict }

// `approved` is none if the request is refused. The risks are all over `denominator`.
pub data Decision { windows: List<Window>, approved: Window?, denominator: Integer }

// The request is for `units[at]`, so the rest of the fleet has to meet the peaks.
pub fn decide(units: [Unit], at: Int, peaks: [Peak], request: Request) -> Decision {
  require 0 <= at < units.size

  var others = copy units
  unit = others.remove(at)
  outlook = forecast.assess(others, peaks.filter(peak => request.allowed.has(peak.date)))
  windows = candidates(peaks, request).map(period => judge(period, unit, outlook, request.limit))
  Decision { windows, approved: least_risky(windows), denominator: outlook.denominator }
}

// A window may begin on any Monday that has a forecast, if it's over by the forecast's last day.
fn candidates(peaks: [Peak], request: Request) -> List<Period> {
  peaks.filter_map(peak => {
    period = try weeks_from(peak.date, request.weeks)
    is_allowed = request.allowed.has(period.first) and request.allowed.has(period.last)
    ends_in_forecast = peaks.any(later => later.date.day_number() >= period.last.day_number())
    if peak.date.weekday() == 1 and is_allowed and ends_in_forecast { period } else { none }
  })
}

// Returns none if the calendar ends first.
fn weeks_from(first: Date, weeks: Weeks) -> Period? {
  length = try weeks.checked_mul(7)
  Period { first, last: try first.plus_days(length - 1) }
}

fn judge(period: Period, unit: Unit, outlook: Outlook, limit: Percent) -> Window {
  dates = period.dates()
  days = outlook.days.filter(day => period.has(day.peak.date))
  verdict: Verdict = if dates.first_where(date => not days.any(day => day.peak.date == date))
      is some(gap) {
    :no_forecast(gap)
  } else if dates.first_where(date => unit.is_out_on(date)) is some(clash) {
    :already_out(clash)
  } else if days.first_where(day => not is_within(day.risk, outlook.denominator, limit))
      is some(risky) {
    :over_limit(risky.peak.date)
  } else {
    :permitted
  }

  Window { period, days, total: forecast.total_risk(days), verdict }
}

fn is_within(risk: Risk, denominator: Integer, limit: Percent) -> Bool {
  risk.shortfall.mul_int(hundred_percent).compare(denominator.mul_int(limit.units)) <= 0
}

// Of windows that tie, this keeps the first.
fn least_risky(windows: [Window]) -> Window? {
  var best: Window? = none
  for window in windows {
    if window.verdict is not :permitted { continue }
    if best is some(leader) and not is_safer(window.total, leader.total) { continue }
    best = window
  }

  best
}

fn is_safer(one: Risk, other: Risk) -> Bool {
  order = one.shortfall.compare(other.shortfall)
  order < 0 or (order == 0 and one.missing.compare(other.missing) < 0)
}
