// Decides a request to take a unit out for maintenance.
part request_proofs

import big { Integer }
import time { Date, epoch_day }
import ./capacity { Risk, is_within }
import ./fleet { Unit, in_service, is_under_maintenance }
import ./forecast { Day, Outlook, Peak, is_true }
import ./limits { DailyLimits, limit_on }
import ./meaning { can_meet, installed }
import ./periods { Period, covers }
import ./quantities { Percent, hundred_percent }

pub type Count = Int where it >= 1, "has to be 1 or more"

pub type Length =
  | weeks(Count)  // from a Monday
  | days(Count)   // from any day

// The outage has to lie inside `allowed`.
pub data Request { length: Length, allowed: Period, limits: DailyLimits }

pub type Verdict =
  | permitted
  | over_limit(Date)   // the first day whose risk is too high
  | already_out(Date)  // the first day of the window that one of the unit's own outages covers
  | no_forecast(Date)  // the first day that has no peak

// `days` has the window's forecast days, with the unit out, and `total` is the sum of their risks.
pub data Window { period: Period, days: List<Day>, total: Risk, verdict: Verdict }

// `approved` is none if the request is refused. The risks are all over `denominator`.
pub data Decision { windows: List<Window>, approved: Window?, denominator: Integer }
  where denominator.sign() > 0

// The period is as long as was asked for, and inside the allowed dates. Weeks begin on a Monday.
pub spec fn fits(period: Period, request: Request) -> Bool {
  size = epoch_day(period.last) - epoch_day(period.first) + 1
  has_length = match request.length {
    :weeks(count) => size == 7 * count and time.weekday_of(period.first) == 1
    :days(count) => size == count
  }

  has_length and covers(request.allowed, period.first) and covers(request.allowed, period.last)
}

// Every day of the period has a forecast, finds `unit` free, and is within the limit without it.
pub spec fn is_safe(
  period: Period,
  unit: Unit,
  others: [Unit],
  peaks: [Peak],
  limits: DailyLimits,
) -> Bool {
  is_free_window(period, unit, peaks)
    and (every peak in peaks {
      if covers(period, peak.date) { meets_limit(others, peak, limit_on(limits, peak.date)) }
    })
}

pub spec fn is_free_window(period: Period, unit: Unit, peaks: [Peak]) -> Bool {
  every date: Date {
    if covers(period, date) {
      has_forecast(peaks, date) and not is_under_maintenance(unit, date)
    }
  }
}

pub spec fn has_forecast(peaks: [Peak], date: Date) -> Bool {
  any peak in peaks { peak.date == date }
}

pub spec fn meets_limit(units: [Unit], peak: Peak, limit: Percent) -> Bool {
  can_meet(in_service(units, peak.date), peak.demand, limit)
}

// A refusal names the first day that's wrong, and gives the first of the three reasons that
// applies.
pub spec fn is_explained(
  window: Window,
  unit: Unit,
  others: [Unit],
  peaks: [Peak],
  limits: DailyLimits,
) -> Bool {
  period = window.period
  is_forecast = every date: Date {
    if covers(period, date) { has_forecast(peaks, date) }
  }

  is_free = every date: Date {
    if covers(period, date) { not is_under_maintenance(unit, date) }
  }

  match window.verdict {
    :permitted => is_forecast and is_free
    :no_forecast(gap) => covers(period, gap)
      and not has_forecast(peaks, gap)
      and (every date: Date {
        if leads_up_to(period, date, gap) { has_forecast(peaks, date) }
      })
    :already_out(clash) => is_forecast
      and covers(period, clash)
      and is_under_maintenance(unit, clash)
      and (every date: Date {
        if leads_up_to(period, date, clash) { not is_under_maintenance(unit, date) }
      })
    :over_limit(risky) => is_forecast
      and is_free
      and covers(period, risky)
      and (any peak in peaks {
        peak.date == risky and not meets_limit(others, peak, limit_on(limits, peak.date))
      })
      and (every peak in peaks {
        if leads_up_to(period, peak.date, risky) {
          meets_limit(others, peak, limit_on(limits, peak.date))
        }
      })
  }
}

// `date` is one of the period's days before `later`.
pub spec fn leads_up_to(period: Period, date: Date, later: Date) -> Bool {
  covers(period, date) and epoch_day(date) < epoch_day(later)
}

// The window has its own days, with their true risks, and its total adds them up.
pub spec fn is_measured(window: Window, denominator: Int, others: [Unit], peaks: [Peak]) -> Bool {
  window.days.map(day => day.peak) == peaks.filter(peak => covers(window.period, peak.date))
    and (every day in window.days { is_true(day, denominator, others) })
    and window.total.shortfall.value() == window.days.sum(day => day.risk.shortfall.value())
    and window.total.missing.value() == window.days.sum(day => day.risk.missing.value())
}

// Windows rank by their expected days short, then their expected missing power, then their start.
pub spec fn ranks_no_lower(one: Window, other: Window) -> Bool {
  if one.total.shortfall.value() != other.total.shortfall.value() {
    one.total.shortfall.value() < other.total.shortfall.value()
  } else if one.total.missing.value() != other.total.missing.value() {
    one.total.missing.value() < other.total.missing.value()
  } else {
    epoch_day(one.period.first) <= epoch_day(other.period.first)
  }
}

// The request is for `units[at]`, so the rest of the fleet has to meet the peaks.
pub fn decide(units: [Unit], at: Int, peaks: [Peak], request: Request) -> Decision {
  require 0 <= at < units.size

  // Only a safe window is approved.
  claim if result.approved is some(chosen) {
    fits(chosen.period, request)
      and is_safe(chosen.period, units[at], units.without(at), peaks, request.limits)
      and result.windows.has(chosen)
      and chosen.verdict is :permitted
  }

  // No safe window is overlooked, and none is less risky than the approved one, or as risky and
  // earlier.
  claim every period: Period {
    if fits(period, request)
        and is_safe(period, units[at], units.without(at), peaks, request.limits) {
      result.approved is some(chosen) and any window in result.windows {
        window.period == period and ranks_no_lower(chosen, window)
      }
    }
  }

  // Every free window is listed, whether it's safe or not.
  claim every period: Period {
    if fits(period, request) and is_free_window(period, units[at], peaks) {
      any window in result.windows { window.period == period }
    }
  }

  // A dispatcher may take any window that's listed as permitted, so every verdict has to be right.
  claim every window in result.windows {
    fits(window.period, request)
      and (window.verdict is :permitted)
        == is_safe(window.period, units[at], units.without(at), peaks, request.limits)
      and is_explained(window, units[at], units.without(at), peaks, request.limits)
  }

  // Unless the limit is 100%, what's left in service could always meet the peak by running fully.
  claim every window in result.windows {
    if window.verdict is :permitted and request.limits.own < 100 {
      every peak in peaks {
        if covers(window.period, peak.date) {
          peak.demand <= installed(in_service(units.without(at), peak.date))
        }
      }
    }
  }

  claim every window in result.windows {
    is_measured(window, result.denominator.value(), units.without(at), peaks)
  }

  var others = copy units
  unit = others.remove(at)
  allowed_peaks = peaks.filter(peak => request.allowed.has(peak.date))
  outlook = forecast.assess(others, allowed_peaks)
  periods = candidates(peaks, request)
  windows = periods.map(period => judge(period, unit, outlook, request.limits))
  prove every window in windows {
    is_measured(window, outlook.denominator.value(), others, peaks)
      and (window.verdict is :permitted)
        == is_safe(window.period, unit, others, peaks, request.limits)
      and is_explained(window, unit, others, peaks, request.limits)
  } by {
    judged_rightly(window, unit, others, peaks, request, outlook)
  }

  // A free window has a forecast at both ends, so it's among those that were judged.
  prove every period: Period {
    if fits(period, request) and is_free_window(period, unit, peaks) { periods.has(period) }
  }

  approved = least_risky(windows, window => window.verdict is :permitted)
  Decision { windows, approved, denominator: outlook.denominator }
}

// A window has to begin on a day that has a forecast, and be over by the forecast's last day.
pub fn candidates(peaks: [Peak], request: Request) -> List<Period> {
  claim every period in result { fits(period, request) }
  claim every period: Period {
    if fits(period, request)
        and has_forecast(peaks, period.first)
        and has_forecast(peaks, period.last) {
      result.has(period)
    }
  }

  peaks.filter_map(peak => {
    period = try period_from(peak.date, request.length)
    is_allowed = request.allowed.has(period.first) and request.allowed.has(period.last)
    ends_in_forecast = peaks.any(later => later.date.day_number() >= period.last.day_number())
    if is_allowed and ends_in_forecast { period } else { none }
  })
}

// Returns none if such a window can't begin on that weekday, or if the calendar ends first.
fn period_from(first: Date, length: Length) -> Period? {
  size = match length {
    :weeks(count) if first.weekday() == 1 => try count.checked_mul(7)
    :weeks(_) => return none
    :days(count) => count
  }

  Period { first, last: try first.plus_days(size - 1) }
}

fn judge(period: Period, unit: Unit, outlook: Outlook, limits: DailyLimits) -> Window {
  claim result.period == period and is_judged(result, unit, outlook, limits)

  days = outlook.days.filter(day => period.has(day.peak.date))
  verdict = verdict_on(period, unit, days, outlook.denominator, limits)
  Window { period, days, total: forecast.total_risk(days), verdict }
}

// `days` has the period's forecast days, in any order.
fn verdict_on(
  period: Period,
  unit: Unit,
  days: [Day],
  denominator: Integer,
  limits: DailyLimits,
) -> Verdict {
  proved require every day in days { covers(period, day.peak.date) }
  claim follows_from(result, period, unit, days, denominator.value(), limits)

  dates = period.dates()
  if dates.first_where(date => not days.any(day => day.peak.date == date)) is some(gap) {
    return :no_forecast(gap)
  }

  if dates.first_where(date => unit.is_out_on(date)) is some(clash) { return :already_out(clash) }

  too_risky =
    days.filter(day => not is_within(day.risk.shortfall, denominator, limits.on(day.peak.date)))
  risky = too_risky.min_by(day => day.peak.date.day_number()) else return :permitted
  :over_limit(risky.peak.date)
}

pub fn least_risky(windows: [Window], is_eligible: pure fn(Window) -> Bool) -> Window? {
  claim if result is some(chosen) { is_eligible(chosen) and windows.has(chosen) }
  claim every window in windows {
    if is_eligible(window) { result is some(chosen) and ranks_no_lower(chosen, window) }
  }

  var best: Window? = none
  for window in windows {
    if not is_eligible(window) { continue }
    if best is some(leader) and not is_better(window, leader) { continue }
    best = window
  }

  best
}

fn is_better(one: Window, other: Window) -> Bool {
  by_chance = one.total.shortfall.compare(other.total.shortfall)
  if by_chance != 0 { return by_chance < 0 }
  by_missing = one.total.missing.compare(other.total.missing)
  if by_missing != 0 { return by_missing < 0 }
  one.period.first.day_number() < other.period.first.day_number()
}
