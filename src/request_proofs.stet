// Why a verdict that's read off an outlook is right about the fleet and the forecast themselves.
part of request

spec fn is_judged(window: Window, unit: Unit, outlook: Outlook, limits: DailyLimits) -> Bool {
  window.days == outlook.days.filter(day => covers(window.period, day.peak.date))
    and window.total.shortfall.value() == window.days.sum(day => day.risk.shortfall.value())
    and window.total.missing.value() == window.days.sum(day => day.risk.missing.value())
    and follows_from(
      window.verdict,
      window.period,
      unit,
      window.days,
      outlook.denominator.value(),
      limits,
    )
}

spec fn has_day(days: [Day], date: Date) -> Bool {
  any day in days { day.peak.date == date }
}

spec fn is_under(day: Day, denominator: Int, limits: DailyLimits) -> Bool {
  day.risk.shortfall.value() * hundred_percent
    <= denominator * limit_on(limits, day.peak.date).units
}

// This is `is_explained` and `is_safe`, in terms of the window's own days.
spec fn follows_from(
  verdict: Verdict,
  period: Period,
  unit: Unit,
  days: [Day],
  denominator: Int,
  limits: DailyLimits,
) -> Bool {
  is_forecast = every date: Date {
    if covers(period, date) { has_day(days, date) }
  }

  is_free = every date: Date {
    if covers(period, date) { not is_under_maintenance(unit, date) }
  }

  match verdict {
    :permitted => is_forecast
      and is_free
      and (every day in days {
        if covers(period, day.peak.date) { is_under(day, denominator, limits) }
      })
    :no_forecast(gap) => covers(period, gap)
      and not has_day(days, gap)
      and (every date: Date {
        if leads_up_to(period, date, gap) { has_day(days, date) }
      })
    :already_out(clash) => is_forecast
      and covers(period, clash)
      and is_under_maintenance(unit, clash)
      and (every date: Date {
        if leads_up_to(period, date, clash) { not is_under_maintenance(unit, date) }
      })
    :over_limit(risky) => is_forecast
      and is_free
      and covers(period, risky)
      and (any day in days {
        day.peak.date == risky and not is_under(day, denominator, limits)
      })
      and (every day in days {
        if leads_up_to(period, day.peak.date, risky) { is_under(day, denominator, limits) }
      })
  }
}

proof fn judged_rightly(
  window: Window,
  unit: Unit,
  others: [Unit],
  peaks: [Peak],
  request: Request,
  outlook: Outlook,
) {
  require fits(window.period, request), is_judged(window, unit, outlook, request.limits)
  require outlook.denominator.value() > 0
  require outlook.days.map(day => day.peak)
    == peaks.filter(peak => covers(request.allowed, peak.date))
  require every day in outlook.days { is_true(day, outlook.denominator.value(), others) }
  claim is_measured(window, outlook.denominator.value(), others, peaks)
  claim (window.verdict is :permitted)
    == is_safe(window.period, unit, others, peaks, request.limits)
  claim is_explained(window, unit, others, peaks, request.limits)

  peaks_of_days_in(outlook.days, window.period)
  inner_period_decides(peaks, request.allowed, window.period)
  prove window.days.map(day => day.peak) == peaks.filter(peak => covers(window.period, peak.date))
  prove every peak in peaks {
    if covers(window.period, peak.date) {
      any day in window.days { day.peak == peak }
    }
  }

  prove every day in window.days { covers(window.period, day.peak.date) and peaks.has(day.peak) }
  prove every date: Date {
    if covers(window.period, date) { has_day(window.days, date) == has_forecast(peaks, date) }
  }

  prove every day in window.days {
    is_under(day, outlook.denominator.value(), request.limits)
      == meets_limit(others, day.peak, limit_on(request.limits, day.peak.date))
  } by {
    limit_is_exact(day, outlook.denominator.value(), others, request.limits)
  }
}

proof fn peaks_of_days_in(days: [Day], period: Period) {
  claim days.filter(day => covers(period, day.peak.date)).map(day => day.peak)
    == days.map(day => day.peak).filter(peak => covers(period, peak.date))
}

proof fn inner_period_decides(peaks: [Peak], outer: Period, inner: Period) {
  require covers(outer, inner.first), covers(outer, inner.last)
  claim peaks.filter(peak => covers(outer, peak.date)).filter(peak => covers(inner, peak.date))
    == peaks.filter(peak => covers(inner, peak.date))
}

proof fn limit_is_exact(day: Day, denominator: Int, units: [Unit], limits: DailyLimits) {
  require denominator > 0, is_true(day, denominator, units)
  claim is_under(day, denominator, limits)
    == meets_limit(units, day.peak, limit_on(limits, day.peak.date))
}

proof fn limit_needs_capacity(units: [Unit], peak: Peak, limit: Percent) {
  about meets_limit
  claim if limit < 100 and meets_limit(units, peak, limit) {
    peak.demand <= installed(in_service(units, peak.date))
  }

  running = in_service(units, peak.date)
  if peak.demand > installed(running) {
    meaning.too_little_is_certain_to_fall_short(running, peak.demand)
  }
}
