// Why a verdict that's read off an outlook is right about the fleet and the forecast themselves.
part of request

spec fn is_judged(window: Window, unit: Unit, outlook: Outlook, limit: Percent) -> Bool {
  window.days == outlook.days.filter(day => covers(window.period, day.peak.date))
    and window.total.shortfall.value() == window.days.sum(day => day.risk.shortfall.value())
    and window.total.missing.value() == window.days.sum(day => day.risk.missing.value())
    and (window.verdict is :permitted)
      == ((every date: Date {
        if covers(window.period, date) {
          (any day in window.days { day.peak.date == date })
            and not is_under_maintenance(unit, date)
        }
      })
        and (every day in window.days {
          day.risk.shortfall.value() * hundred_percent <= outlook.denominator.value() * limit.units
        }))
}

proof fn judged_rightly(
  window: Window,
  unit: Unit,
  others: [Unit],
  peaks: [Peak],
  request: Request,
  outlook: Outlook,
) {
  require fits(window.period, request), is_judged(window, unit, outlook, request.limit)
  require outlook.denominator.value() > 0
  require outlook.days.map(day => day.peak)
    == peaks.filter(peak => covers(request.allowed, peak.date))
  require every day in outlook.days { is_true(day, outlook.denominator.value(), others) }
  claim is_measured(window, outlook.denominator.value(), others, peaks)
  claim (window.verdict is :permitted) == is_safe(window.period, unit, others, peaks, request.limit)

  peaks_of_days_in(outlook.days, window.period)
  inner_period_decides(peaks, request.allowed, window.period)
  prove window.days.map(day => day.peak) == peaks.filter(peak => covers(window.period, peak.date))
  prove every peak in peaks {
    if covers(window.period, peak.date) {
      any day in window.days { day.peak == peak }
    }
  }

  prove every day in window.days { covers(window.period, day.peak.date) and peaks.has(day.peak) }
  prove every day in window.days {
    (day.risk.shortfall.value() * hundred_percent
        <= outlook.denominator.value() * request.limit.units)
      == meets_limit(others, day.peak, request.limit)
  } by {
    limit_is_exact(day, outlook.denominator.value(), others, request.limit)
  }
}

proof fn peaks_of_days_in(days: [Day], period: Period) {
  claim days.filter(day => covers(period, day.peak.date)).map(day => day.peak)
    == days.map(day => day.peak).filter(peak => covers(period, peak.date))
}

proof fn inner_period_decides(peaks: [Peak], outer: Period, inner: Period) {
  require covers(outer, inner.first), covers(outer, inner.last)
  claim peaks.filter(peak => covers(outer, peak.date)).filter(peak => covers(inner, peak.date))
    == peaks.filter(peak => covers(inner, peak.date))
}

proof fn limit_is_exact(day: Day, denominator: Int, units: [Unit], limit: Percent) {
  require denominator > 0, is_true(day, denominator, units)
  claim (day.risk.shortfall.value() * hundred_percent <= denominator * limit.units)
    == meets_limit(units, day.peak, limit)
}

proof fn limit_needs_capacity(units: [Unit], peak: Peak, limit: Percent) {
  about meets_limit
  claim if limit < 100 and meets_limit(units, peak, limit) {
    peak.demand <= installed(in_service(units, peak.date))
  }

  running = in_service(units, peak.date)
  if peak.demand > installed(running) {
    meaning.too_little_is_certain_to_fall_short(running, peak.demand)
  }
}
