// The highest shortfall chance that a request may leave on each day.
import time { Date }
import ./periods { Period, covers }
import ./quantities { Percent }

// No day of the period may go over `percent`, whatever the request's own limit is.
pub data Cap { period: Period, percent: Percent }

// `own` is the request's own limit, which holds on any day that has no lower cap. Elsewhere, a
// value of this type is named `limits`, and a `limit` is always one percentage.
pub data DailyLimits { own: Percent, caps: List<Cap> = [] }

pub spec fn limit_on(limits: DailyLimits, date: Date) -> Percent {
  lowest_on(limits.own, limits.caps, date)
}

spec fn lowest_on(own: Percent, caps: [Cap], date: Date) -> Percent {
  claim result <= own and every cap in caps {
    if covers(cap.period, date) { result <= cap.percent }
  }

  claim result == own or any cap in caps { covers(cap.period, date) and result == cap.percent }

  last = caps.last() else return own
  others = lowest_on(own, caps[..caps.size - 1], date)
  if covers(last.period, date) and last.percent < others { last.percent } else { others }
}

pub fn DailyLimits.on(self, date: Date) -> Percent {
  claim result == limit_on(self, date)

  var lowest = @own
  for cap in @caps {
    if cap.percent < lowest and cap.period.has(date) { lowest = cap.percent }
  }

  lowest
}
