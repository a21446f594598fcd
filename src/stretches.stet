// Splits a period into stretches, on all of whose days the same units are under maintenance. One
// capacity table serves a whole stretch.
import time { Date, epoch_day }
import ./fleet { Unit, is_under_maintenance }
import ./periods { Period, covers }

pub spec fn has_same_outages(units: [Unit], one: Date, other: Date) -> Bool {
  every unit in units {
    is_under_maintenance(unit, one) == is_under_maintenance(unit, other)
  }
}

pub spec fn is_stretch(units: [Unit], period: Period) -> Bool {
  epoch_day(period.first) <= epoch_day(period.last)
    and (every date: Date {
      if covers(period, date) { has_same_outages(units, period.first, date) }
    })
}

// Each part begins the day after the one before it ends, and only because the outages change then.
pub spec fn is_split(units: [Unit], whole: Period, parts: [Period]) -> Bool {
  parts.size > 0
    and parts[0].first == whole.first
    and parts[parts.size - 1].last == whole.last
    and (every part in parts { is_stretch(units, part) })
    and (every i in 1..parts.size {
      epoch_day(parts[i].first) == epoch_day(parts[i - 1].last) + 1
        and not has_same_outages(units, parts[i - 1].last, parts[i].first)
    })
}

pub fn split(units: [Unit], whole: Period) -> List<Period> {
  proved require epoch_day(whole.first) <= epoch_day(whole.last)
  claim is_split(units, whole, result)

  var parts = List<Period>(), current = Period { first: whole.first, last: whole.first }
  for done, date in whole.dates()[1..] {
    invariant epoch_day(current.last) == epoch_day(whole.first) + done
    invariant is_split(units, Period { first: whole.first, last: current.last }, parts + [current])

    if units.all(unit => unit.is_out_on(date) == unit.is_out_on(current.first)) {
      current.last = date
    } else {
      parts.push(current)
      current = Period { first: date, last: date }
    }
  }

  parts + [current]
}

// Returns the part of its week that `date` is in.
pub fn stretch_on(units: [Unit], date: Date) -> Period {
  claim covers(result, date) and is_stretch(units, result)

  split(units, periods.week_of(date)).first_where(part => part.has(date))
    else panic("a week's parts cover it")
}
