// Why approving a safe window overturns no earlier verdict.
part of schedule

// `after` is `before`, with one unit out for `period` too.
spec fn has_new_outage(after: [Unit], before: [Unit], at: Int, period: Period) -> Bool {
  0 <= at < before.size and is_same_fleet(after, before) and every i, unit in after {
    every date: Date {
      is_under_maintenance(unit, date)
        == (is_under_maintenance(before[i], date) or (i == at and covers(period, date)))
    }
  }
}

proof fn approval_stands(
  turn: Turn,
  after: [Unit],
  before: [Unit],
  period: Period,
  peaks: [Peak],
  limits: DailyLimits,
) {
  require turn.approved == period, fits(period, turn.entry.request(limits))
  require has_new_outage(after, before, turn.entry.at, period)
  require is_safe(period, before[turn.entry.at], before.without(turn.entry.at), peaks, limits)
  claim stands(turn, after, peaks, limits)

  who_is_left(after, before, turn.entry.at, period, peaks)
}

// A day that two windows share was judged again for the later one, by a limit that's no higher. And
// a window that wasn't safe doesn't become so when more units are out.
proof fn earlier_turn_stands(
  turn: Turn,
  limits: DailyLimits,
  after: [Unit],
  before: [Unit],
  at: Int,
  period: Period,
  peaks: [Peak],
  later_limits: DailyLimits,
) {
  require stands(turn, before, peaks, limits), has_new_outage(after, before, at, period)
  require is_safe(period, before[at], before.without(at), peaks, later_limits)
  require every date: Date {
    if takes_out(turn, turn.entry.at, date) { limit_on(later_limits, date) <= limits.own }
  }

  claim stands(turn, after, peaks, limits)

  if turn.approved is not none {
    who_is_left(after, before, at, period, peaks)
    return
  }

  refused_at = turn.entry.at
  prove every peak in peaks {
    if meets_limit(after.without(refused_at), peak, limit_on(limits, peak.date)) {
      meets_limit(before.without(refused_at), peak, limit_on(limits, peak.date))
    }
  } by {
    more_outages_meet_no_more(
      after.without(refused_at),
      before.without(refused_at),
      peak,
      limit_on(limits, peak.date),
    )
  }

  prove every other: Period {
    if is_safe(other, after[refused_at], after.without(refused_at), peaks, limits) {
      is_safe(other, before[refused_at], before.without(refused_at), peaks, limits)
    }
  }
}

// A later approval may lower a day's limit for a request that was refused, which makes no window
// safe.
proof fn lower_limit_overturns_nothing(
  turn: Turn,
  units: [Unit],
  peaks: [Peak],
  high: DailyLimits,
  low: DailyLimits,
) {
  require stands(turn, units, peaks, high), low.own == high.own
  require every date: Date { limit_on(low, date) <= limit_on(high, date) }
  claim stands(turn, units, peaks, low)

  if turn.approved is not none { return }

  at = turn.entry.at
  prove every peak in peaks {
    if meets_limit(units.without(at), peak, limit_on(low, peak.date)) {
      meets_limit(units.without(at), peak, limit_on(high, peak.date))
    }
  }
}

proof fn who_is_left(after: [Unit], before: [Unit], at: Int, period: Period, peaks: [Peak]) {
  require has_new_outage(after, before, at, period)
  claim every peak in peaks {
    in_service(after, peak.date)
      == if covers(period, peak.date) {
        in_service(before.without(at), peak.date)
      } else {
        in_service(before, peak.date)
      }
  } by {
    fleet.in_service_without(after, at, peak.date)
    same_outages_same_supplies(after, before, peak.date)
    same_outages_same_supplies(after.without(at), before.without(at), peak.date)
  }
}

// Every unit of `before` that's out on this date is out in `after` too.
spec fn keeps_outages(after: [Unit], before: [Unit], date: Date) -> Bool {
  is_same_fleet(after, before) and every at, unit in after {
    if is_under_maintenance(before[at], date) { is_under_maintenance(unit, date) }
  }
}

proof fn same_outages_same_supplies(one: [Unit], other: [Unit], date: Date) {
  decreases one.size
  claim if keeps_outages(one, other, date) and keeps_outages(other, one, date) {
    in_service(one, date) == in_service(other, date)
  }

  if one.size > 0 and other.size > 0 {
    same_outages_same_supplies(one[..one.size - 1], other[..other.size - 1], date)
  }
}

proof fn more_outages_meet_no_more(after: [Unit], before: [Unit], peak: Peak, limit: Percent) {
  require keeps_outages(after, before, peak.date)
  claim if meets_limit(after, peak, limit) { meets_limit(before, peak, limit) }

  more_outages_are_no_safer(after, before, peak.date, peak.demand)

  // That counted the units that are out, which make no difference to either fleet.
  fleet.idle_units_meet_nothing(after, peak.date, peak.demand, limit)
  fleet.idle_units_meet_nothing(before, peak.date, peak.demand, limit)
}

proof fn more_outages_are_no_safer(after: [Unit], before: [Unit], date: Date, demand: Int) {
  require keeps_outages(after, before, date), demand >= 0
  decreases after.size
  claim total_weight(all_as_scheduled(before, date)) == total_weight(all_as_scheduled(after, date))
  claim over_outcomes(all_as_scheduled(before, date), :shortfall, demand)
    <= over_outcomes(all_as_scheduled(after, date), :shortfall, demand)

  last = before.last() else return
  count = before.size - 1
  prove all_as_scheduled(after, date)
    == all_as_scheduled(after[..count], date) + [as_scheduled(after[count], date)]
  prove all_as_scheduled(before, date)
    == all_as_scheduled(before[..count], date) + [as_scheduled(last, date)]
  more_outages_are_no_safer(after[..count], before[..count], date, demand)
  if is_under_maintenance(after[count], date) {
    meaning.between_full_and_out(
      all_as_scheduled(before[..count], date),
      as_scheduled(last, date),
      demand,
    )
  } else {
    more_outages_are_no_safer(
      after[..count],
      before[..count],
      date,
      unmet(demand, last.supply.full_power),
    )
    more_outages_are_no_safer(
      after[..count],
      before[..count],
      date,
      unmet(demand, last.supply.partial_power),
    )
  }
}
