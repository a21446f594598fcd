// Why sharing work between days gives each of them the same answer as a table of its own would.
part of forecast

// The finding is for this peak and this question, and is true of these supplies.
spec fn answers(finding: Finding, question: Question, supplies: [Supply], peak: Peak) -> Bool {
  match question {
    :risk => finding is :risk(day) and day.peak == peak and comes_from(day, supplies)
    :need(limits, most) => finding is :need(need)
      and need.peak == peak
      and is_found(need.power, supplies, peak, limits, most)
  }
}

spec fn comes_from(day: Day, supplies: [Supply]) -> Bool {
  day.risk.shortfall.value() == over_outcomes(supplies, :shortfall, day.peak.demand)
    and day.risk.missing.value() == over_outcomes(supplies, :missing, day.peak.demand)
}

// The need is the true one, if that's no more than `most`.
spec fn is_found(
  need: Int,
  supplies: [Supply],
  peak: Peak,
  limits: DailyLimits,
  most: Int,
) -> Bool {
  opaque
  not can_meet(supplies, unmet(peak.demand, most), limit_on(limits, peak.date))
    or is_need(need, supplies, peak.demand, limit_on(limits, peak.date))
}

// The supplies that are in a table already, followed by those of the units that are still to come.
spec fn lineup(added: [Supply], waiting: [Unit], date: Date) -> [Supply] {
  added + all_as_scheduled(waiting, date)
}

// Whether the next unit is added now or left waiting, each day's lineup has the same supplies.
proof fn either_place_will_do(
  added: [Supply],
  waiting: [Unit],
  shared: [Supply],
  units: [Unit],
  done: Int,
  peaks: [Peak],
) {
  require 0 <= done < units.size
  require every peak in peaks {
    is_permutation(lineup(added, waiting, peak.date), lineup(shared, units[..done], peak.date))
  }

  claim every peak in peaks {
    whole = lineup(shared, units[..done + 1], peak.date)
    is_permutation(
      lineup(added + [as_scheduled(units[done], peak.date)], waiting, peak.date),
      whole,
    ) and is_permutation(lineup(added, waiting + [units[done]], peak.date), whole)
  } by {
    spec next = as_scheduled(units[done], peak.date)
    prove lineup(shared, units[..done + 1], peak.date)
      == lineup(shared, units[..done], peak.date) + [next]
  }
}

proof fn same_answers(
  added: [Supply],
  waiting: [Unit],
  shared: [Supply],
  units: [Unit],
  peaks: [Peak],
  question: Question,
) {
  require every peak in peaks {
    is_permutation(lineup(added, waiting, peak.date), lineup(shared, units, peak.date))
  }

  claim every peak in peaks {
    every finding: Finding {
      answers(finding, question, lineup(added, waiting, peak.date), peak)
        == answers(finding, question, lineup(shared, units, peak.date), peak)
    }
  } by {
    answer_ignores_order(
      finding,
      question,
      lineup(added, waiting, peak.date),
      lineup(shared, units, peak.date),
      peak,
    )
  }
}

proof fn answer_ignores_order(
  finding: Finding,
  question: Question,
  one: [Supply],
  other: [Supply],
  peak: Peak,
) {
  require is_permutation(one, other)
  claim answers(finding, question, one, peak) == answers(finding, question, other, peak)

  meaning.order_is_ignored(one, other, :shortfall, peak.demand)

  // The same reason covers the missing power.
  meaning.order_is_ignored(one, other, :missing, peak.demand)
  if question is :need(limits, most) and finding is :need(need) {
    limit = limit_on(limits, peak.date)

    // A need is judged at three demands: the lowest that's looked at, the one that it leaves, and a
    // kilowatt above that.
    meaning.limit_ignores_order(one, other, unmet(peak.demand, most), limit)
    meaning.limit_ignores_order(one, other, peak.demand - need.power, limit)
    meaning.limit_ignores_order(one, other, peak.demand - need.power + 1, limit)
  }
}

spec fn capacity_of(units: [Unit]) -> Int { units.sum(unit => unit.supply.full_power) }

proof fn idle_units_change_no_need(
  need: Need,
  units: [Unit],
  limits: DailyLimits,
  most: Kilowatts,
) {
  spec peak = need.peak

  require is_found(need.power, all_as_scheduled(units, peak.date), peak, limits, most)
  require needs_at_most(most, units, peak, limits)

  claim is_true_need(need, units, limits)

  meaning.no_demand_is_never_short(in_service(units, peak.date))
  fleet.idle_units_meet_nothing(
    units,
    peak.date,
    unmet(peak.demand, most),
    limit_on(limits, peak.date),
  )
}
