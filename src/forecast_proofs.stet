// Why sharing work between days gives each of them the same risk as a table of its own would.
part of forecast

spec fn comes_from(day: Day, supplies: [Supply]) -> Bool {
  day.risk.shortfall.value() == over_outcomes(supplies, :shortfall, day.peak.demand)
    and day.risk.missing.value() == over_outcomes(supplies, :missing, day.peak.demand)
}

// The supplies that are in a table already, followed by those of the units that are still to come.
spec fn lineup(added: [Supply], waiting: [Unit], date: Date) -> [Supply] {
  added + all_as_scheduled(waiting, date)
}

// Whether the next unit is added now or left waiting, each day's lineup has the same supplies.
proof fn either_place_will_do(
  added: [Supply],
  waiting: [Unit],
  shared: [Supply],
  units: [Unit],
  done: Int,
  peaks: [Peak],
) {
  require 0 <= done < units.size
  require every peak in peaks {
    is_permutation(lineup(added, waiting, peak.date), lineup(shared, units[..done], peak.date))
  }

  claim every peak in peaks {
    whole = lineup(shared, units[..done + 1], peak.date)
    is_permutation(
      lineup(added + [as_scheduled(units[done], peak.date)], waiting, peak.date),
      whole,
    ) and is_permutation(lineup(added, waiting + [units[done]], peak.date), whole)
  } by {
    spec next = as_scheduled(units[done], peak.date)
    prove lineup(shared, units[..done + 1], peak.date)
      == lineup(shared, units[..done], peak.date) + [next]
  }
}

proof fn same_risks(
  added: [Supply],
  waiting: [Unit],
  shared: [Supply],
  units: [Unit],
  peaks: [Peak],
) {
  require every peak in peaks {
    is_permutation(lineup(added, waiting, peak.date), lineup(shared, units, peak.date))
  }

  claim every peak in peaks {
    (one, other) = (lineup(added, waiting, peak.date), lineup(shared, units, peak.date))
    over_outcomes(one, :shortfall, peak.demand) == over_outcomes(other, :shortfall, peak.demand)
      and over_outcomes(one, :missing, peak.demand) == over_outcomes(other, :missing, peak.demand)
  } by {
    spec one = lineup(added, waiting, peak.date)
    spec other = lineup(shared, units, peak.date)
    meaning.order_is_ignored(one, other, :shortfall, peak.demand)

    // The same reason covers the missing power.
    meaning.order_is_ignored(one, other, :missing, peak.demand)
  }
}

spec fn capacity_of(units: [Unit]) -> Int { units.sum(unit => unit.supply.full_power) }

// The need is the true one, if that's no more than the search looks for.
spec fn is_found(need: Int, supplies: [Supply], peak: Peak, search: Search) -> Bool {
  opaque
  not can_meet(supplies, unmet(peak.demand, search.most), limit_on(search.limits, peak.date))
    or is_need(need, supplies, peak.demand, limit_on(search.limits, peak.date))
}

proof fn same_needs(
  added: [Supply],
  waiting: [Unit],
  shared: [Supply],
  units: [Unit],
  peaks: [Peak],
  search: Search,
) {
  require every peak in peaks {
    is_permutation(lineup(added, waiting, peak.date), lineup(shared, units, peak.date))
  }

  claim every peak in peaks {
    every need: Kilowatts {
      is_found(need, lineup(added, waiting, peak.date), peak, search)
        == is_found(need, lineup(shared, units, peak.date), peak, search)
    }
  } by {
    spec one = lineup(added, waiting, peak.date)
    spec other = lineup(shared, units, peak.date)
    meaning.limit_ignores_order(
      one,
      other,
      unmet(peak.demand, search.most),
      limit_on(search.limits, peak.date),
    )
  }
}

proof fn idle_units_change_no_need(need: Int, units: [Unit], peak: Peak, search: Search) {
  require is_found(need, all_as_scheduled(units, peak.date), peak, search)
  require needs_at_most(search.most, units, peak, search.limits)
  claim is_need(need, in_service(units, peak.date), peak.demand, limit_on(search.limits, peak.date))

  meaning.no_demand_is_never_short(in_service(units, peak.date))
  fleet.idle_units_meet_nothing(
    units,
    peak.date,
    unmet(peak.demand, search.most),
    limit_on(search.limits, peak.date),
  )
}
