// Why sharing work between days gives each of them the same risk as a table of its own would.
part of forecast

spec fn comes_from(day: Day, supplies: [Supply]) -> Bool {
  day.risk.shortfall.value() == over_outcomes(supplies, :shortfall, day.peak.demand)
    and day.risk.missing.value() == over_outcomes(supplies, :missing, day.peak.demand)
}

// The supplies that are in a table already, followed by those of the units that are still to come.
spec fn lineup(added: [Supply], waiting: [Unit], date: Date) -> [Supply] {
  added + all_as_scheduled(waiting, date)
}

// Whether the next unit is added now or left waiting, each day's lineup has the same supplies.
proof fn either_place_will_do(
  added: [Supply],
  waiting: [Unit],
  shared: [Supply],
  units: [Unit],
  done: Int,
  peaks: [Peak],
) {
  require 0 <= done < units.size
  require every peak in peaks {
    is_permutation(lineup(added, waiting, peak.date), lineup(shared, units[..done], peak.date))
  }

  claim every peak in peaks {
    whole = lineup(shared, units[..done + 1], peak.date)
    is_permutation(
      lineup(added + [as_scheduled(units[done], peak.date)], waiting, peak.date),
      whole,
    ) and is_permutation(lineup(added, waiting + [units[done]], peak.date), whole)
  } by {
    spec next = as_scheduled(units[done], peak.date)
    prove lineup(shared, units[..done + 1], peak.date)
      == lineup(shared, units[..done], peak.date) + [next]
  }
}

proof fn same_risks(
  added: [Supply],
  waiting: [Unit],
  shared: [Supply],
  units: [Unit],
  peaks: [Peak],
) {
  require every peak in peaks {
    is_permutation(lineup(added, waiting, peak.date), lineup(shared, units, peak.date))
  }

  claim every peak in peaks {
    (one, other) = (lineup(added, waiting, peak.date), lineup(shared, units, peak.date))
    over_outcomes(one, :shortfall, peak.demand) == over_outcomes(other, :shortfall, peak.demand)
      and over_outcomes(one, :missing, peak.demand) == over_outcomes(other, :missing, peak.demand)
  } by {
    spec one = lineup(added, waiting, peak.date)
    spec other = lineup(shared, units, peak.date)
    meaning.order_is_ignored(one, other, :shortfall, peak.demand)

    // The same reason covers the missing power.
    meaning.order_is_ignored(one, other, :missing, peak.demand)
  }
}
