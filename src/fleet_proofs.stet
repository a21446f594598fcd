// Why a unit under maintenance contributes nothing, and what taking one out can cost.
part of fleet

// A unit under maintenance contributes nothing: every figure is the same fraction as it would be if
// the unit didn't exist.
pub proof fn maintenance_contributes_nothing(
  units: [Unit],
  date: Date,
  measure: Measure,
  demand: Int,
) {
  require demand >= 0
  claim total_weight(all_as_scheduled(units, date)) == fleet_weight(units)
  claim over_outcomes(all_as_scheduled(units, date), measure, demand)
      * total_weight(in_service(units, date))
    == over_outcomes(in_service(units, date), measure, demand) * fleet_weight(units)

  idle_units_scale_the_total(units, date)
  idle_units_scale_each_figure(units, date, measure, demand)
}

pub proof fn idle_units_meet_nothing(units: [Unit], date: Date, demand: Int, limit: Percent) {
  require demand >= 0

  spec whole = all_as_scheduled(units, date)
  spec running = in_service(units, date)
  claim can_meet(whole, demand, limit) == can_meet(running, demand, limit)

  maintenance_contributes_nothing(units, date, :shortfall, demand)
  meaning.no_riskier_can_meet(whole, demand, running, demand, limit)
}

// Taking a unit out never raises the demand that can be met, and lowers it by no more than its
// capacity.
pub proof fn cost_of_an_outage(units: [Unit], at: Int, date: Date, demand: Int, limit: Percent) {
  require 0 <= at < units.size, demand >= 0

  spec whole = in_service(units, date)
  spec others = in_service(units.without(at), date)
  claim if can_meet(others, demand, limit) { can_meet(whole, demand, limit) }
  claim if can_meet(whole, demand, limit) {
    can_meet(others, unmet(demand, units[at].supply.full_power), limit)
  }

  in_service_without(units, at, date)
  if is_under_maintenance(units[at], date) {
    meaning.less_can_be_met(others, unmet(demand, units[at].supply.full_power), demand, limit)
  } else {
    meaning.limit_ignores_order(whole, others + [units[at].supply], demand, limit)
    meaning.worth_of_a_unit(others, units[at].supply, demand, limit)
  }
}

pub proof fn in_service_without(units: [Unit], at: Int, date: Date) {
  require 0 <= at < units.size
  decreases units.size
  claim if is_under_maintenance(units[at], date) {
    in_service(units, date) == in_service(units.without(at), date)
  } else {
    is_permutation(
      in_service(units, date),
      in_service(units.without(at), date) + [units[at].supply],
    )
  }

  earlier = units[..units.size - 1]
  if at < earlier.size { in_service_without(earlier, at, date) }
}

spec fn idle_weight(units: [Unit], date: Date) -> Int {
  last = units.last() else return 1
  others = idle_weight(units[..units.size - 1], date)
  if is_under_maintenance(last, date) { last.supply.odds.scale * others } else { others }
}

proof fn idle_units_scale_the_total(units: [Unit], date: Date) {
  claim total_weight(all_as_scheduled(units, date)) == fleet_weight(units)
  claim fleet_weight(units) == idle_weight(units, date) * total_weight(in_service(units, date))

  last = units.last() else return
  others = units[..units.size - 1]
  prove all_as_scheduled(units, date) == all_as_scheduled(others, date) + [as_scheduled(last, date)]
  idle_units_scale_the_total(others, date)
}

proof fn idle_units_scale_each_figure(units: [Unit], date: Date, measure: Measure, demand: Int) {
  require demand >= 0
  claim over_outcomes(all_as_scheduled(units, date), measure, demand)
    == idle_weight(units, date) * over_outcomes(in_service(units, date), measure, demand)

  last = units.last() else return
  others = units[..units.size - 1]
  prove all_as_scheduled(units, date) == all_as_scheduled(others, date) + [as_scheduled(last, date)]
  idle_units_scale_each_figure(others, date, measure, unmet(demand, last.supply.full_power))
  idle_units_scale_each_figure(others, date, measure, unmet(demand, last.supply.partial_power))
  idle_units_scale_each_figure(others, date, measure, demand)
}
