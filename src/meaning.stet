// What the figures mean, in the slowest and plainest terms: try each unit in each of its three
// states. The claims of the other modules are stated against this, and none of it is built.
import ./quantities { Percent, hundred_percent }
import ./supply { Supply }

// What's being averaged over the outcomes.
pub type Measure =
  | certainty  // 1 for every outcome
  | shortfall  // 1 for an outcome that has less power than the demand
  | missing    // the kilowatts by which an outcome is short

pub spec fn unmet(demand: Int, power: Int) -> Int { max(demand - power, 0) }

pub spec fn score(measure: Measure, unmet_demand: Int) -> Int {
  match measure {
    :certainty => 1
    :shortfall => if unmet_demand > 0 { 1 } else { 0 }
    :missing => unmet_demand
  }
}

// The sum, over every way that the supplies could run, of that outcome's weight times its score.
// Dividing it by `total_weight` gives the chance of a shortfall, or the expected missing power.
pub spec fn over_outcomes(supplies: [Supply], measure: Measure, demand: Int) -> Int {
  last = supplies.last() else return score(measure, demand)
  others = supplies[..supplies.size - 1]
  last.odds.full * over_outcomes(others, measure, unmet(demand, last.full_power))
    + last.odds.partial * over_outcomes(others, measure, unmet(demand, last.partial_power))
    + last.odds.out * over_outcomes(others, measure, unmet(demand, 0))
}

// The weight of the outcomes that give just `power`: they're short of one kilowatt more, and not of
// that.
pub spec fn exactly(supplies: [Supply], power: Int) -> Int {
  over_outcomes(supplies, :shortfall, power + 1) - over_outcomes(supplies, :shortfall, power)
}

// The weight that stands for a chance of one.
pub spec fn total_weight(supplies: [Supply]) -> Int {
  claim result > 0

  last = supplies.last() else return 1
  last.odds.scale * total_weight(supplies[..supplies.size - 1])
}

pub spec fn installed(supplies: [Supply]) -> Int { supplies.sum(supply => supply.full_power) }

// The chance of falling short of `demand` is within the limit.
pub spec fn can_meet(supplies: [Supply], demand: Int, limit: Percent) -> Bool {
  over_outcomes(supplies, :shortfall, demand) * hundred_percent
    <= limit.units * total_weight(supplies)
}

// Extra `power` that's certain brings the demand within the limit, and a kilowatt less doesn't.
pub spec fn is_need(power: Int, supplies: [Supply], demand: Int, limit: Percent) -> Bool {
  0 <= power <= demand
    and can_meet(supplies, demand - power, limit)
    and (power == 0 or not can_meet(supplies, demand - power + 1, limit))
}

pub proof fn chance_is_from_zero_to_one(supplies: [Supply], demand: Int) {
  claim 0 <= over_outcomes(supplies, :shortfall, demand) <= total_weight(supplies)
}

// Units that always run fully are never short of a demand that exactly equals their capacity.
pub proof fn equal_is_enough(supplies: [Supply], demand: Int) {
  require every supply in supplies { supply.odds.full == supply.odds.scale }
  require demand == installed(supplies)
  claim over_outcomes(supplies, :shortfall, demand) == 0
}

pub proof fn too_little_is_certain_to_fall_short(supplies: [Supply], demand: Int) {
  require demand > installed(supplies)
  claim over_outcomes(supplies, :shortfall, demand) == total_weight(supplies)
}

// A higher peak never looks safer.
pub proof fn more_demand_is_no_safer(supplies: [Supply], low: Int, high: Int) {
  require low <= high
  claim over_outcomes(supplies, :shortfall, low) <= over_outcomes(supplies, :shortfall, high)
}

pub proof fn no_demand_is_never_short(supplies: [Supply]) {
  claim over_outcomes(supplies, :shortfall, 0) == 0
}

pub proof fn less_can_be_met(supplies: [Supply], low: Int, high: Int, limit: Percent) {
  claim if low <= high and can_meet(supplies, high, limit) { can_meet(supplies, low, limit) }

  if low <= high { more_demand_is_no_safer(supplies, low, high) }
}

pub proof fn no_riskier_can_meet(
  a: [Supply],
  a_demand: Int,
  b: [Supply],
  b_demand: Int,
  limit: Percent,
) {
  require over_outcomes(a, :shortfall, a_demand) * total_weight(b)
    <= over_outcomes(b, :shortfall, b_demand) * total_weight(a)
  claim if can_meet(b, b_demand, limit) { can_meet(a, a_demand, limit) }

  fractions_are_ordered(
    over_outcomes(a, :shortfall, a_demand),
    total_weight(a),
    over_outcomes(b, :shortfall, b_demand),
    total_weight(b),
    limit.units,
  )
}

proof fn fractions_are_ordered(a: Int, a_whole: Int, b: Int, b_whole: Int, limit: Int) {
  require a_whole > 0, b_whole > 0, a * b_whole <= b * a_whole
  claim if b * hundred_percent <= limit * b_whole { a * hundred_percent <= limit * a_whole }
}

// One more unit never lowers the demand that can be met, and raises it by no more than its
// capacity.
pub proof fn worth_of_a_unit(others: [Supply], last: Supply, demand: Int, limit: Percent) {
  require demand >= 0

  spec rest = unmet(demand, last.full_power)
  claim if can_meet(others, demand, limit) { can_meet(others + [last], demand, limit) }
  claim if can_meet(others + [last], demand, limit) { can_meet(others, rest, limit) }

  between_full_and_out(others, last, demand)

  // The upper bound gives the first claim.
  no_riskier_can_meet(others + [last], demand, others, demand, limit)

  // The lower bound gives the second.
  no_riskier_can_meet(others, rest, others + [last], demand, limit)
}

pub proof fn between_full_and_out(others: [Supply], last: Supply, demand: Int) {
  require demand >= 0
  claim total_weight(others + [last]) == last.odds.scale * total_weight(others)
  claim last.odds.scale * over_outcomes(others, :shortfall, unmet(demand, last.full_power))
    <= over_outcomes(others + [last], :shortfall, demand)
    <= last.odds.scale * over_outcomes(others, :shortfall, demand)

  more_demand_is_no_safer(others, unmet(demand, last.full_power), unmet(demand, last.partial_power))
  more_demand_is_no_safer(others, unmet(demand, last.partial_power), demand)
}

// Taking a unit away never looks safer.
pub proof fn fewer_units_are_no_safer(supplies: [Supply], at: Int, demand: Int) {
  require 0 <= at < supplies.size, demand >= 0
  claim over_outcomes(supplies, :shortfall, demand) * total_weight(supplies.without(at))
    <= over_outcomes(supplies.without(at), :shortfall, demand) * total_weight(supplies)

  others = supplies.without(at)
  any_can_be_last(supplies, at, :shortfall, demand)
  weight_without(supplies, at)
  more_demand_is_no_safer(others, unmet(demand, supplies[at].full_power), demand)
  more_demand_is_no_safer(others, unmet(demand, supplies[at].partial_power), demand)
  prove over_outcomes(supplies, :shortfall, demand)
    <= supplies[at].odds.scale * over_outcomes(others, :shortfall, demand)
}

proof fn weight_without(supplies: [Supply], at: Int) {
  require 0 <= at < supplies.size
  claim total_weight(supplies) == supplies[at].odds.scale * total_weight(supplies.without(at))
}

// The order in which the units are combined doesn't matter.
pub proof fn order_is_ignored(a: [Supply], b: [Supply], measure: Measure, demand: Int) {
  require is_permutation(a, b)
  decreases a.size
  claim over_outcomes(a, measure, demand) == over_outcomes(b, measure, demand)

  permutation_size(a, b)
  last = a.last() else return
  permutation_has_same_items(a, b)
  at = b.find(last) else return
  others = a[..a.size - 1]
  any_can_be_last(b, at, measure, demand)
  order_is_ignored(others, b.without(at), measure, unmet(demand, last.full_power))
  order_is_ignored(others, b.without(at), measure, unmet(demand, last.partial_power))
  order_is_ignored(others, b.without(at), measure, unmet(demand, 0))
}

pub proof fn limit_ignores_order(a: [Supply], b: [Supply], demand: Int, limit: Percent) {
  require is_permutation(a, b)
  claim can_meet(a, demand, limit) == can_meet(b, demand, limit)

  // The chance has the same numerator in any order, and the same denominator.
  order_is_ignored(a, b, :shortfall, demand)
  order_is_ignored(a, b, :certainty, 0)
  total_is_certainty(a)

  // The same reason covers the other order.
  total_is_certainty(b)
}

proof fn total_is_certainty(supplies: [Supply]) {
  claim total_weight(supplies) == over_outcomes(supplies, :certainty, 0)
}

proof fn any_can_be_last(supplies: [Supply], at: Int, measure: Measure, demand: Int) {
  require 0 <= at < supplies.size
  decreases supplies.size
  claim over_outcomes(supplies, measure, demand)
    == over_outcomes(supplies.without(at) + [supplies[at]], measure, demand)

  if at == supplies.size - 1 { return }

  last = supplies[supplies.size - 1]
  others = supplies[..supplies.size - 1]
  any_can_be_last(others, at, measure, unmet(demand, last.full_power))
  any_can_be_last(others, at, measure, unmet(demand, last.partial_power))
  any_can_be_last(others, at, measure, unmet(demand, 0))
  prove supplies.without(at) == others.without(at) + [last]
  last_two_can_swap(others.without(at), supplies[at], last, measure, demand)
}

proof fn last_two_can_swap(others: [Supply], a: Supply, b: Supply, measure: Measure, demand: Int) {
  claim over_outcomes(others + [a] + [b], measure, demand)
    == over_outcomes(others + [b] + [a], measure, demand)
}
