// What the figures mean, in the slowest and plainest terms: try each unit in each of its three
// states. The claims of the other modules are stated against this, and none of it is built.
import ./supply { Supply }

// What's being averaged over the outcomes.
pub type Measure =
  | certainty  // 1 for every outcome
  | shortfall  // 1 for an outcome that has less power than the demand
  | missing    // the kilowatts by which an outcome is short

pub spec fn unmet(demand: Int, power: Int) -> Int { max(demand - power, 0) }

pub spec fn score(measure: Measure, unmet_demand: Int) -> Int {
  match measure {
    :certainty => 1
    :shortfall => if unmet_demand > 0 { 1 } else { 0 }
    :missing => unmet_demand
  }
}

// The sum, over every way that the supplies could run, of that outcome's weight times its score.
// Dividing it by `total_weight` gives the chance of a shortfall, or the expected missing power.
pub spec fn over_outcomes(supplies: [Supply], measure: Measure, demand: Int) -> Int {
  last = supplies.last() else return score(measure, demand)
  others = supplies[..supplies.size - 1]
  last.odds.full * over_outcomes(others, measure, unmet(demand, last.full_power))
    + last.odds.partial * over_outcomes(others, measure, unmet(demand, last.partial_power))
    + last.odds.out * over_outcomes(others, measure, unmet(demand, 0))
}

// The weight of the outcomes that give just `power`: they're short of one kilowatt more, and not of
// that.
pub spec fn exactly(supplies: [Supply], power: Int) -> Int {
  over_outcomes(supplies, :shortfall, power + 1) - over_outcomes(supplies, :shortfall, power)
}

// The weight that stands for a chance of one.
pub spec fn total_weight(supplies: [Supply]) -> Int {
  claim result > 0

  last = supplies.last() else return 1
  last.odds.scale * total_weight(supplies[..supplies.size - 1])
}

pub spec fn installed(supplies: [Supply]) -> Int { supplies.sum(supply => supply.full_power) }

pub proof fn chance_is_from_zero_to_one(supplies: [Supply], demand: Int) {
  claim 0 <= over_outcomes(supplies, :shortfall, demand) <= total_weight(supplies)
}

// Units that always run fully are never short of a demand that exactly equals their capacity.
pub proof fn equal_is_enough(supplies: [Supply], demand: Int) {
  require every supply in supplies { supply.odds.full == supply.odds.scale }
  require demand == installed(supplies)
  claim over_outcomes(supplies, :shortfall, demand) == 0
}

pub proof fn too_little_is_certain_to_fall_short(supplies: [Supply], demand: Int) {
  require demand > installed(supplies)
  claim over_outcomes(supplies, :shortfall, demand) == total_weight(supplies)
}

// A higher peak never looks safer.
pub proof fn more_demand_is_no_safer(supplies: [Supply], low: Int, high: Int) {
  require low <= high
  claim over_outcomes(supplies, :shortfall, low) <= over_outcomes(supplies, :shortfall, high)
}

// Taking a unit away never looks safer.
pub proof fn fewer_units_are_no_safer(supplies: [Supply], at: Int, demand: Int) {
  require 0 <= at < supplies.size, demand >= 0
  claim over_outcomes(supplies, :shortfall, demand) * total_weight(supplies.without(at))
    <= over_outcomes(supplies.without(at), :shortfall, demand) * total_weight(supplies)

  others = supplies.without(at)
  any_can_be_last(supplies, at, :shortfall, demand)
  weight_without(supplies, at)
  more_demand_is_no_safer(others, unmet(demand, supplies[at].full_power), demand)
  more_demand_is_no_safer(others, unmet(demand, supplies[at].partial_power), demand)
  prove over_outcomes(supplies, :shortfall, demand)
    <= supplies[at].odds.scale * over_outcomes(others, :shortfall, demand)
}

proof fn weight_without(supplies: [Supply], at: Int) {
  require 0 <= at < supplies.size
  claim total_weight(supplies) == supplies[at].odds.scale * total_weight(supplies.without(at))
}

// The order in which the units are combined doesn't matter.
pub proof fn order_is_ignored(a: [Supply], b: [Supply], measure: Measure, demand: Int) {
  require is_permutation(a, b)
  decreases a.size
  claim over_outcomes(a, measure, demand) == over_outcomes(b, measure, demand)

  permutation_size(a, b)
  last = a.last() else return
  permutation_has_same_items(a, b)
  at = b.find(last) else return
  others = a[..a.size - 1]
  any_can_be_last(b, at, measure, demand)
  order_is_ignored(others, b.without(at), measure, unmet(demand, last.full_power))
  order_is_ignored(others, b.without(at), measure, unmet(demand, last.partial_power))
  order_is_ignored(others, b.without(at), measure, unmet(demand, 0))
}

proof fn any_can_be_last(supplies: [Supply], at: Int, measure: Measure, demand: Int) {
  require 0 <= at < supplies.size
  decreases supplies.size
  claim over_outcomes(supplies, measure, demand)
    == over_outcomes(supplies.without(at) + [supplies[at]], measure, demand)

  if at == supplies.size - 1 { return }

  last = supplies[supplies.size - 1]
  others = supplies[..supplies.size - 1]
  any_can_be_last(others, at, measure, unmet(demand, last.full_power))
  any_can_be_last(others, at, measure, unmet(demand, last.partial_power))
  any_can_be_last(others, at, measure, unmet(demand, 0))
  prove supplies.without(at) == others.without(at) + [last]
  last_two_can_swap(others.without(at), supplies[at], last, measure, demand)
}

proof fn last_two_can_swap(others: [Supply], a: Supply, b: Supply, measure: Measure, demand: Int) {
  claim over_outcomes(others + [a] + [b], measure, demand)
    == over_outcomes(others + [b] + [a], measure, demand)
}
