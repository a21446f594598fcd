// What the figures mean, in the slowest and plainest terms: try each unit in each of its three
// states. The claims of the other modules are stated against this, and none of it is built.
import ./supply { Supply }

// What's being averaged over the outcomes.
pub type Measure =
  | certainty  // 1 for every outcome
  | shortfall  // 1 for an outcome that has less power than the demand
  | missing    // the kilowatts by which an outcome is short

pub spec fn unmet(demand: Int, power: Int) -> Int { max(demand - power, 0) }

pub spec fn score(measure: Measure, unmet_demand: Int) -> Int {
  match measure {
    :certainty => 1
    :shortfall => if unmet_demand > 0 { 1 } else { 0 }
    :missing => unmet_demand
  }
}

// The sum, over every way that the supplies could run, of that outcome's weight times its score.
// Dividing it by `total_weight` gives the chance of a shortfall, or the expected missing power.
pub spec fn over_outcomes(supplies: [Supply], measure: Measure, demand: Int) -> Int {
  last = supplies.last() else return score(measure, demand)
  others = supplies[..supplies.size - 1]
  last.odds.full * over_outcomes(others, measure, unmet(demand, last.full_power))
    + last.odds.partial * over_outcomes(others, measure, unmet(demand, last.partial_power))
    + last.odds.out * over_outcomes(others, measure, unmet(demand, 0))
}

// The weight that stands for a chance of one.
pub spec fn total_weight(supplies: [Supply]) -> Int {
  claim result > 0

  last = supplies.last() else return 1
  last.odds.scale * total_weight(supplies[..supplies.size - 1])
}

// The order in which the units are combined doesn't matter.
pub proof fn order_is_ignored(a: [Supply], b: [Supply], measure: Measure, demand: Int) {
  require is_permutation(a, b)
  decreases a.size
  claim over_outcomes(a, measure, demand) == over_outcomes(b, measure, demand)

  permutation_size(a, b)
  last = a.last() else return
  permutation_has_same_items(a, b)
  at = b.find(last) else return
  others = a[..a.size - 1]
  prove is_permutation(others, b.without(at))
  any_can_be_last(b, at, measure, demand)
  order_is_ignored(others, b.without(at), measure, unmet(demand, last.full_power))
  order_is_ignored(others, b.without(at), measure, unmet(demand, last.partial_power))
  order_is_ignored(others, b.without(at), measure, unmet(demand, 0))
}

proof fn any_can_be_last(supplies: [Supply], at: Int, measure: Measure, demand: Int) {
  require 0 <= at < supplies.size
  decreases supplies.size
  claim over_outcomes(supplies, measure, demand)
    == over_outcomes(supplies.without(at) + [supplies[at]], measure, demand)

  if at == supplies.size - 1 {
    prove supplies.without(at) + [supplies[at]] == supplies
    return
  }

  last = supplies[supplies.size - 1]
  others = supplies[..supplies.size - 1]
  any_can_be_last(others, at, measure, unmet(demand, last.full_power))
  any_can_be_last(others, at, measure, unmet(demand, last.partial_power))
  any_can_be_last(others, at, measure, unmet(demand, 0))
  prove supplies.without(at) == others.without(at) + [last]
  last_two_can_swap(others.without(at), supplies[at], last, measure, demand)
}

proof fn last_two_can_swap(others: [Supply], a: Supply, b: Supply, measure: Measure, demand: Int) {
  claim over_outcomes(others + [a] + [b], measure, demand)
    == over_outcomes(others + [b] + [a], measure, demand)
}
