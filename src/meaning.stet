// What the figures mean, in the slowest and plainest terms: try each unit in each of its three
// states. The claims of the other modules are stated against this, and none of it is built.
import ./supply { Supply }

// What's being averaged over the outcomes.
pub type Measure =
  | certainty  // 1 for every outcome
  | shortfall  // 1 for an outcome that has less power than the demand
  | missing    // the kilowatts by which an outcome is short

pub spec fn unmet(demand: Int, power: Int) -> Int { max(demand - power, 0) }

pub spec fn score(measure: Measure, unmet_demand: Int) -> Int {
  match measure {
    :certainty => 1
    :shortfall => if unmet_demand > 0 { 1 } else { 0 }
    :missing => unmet_demand
  }
}

// The sum, over every way that the supplies could run, of that outcome's weight times its score.
// Dividing it by `total_weight` gives the chance of a shortfall, or the expected missing power.
pub spec fn over_outcomes(supplies: [Supply], measure: Measure, demand: Int) -> Int {
  last = supplies.last() else return score(measure, demand)
  others = supplies[..supplies.size - 1]
  last.odds.full * over_outcomes(others, measure, unmet(demand, last.full_power))
    + last.odds.partial * over_outcomes(others, measure, unmet(demand, last.partial_power))
    + last.odds.out * over_outcomes(others, measure, unmet(demand, 0))
}

// The weight that stands for a chance of one.
pub spec fn total_weight(supplies: [Supply]) -> Int {
  claim result > 0

  last = supplies.last() else return 1
  last.odds.scale * total_weight(supplies[..supplies.size - 1])
}
