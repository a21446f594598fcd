// The exact distribution of the power that some units have available.
import big { Integer }
import ./meaning { Measure, over_outcomes, score, total_weight, unmet }
import ./quantities { Kilowatts }
import ./supply { Supply }

// The chance that exactly `power` is available is `weight` divided by the table's denominator.
pub data Row { power: Kilowatts, weight: Integer }

pub type Table {
  pub readonly supplies: List<Supply>,
  pub readonly rows: List<Row>,
  pub readonly denominator: Integer,
}
  // The table totals exactly one.
  claim @rows.sum(row => row.weight.value()) == @denominator.value()
  claim @denominator.value() == total_weight(@supplies)
  // It lists each possible amount once, from the least to the most.
  claim is_tidy(@rows)
  // For any demand, it gives the same answers as trying every outcome.
  claim every measure: Measure {
    every demand: Kilowatts {
      over_rows(@rows, measure, demand) == over_outcomes(@supplies, measure, demand)
    }
  }

pub spec fn is_tidy(rows: [Row]) -> Bool {
  (every row in rows { row.weight.value() > 0 })
    and (every i in 1..rows.size { rows[i - 1].power < rows[i].power })
}

pub spec fn over_rows(rows: [Row], measure: Measure, demand: Int) -> Int {
  rows.sum(row => row.weight.value() * score(measure, unmet(demand, row.power)))
}

// With no units, it's certain that nothing is available.
pub fn Table.empty() -> Table {
  claim result.supplies.is_empty()

  one = Integer.from_int(1)
  Table { supplies: [], rows: [Row { power: 0, weight: one }], denominator: one }
}

pub fn Table.of(supplies: [Supply]) -> Table {
  claim result.supplies == supplies

  var combined = Table.empty()
  for supply in supplies { combined = combined.plus(supply) }
  combined
}

// Returns the table for these units and one more.
pub fn Table.plus(self, supply: Supply) -> Table {
  claim result.supplies == @supplies + [supply]

  var rows = List<Row>()
  rows = with_state(rows, @rows, 0, supply.odds.out)
  rows = with_state(rows, @rows, supply.partial_power, supply.odds.partial)
  rows = with_state(rows, @rows, supply.full_power, supply.odds.full)
  prove over_rows(rows, :certainty, 0) == supply.odds.scale * over_rows(@rows, :certainty, 0)
  proof certainty_is_total(rows, 0)
  proof certainty_is_total(@rows, 0)
  Table {
    supplies: (copy @supplies) + [supply],
    rows,
    denominator: @denominator.mul_int(supply.odds.scale),
  }
}

spec fn is_merge(merged: [Row], so_far: [Row], others: [Row], power: Int, weight: Int) -> Bool {
  every measure: Measure {
    every demand: Kilowatts {
      over_rows(merged, measure, demand)
        == over_rows(so_far, measure, demand)
          + weight * over_rows(others, measure, unmet(demand, power))
    }
  }
}

proof fn certainty_is_total(rows: [Row], demand: Int) {
  claim over_rows(rows, :certainty, demand) == rows.sum(row => row.weight.value())
}

// Merges into `so_far` the outcomes in which the new unit gives `power`, a state that has `weight`,
// and the other units give what `others` lists.
fn with_state(take so_far: List<Row>, others: [Row], power: Kilowatts, weight: Int) -> List<Row> {
  proved require is_tidy(so_far), is_tidy(others), weight >= 0
  claim is_tidy(result)
  claim is_merge(result, old so_far, others, power, weight)

  if weight == 0 { return so_far }

  var merged = List<Row>(), next = 0
  for done, other in others {
    // The rows stay in order, because the last one merged is below the next from either list.
    invariant 0 <= next <= so_far.size and is_tidy(merged)
    invariant if merged.last() is some(last) {
      (next == so_far.size or last.power < so_far[next].power)
        and (done == others.size or last.power < others[done].power + power)
    }

    invariant is_merge(merged, so_far[..next], others[..done], power, weight)

    total = other.power + power
    while next < so_far.size and so_far[next].power < total {
      invariant if merged.last() is some(last) {
        (next == so_far.size or last.power < so_far[next].power) and last.power < total
      }

      invariant is_merge(merged, so_far[..next], others[..done], power, weight)

      merged.push(so_far[next])
      next += 1
    }

    var sum = other.weight.mul_int(weight)
    if next < so_far.size and so_far[next].power == total {
      sum = sum.add(so_far[next].weight)
      next += 1
    }

    merged.push(Row { power: total, weight: sum })
  }

  merged.extend(so_far[next..])
  merged
}

// Divided by the table's denominator, these are the chance of a shortfall and the expected missing
// kilowatts.
pub data Risk { shortfall: Integer, missing: Integer }
  where not shortfall.negative, not missing.negative

pub fn Table.risk(self, demand: Kilowatts) -> Risk {
  claim result.shortfall.value() == over_outcomes(@supplies, :shortfall, demand)
  claim result.missing.value() == over_outcomes(@supplies, :missing, demand)

  var shortfall = Integer.from_int(0), missing = Integer.from_int(0)
  for done, row in @rows {
    invariant shortfall.value() == over_rows(@rows[..done], :shortfall, demand)
    invariant missing.value() == over_rows(@rows[..done], :missing, demand)

    if row.power < demand {
      shortfall = shortfall.add(row.weight)
      missing = missing.add(row.weight.mul_int(demand - row.power))
    }
  }

  Risk { shortfall, missing }
}
