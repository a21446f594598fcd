// The exact distribution of the power that some units have available.
part capacity_proofs

import big { Integer }
import ./meaning { Measure, can_meet, is_need, over_outcomes, score, total_weight, unmet }
import ./quantities { Kilowatts, Percent, hundred_percent }
import ./supply { Supply }

// The chance that exactly `power` is available is `weight` divided by the table's denominator.
pub data Row { power: Kilowatts, weight: Integer }

// A range of demands. Both ends are included.
pub data Span { low: Kilowatts, high: Kilowatts }

pub const any_demand = Span { low: 0, high: Int.max_value() }

// A table serves any demand until it's narrowed.
pub type Table {
  pub readonly supplies: List<Supply>,
  pub readonly serves: Span,
  pub readonly rows: List<Row>,
  pub readonly denominator: Integer,
}
  // The table totals exactly one.
  claim @rows.sum(row => row.weight.value()) == @denominator.value()
  claim @denominator.value() == total_weight(@supplies)
  // It lists each amount once, from the least to the most.
  claim is_tidy(@rows)
  // For any demand that it serves, it gives the same answers as trying every outcome.
  claim every measure: Measure {
    every demand: Kilowatts {
      if @serves.low <= demand <= @serves.high {
        over_rows(@rows, measure, demand) == over_outcomes(@supplies, measure, demand)
      }
    }
  }

pub spec fn is_tidy(rows: [Row]) -> Bool {
  (every row in rows { row.weight.value() > 0 })
    and (every i in 1..rows.size { rows[i - 1].power < rows[i].power })
}

pub spec fn over_rows(rows: [Row], measure: Measure, demand: Int) -> Int {
  rows.sum(row => row.weight.value() * score(measure, unmet(demand, row.power)))
}

// With no units, it's certain that nothing is available.
pub fn Table.empty() -> Table {
  claim result.supplies.is_empty() and result.serves == any_demand

  one = Integer.from_int(1)
  Table {
    supplies: [],
    serves: any_demand,
    rows: [Row { power: 0, weight: one }],
    denominator: one,
  }
}

pub fn Table.of(supplies: [Supply]) -> Table {
  claim result.supplies == supplies and result.serves == any_demand

  var combined = Table.empty()
  for supply in supplies { combined = combined.plus(supply) }
  combined
}

// Returns the table for these units and one more. It serves a demand if this table serves whatever
// that unit could leave unmet.
pub fn Table.plus(self, supply: Supply) -> Table {
  claim result.supplies == @supplies + [supply]
  claim result.serves.high == @serves.high
  claim result.serves.low == if @serves.low == 0 { 0 } else { @serves.low + supply.full_power }

  var rows = List<Row>()
  rows = with_state(rows, @rows, 0, supply.odds.out)
  rows = with_state(rows, @rows, supply.partial_power, supply.odds.partial)
  rows = with_state(rows, @rows, supply.full_power, supply.odds.full)
  prove over_rows(rows, :certainty, 0) == supply.odds.scale * over_rows(@rows, :certainty, 0)
  proof certainty_is_total(rows, 0)
  proof certainty_is_total(@rows, 0)
  Table {
    supplies: (copy @supplies) + [supply],
    serves: Span {
      ..@serves,
      low: if @serves.low == 0 { 0 } else { @serves.low + supply.full_power },
    },
    rows,
    denominator: @denominator.mul_int(supply.odds.scale),
  }
}

spec fn is_merge(merged: [Row], so_far: [Row], others: [Row], power: Int, weight: Int) -> Bool {
  every measure: Measure {
    every demand: Kilowatts {
      over_rows(merged, measure, demand)
        == over_rows(so_far, measure, demand)
          + weight * over_rows(others, measure, unmet(demand, power))
    }
  }
}

proof fn certainty_is_total(rows: [Row], demand: Int) {
  claim over_rows(rows, :certainty, demand) == rows.sum(row => row.weight.value())
}

// Merges into `so_far` the outcomes in which the new unit gives `power`, a state that has `weight`,
// and the other units give what `others` lists.
fn with_state(take so_far: List<Row>, others: [Row], power: Kilowatts, weight: Int) -> List<Row> {
  proved require is_tidy(so_far), is_tidy(others), weight >= 0
  claim is_tidy(result)
  claim is_merge(result, old so_far, others, power, weight)

  if weight == 0 { return so_far }

  var merged = List<Row>(), next = 0
  for done, other in others {
    // The rows stay in order, because the last one merged is below the next from either list.
    invariant 0 <= next <= so_far.size and is_tidy(merged)
    invariant if merged.last() is some(last) {
      (next == so_far.size or last.power < so_far[next].power)
        and (done == others.size or last.power < others[done].power + power)
    }

    invariant is_merge(merged, so_far[..next], others[..done], power, weight)

    total = other.power + power
    while next < so_far.size and so_far[next].power < total {
      invariant if merged.last() is some(last) {
        (next == so_far.size or last.power < so_far[next].power) and last.power < total
      }

      invariant is_merge(merged, so_far[..next], others[..done], power, weight)

      merged.push(so_far[next])
      next += 1
    }

    var sum = other.weight.mul_int(weight)
    if next < so_far.size and so_far[next].power == total {
      sum = sum.add(so_far[next].weight)
      next += 1
    }

    merged.push(Row { power: total, weight: sum })
  }

  merged.extend(so_far[next..])
  merged
}

// Divided by the table's denominator, these are the chance of a shortfall and the expected missing
// kilowatts.
pub data Risk { shortfall: Integer, missing: Integer }
  where not shortfall.negative, not missing.negative

pub fn Table.risk(self, demand: Kilowatts) -> Risk {
  proved require @serves.low <= demand <= @serves.high
  claim result.shortfall.value() == over_outcomes(@supplies, :shortfall, demand)
  claim result.missing.value() == over_outcomes(@supplies, :missing, demand)

  risk_of(@rows, demand)
}

fn risk_of(rows: [Row], demand: Kilowatts) -> Risk {
  claim result.shortfall.value() == over_rows(rows, :shortfall, demand)
  claim result.missing.value() == over_rows(rows, :missing, demand)

  var shortfall = Integer.from_int(0), missing = Integer.from_int(0)
  for done, row in rows {
    invariant shortfall.value() == over_rows(rows[..done], :shortfall, demand)
    invariant missing.value() == over_rows(rows[..done], :missing, demand)

    if row.power < demand {
      shortfall = shortfall.add(row.weight)
      missing = missing.add(row.weight.mul_int(demand - row.power))
    }
  }

  Risk { shortfall, missing }
}

pub fn is_within(shortfall: Integer, denominator: Integer, limit: Percent) -> Bool {
  shortfall.mul_int(hundred_percent).compare(denominator.mul_int(limit.units)) <= 0
}

// Returns as much of `demand` as can be met within the limit. The answer has to be among the
// demands that the table serves.
pub fn Table.firm_power(self, demand: Kilowatts, limit: Percent) -> Kilowatts {
  proved require @serves.low <= demand <= @serves.high
  claim result <= demand
  claim if can_meet(@supplies, @serves.low, limit) {
    is_need(demand - result, @supplies, demand, limit)
  }

  // This is `is_within`, with the limit's side worked out once for all the rows.
  allowance = @denominator.mul_int(limit.units)
  var shortfall = Integer.from_int(0)
  for done, row in @rows {
    invariant shortfall.value() == @rows[..done].sum(earlier => earlier.weight.value())
    invariant shortfall.value() * hundred_percent <= limit.units * @denominator.value()
    invariant every earlier in @rows[..done] { earlier.power < demand }

    proof short_rows_come_first(@rows, done, min(row.power, demand))
    if row.power >= demand { return demand }
    shortfall = shortfall.add(row.weight)
    if shortfall.mul_int(hundred_percent).compare(allowance) > 0 {
      proof short_rows_come_first(@rows, done + 1, row.power + 1)
      prove if row.power < @serves.low {
        over_rows(@rows, :shortfall, row.power + 1) <= over_rows(@rows, :shortfall, @serves.low)
      }

      return row.power
    }
  }

  proof short_rows_come_first(@rows, @rows.size, demand)
  demand
}

// Returns a table that gives just the same risks for these demands, and is quicker to add units to,
// since it has at most three rows outside them.
pub fn Table.narrowed(take self, serves: Span) -> Table {
  require @serves.low <= serves.low <= serves.high <= @serves.high
  claim result.supplies == (old self).supplies and result.serves == serves

  spec whole = @rows
  var short = take @rows
  ample = short.split_off(short.partition_point(row => row.power < serves.high))
  between = short.split_off(short.partition_point(row => row.power < serves.low))
  prove whole == short + between + ample
  rows = pool_short(short, serves.low) + between + pool_ample(ample, serves.high)
  prove is_alike(rows, whole, serves.low, serves.high)
  proof certainty_is_total(rows, serves.low)
  proof certainty_is_total(whole, serves.low)
  Table { supplies: take @supplies, serves, rows, denominator: take @denominator }
}

// These rows fall short of every demand from `low` up, so only their total weight and their mean
// matter. Two rows that are a kilowatt apart can have both exactly.
fn pool_short(rows: [Row], low: Kilowatts) -> List<Row> {
  proved require every row in rows { row.weight.value() > 0 and row.power < low }
  claim is_tidy(result) and every row in result { row.power < low }
  claim is_alike(result, rows, low, Int.max_value())

  risk = risk_of(rows, low)
  proof all_fall_short(rows, low, low)
  mean = risk.missing.div_rem_floor(risk.shortfall) else return []
  gap = mean.quotient.to_int() else panic("no row is short by more than the demand")
  upper = Row { power: low - gap, weight: risk.shortfall.sub(mean.remainder) }
  pooled: List<Row> = if mean.remainder.is_zero() {
    [upper]
  } else {
    [Row { power: low - gap - 1, weight: mean.remainder }, upper]
  }

  prove over_rows(pooled, :shortfall, low) == risk.shortfall.value()
  prove over_rows(pooled, :missing, low) == risk.missing.value()
  prove every measure: Measure {
    every demand: Kilowatts {
      if low <= demand {
        over_rows(pooled, measure, demand) == over_rows(rows, measure, demand)
      }
    }
  } by {
    all_fall_short(rows, low, demand)
    all_fall_short(pooled, low, demand)
  }

  pooled
}

// These rows are enough for every demand up to `high`, so only their total weight matters.
fn pool_ample(rows: [Row], high: Kilowatts) -> List<Row> {
  proved require every row in rows { row.weight.value() > 0 and row.power >= high }
  claim is_tidy(result) and every row in result { row.power >= high }
  claim is_alike(result, rows, 0, high)

  if rows.is_empty() { return [] }
  var weight = Integer.from_int(0)
  for row in rows { weight = weight.add(row.weight) }
  prove every measure: Measure {
    every demand: Kilowatts {
      if demand <= high {
        over_rows(rows, measure, demand) == weight.value() * score(measure, 0)
      }
    }
  } by {
    all_are_enough(rows, measure, demand)
  }

  [Row { power: high, weight }]
}
