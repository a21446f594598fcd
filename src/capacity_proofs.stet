// What some rows add up to, if it's known which of them fall short.
part of capacity

// A demand that falls between two rows is missed by all the rows before it, and by no others.
pub proof fn short_rows_come_first(rows: [Row], count: Int, demand: Int) {
  require 0 <= count <= rows.size
  require every at, row in rows { (row.power < demand) == (at < count) }
  decreases rows.size
  claim over_rows(rows, :shortfall, demand) == rows[..count].sum(row => row.weight.value())

  if rows.size > 0 {
    short_rows_come_first(rows[..rows.size - 1], min(count, rows.size - 1), demand)
  }
}

spec fn is_alike(one: [Row], other: [Row], low: Int, high: Int) -> Bool {
  every measure: Measure {
    every demand: Kilowatts {
      if low <= demand <= high {
        over_rows(one, measure, demand) == over_rows(other, measure, demand)
      }
    }
  }
}

proof fn all_fall_short(rows: [Row], low: Int, demand: Int) {
  require low <= demand, every row in rows { row.weight.value() > 0 and row.power < low }

  spec weight = over_rows(rows, :shortfall, low)
  claim over_rows(rows, :certainty, demand) == weight
    and over_rows(rows, :shortfall, demand) == weight
  claim over_rows(rows, :missing, demand)
    == over_rows(rows, :missing, low) + weight * (demand - low)
  claim rows.size <= weight <= over_rows(rows, :missing, low)

  if rows.size > 0 { all_fall_short(rows[..rows.size - 1], low, demand) }
}

proof fn all_are_enough(rows: [Row], measure: Measure, demand: Int) {
  require every row in rows { row.power >= demand }
  claim over_rows(rows, measure, demand) == rows.sum(row => row.weight.value()) * score(measure, 0)

  if rows.size > 0 { all_are_enough(rows[..rows.size - 1], measure, demand) }
}
