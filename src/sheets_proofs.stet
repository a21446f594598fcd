// Why a table's rows, and their running total, are the true chances on each day of a stretch.
part of sheets

proof fn row_is_exact(combined: Table, at: Int) {
  require combined.serves == any_demand, 0 <= at < combined.rows.size
  claim over_outcomes(combined.supplies, :shortfall, combined.rows[at].power)
    == combined.rows[..at].sum(row => row.weight.value())
  claim if combined.rows[at].power < Int.max_value() {
    exactly(combined.supplies, combined.rows[at].power) == combined.rows[at].weight.value()
  }

  rows = combined.rows
  capacity.short_rows_come_first(rows, at, rows[at].power)
  capacity.short_rows_come_first(rows, at + 1, rows[at].power + 1)
}

proof fn rows_are_the_possible_amounts(combined: Table, power: Int) {
  require combined.serves == any_demand, 0 <= power < Int.max_value()
  claim (any row in combined.rows { row.power == power })
    == (exactly(combined.supplies, power) != 0)

  if combined.rows.find_where(row => row.power == power) is some(at) {
    row_is_exact(combined, at)
  } else {
    prove over_rows(combined.rows, :shortfall, power + 1)
      == over_rows(combined.rows, :shortfall, power)
  }
}

proof fn idle_units_change_no_level(levels: [Level], units: [Unit], date: Date) {
  require lists(levels, all_as_scheduled(units, date))
  claim lists(levels, in_service(units, date))

  (whole, running) = (all_as_scheduled(units, date), in_service(units, date))
  prove every level in levels { is_true_level(level, running) } by {
    same_fractions(units, date, level.power)
    figures.equal_fractions_show_alike(
      level.chance_of_less,
      100 * over_outcomes(whole, :shortfall, level.power),
      total_weight(whole),
      100 * over_outcomes(running, :shortfall, level.power),
      total_weight(running),
    )

    // The same reason covers the other column.
    figures.equal_fractions_show_alike(
      level.chance,
      100 * exactly(whole, level.power),
      total_weight(whole),
      100 * exactly(running, level.power),
      total_weight(running),
    )
  }

  prove every power in 0..Int.max_value() {
    (exactly(whole, power) != 0) == (exactly(running, power) != 0)
  } by {
    same_fractions(units, date, power)
  }
}

proof fn same_fractions(units: [Unit], date: Date, power: Int) {
  require power >= 0

  spec whole = all_as_scheduled(units, date)
  spec running = in_service(units, date)
  claim over_outcomes(whole, :shortfall, power) * total_weight(running)
    == over_outcomes(running, :shortfall, power) * total_weight(whole)
  claim exactly(whole, power) * total_weight(running)
    == exactly(running, power) * total_weight(whole)

  fleet.maintenance_contributes_nothing(units, date, :shortfall, power)
  fleet.maintenance_contributes_nothing(units, date, :shortfall, power + 1)
}

proof fn same_outages_same_fleet(units: [Unit], one: Date, other: Date) {
  require has_same_outages(units, one, other)
  claim in_service(units, one) == in_service(units, other)
  claim units.filter(unit => is_under_maintenance(unit, one))
    == units.filter(unit => is_under_maintenance(unit, other))
}
