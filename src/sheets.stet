// What the capacity command says, figure by figure. report lays it out.
part sheets_proofs

import big { Integer }
import time { Date }
import ./capacity { Table, any_demand, over_rows }
import ./figures { Precision, chance_text, shows }
import ./fleet { Unit, all_as_scheduled, in_service, is_under_maintenance }
import ./meaning { exactly, over_outcomes, total_weight }
import ./periods { Period, covers }
import ./quantities { Kilowatts }
import ./stretches { has_same_outages, is_split, is_stretch }
import ./supply { Supply }

pub data Level { power: Kilowatts, chance: Text, chance_of_less: Text }

// `out` names the units that are under maintenance.
pub data Sheet { period: Period, out: List<Text>, levels: List<Level>, total: Text }

// The levels are the amounts that these supplies could give, in order, with their true chances.
pub spec fn lists(levels: [Level], supplies: [Supply]) -> Bool {
  (every i in 1..levels.size { levels[i - 1].power < levels[i].power })
    and (every level in levels { is_true_level(level, supplies) })
    and (every power in 0..Int.max_value() {
      (any level in levels { level.power == power }) == (exactly(supplies, power) != 0)
    })
}

// `exactly` looks at one kilowatt more, so it can't speak of the very largest Int.
pub spec fn is_true_level(level: Level, supplies: [Supply]) -> Bool {
  less = over_outcomes(supplies, :shortfall, level.power)
  shows(level.chance_of_less, 100 * less, total_weight(supplies))
    and (level.power == Int.max_value()
      or shows(level.chance, 100 * exactly(supplies, level.power), total_weight(supplies)))
}

pub spec fn is_true_on(sheet: Sheet, units: [Unit], date: Date) -> Bool {
  sheet.out == units.filter(unit => is_under_maintenance(unit, date)).map(unit => unit.name)
    and lists(sheet.levels, in_service(units, date))
    and shows(sheet.total, 100, 1)
}

// A week has one sheet, unless an outage begins or ends partway through it.
pub fn for_week(units: [Unit], date: Date, precision: Precision) -> List<Sheet> {
  claim is_split(units, periods.week_of(date), result.map(sheet => sheet.period))

  // A sheet is true of the units in service on every day under its heading.
  claim every sheet in result {
    every day: Date {
      if covers(sheet.period, day) { is_true_on(sheet, units, day) }
    }
  }

  parts = stretches.split(units, periods.week_of(date))
  sheets = parts.map(period => sheet_for(units, period, precision))
  prove sheets.map(sheet => sheet.period) == parts
  sheets
}

fn sheet_for(units: [Unit], period: Period, precision: Precision) -> Sheet {
  proved require is_stretch(units, period)
  claim result.period == period
  claim every day: Date {
    if covers(period, day) { is_true_on(result, units, day) }
  }

  combined = Table.of(fleet.supplies_on(units, period.first))
  (levels, total) = levels_of(combined, precision)
  proof idle_units_change_no_level(levels, units, period.first)
  sheet = Sheet { period, out: fleet.names_out_on(units, period.first), levels, total }
  prove every day: Date {
    if covers(period, day) { is_true_on(sheet, units, day) }
  } by {
    same_outages_same_fleet(units, period.first, day)
  }

  sheet
}

// Returns the levels, and the total of their chances.
fn levels_of(combined: Table, precision: Precision) -> (List<Level>, Text) {
  proved require combined.serves == any_demand
  claim lists(result.0, combined.supplies) and shows(result.1, 100, 1)

  var levels = List<Level>(), total = Integer.from_int(0)
  for done, row in combined.rows {
    invariant total.value() == combined.rows[..done].sum(earlier => earlier.weight.value())
    invariant levels.size == done
    invariant every at, level in levels {
      level.power == combined.rows[at].power and is_true_level(level, combined.supplies)
    }

    proof row_is_exact(combined, done)
    levels.push(Level {
      power: row.power,
      chance: chance_text(row.weight, combined.denominator, precision),
      chance_of_less: chance_text(total, combined.denominator, precision),
    })

    total = total.add(row.weight)
  }

  prove every power in 0..Int.max_value() {
    (any level in levels { level.power == power }) == (exactly(combined.supplies, power) != 0)
  } by {
    rows_are_the_possible_amounts(combined, power)
  }

  (levels, chance_text(total, combined.denominator, precision))
}
