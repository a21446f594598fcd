// The generating units, and when each is under maintenance.
part fleet_proofs

import time { Date }
import ./meaning { Measure, can_meet, over_outcomes, total_weight, unmet }
import ./names { name_key }
import ./periods { Period, covers }
import ./quantities { Percent }
import ./supply { Odds, Supply }

pub data Unit { name: Text, supply: Supply, outages: List<Period> = [] }

pub spec fn is_under_maintenance(unit: Unit, date: Date) -> Bool {
  any outage in unit.outages { covers(outage, date) }
}

// What the spec says a day's risk comes from: the units under maintenance are simply left out.
pub spec fn in_service(units: [Unit], date: Date) -> [Supply] {
  last = units.last() else return []
  others = in_service(units[..units.size - 1], date)
  if is_under_maintenance(last, date) { others } else { others + [last.supply] }
}

pub fn Unit.is_out_on(self, date: Date) -> Bool {
  claim result == is_under_maintenance(self, date)

  @outages.any(outage => outage.has(date))
}

// A unit under maintenance is certain to be out. It keeps its scale, so that every day's table has
// the same denominator, and risks on different days can be added and compared as whole numbers.
pub fn Unit.supply_on(self, date: Date) -> Supply {
  claim result == as_scheduled(self, date)

  if not @is_out_on(date) { return @supply }
  scale = @supply.odds.scale
  Supply { ..@supply, odds: Odds { full: 0, partial: 0, out: scale, scale } }
}

pub fn supplies_on(units: [Unit], date: Date) -> List<Supply> {
  claim result == all_as_scheduled(units, date)

  units.map(unit => unit.supply_on(date))
}

pub fn names_out_on(units: [Unit], date: Date) -> List<Text> {
  claim result == units.filter(unit => is_under_maintenance(unit, date)).map(unit => unit.name)

  units.filter(unit => unit.is_out_on(date)).map(unit => unit.name)
}

pub spec fn as_scheduled(unit: Unit, date: Date) -> Supply {
  scale = unit.supply.odds.scale
  idle = Supply { ..unit.supply, odds: Odds { full: 0, partial: 0, out: scale, scale } }
  if is_under_maintenance(unit, date) { idle } else { unit.supply }
}

pub spec fn all_as_scheduled(units: [Unit], date: Date) -> [Supply] {
  units.map(unit => as_scheduled(unit, date))
}

// The denominator that all of a fleet's tables share.
pub spec fn fleet_weight(units: [Unit]) -> Int {
  claim result > 0

  last = units.last() else return 1
  last.supply.odds.scale * fleet_weight(units[..units.size - 1])
}

pub fn find_unit(units: [Unit], name: Str) -> Int? {
  claim if result is some(at) {
    0 <= at < units.size and name_key(units[at].name) == name_key(name)
  } else {
    every unit in units { name_key(unit.name) != name_key(name) }
  }

  key = name_key(name)
  units.find_where(unit => name_key(unit.name) == key)
}
