// The generating units, and when each is under maintenance.
import time { Date }
import unicode
import ./meaning { Measure, can_meet, over_outcomes, total_weight, unmet }
import ./quantities { Percent }
import ./supply { Odds, Supply }

// Both ends are included.
pub data Period { first: Date, last: Date }

pub fn Period.has(self, date: Date) -> Bool {
  claim result == covers(self, date)

  @first.day_number() <= date.day_number() <= @last.day_number()
}

pub fn Period.dates(self) -> List<Date> {
  claim every date: Date { result.has(date) == covers(self, date) }
  claim result.size == max(0, time.epoch_day(@last) - time.epoch_day(@first) + 1)
  claim every at, date in result { time.epoch_day(date) == time.epoch_day(@first) + at }

  @first.through(@last)
}

pub Period is Shown {
  fn text(self) -> Text {
    if @first == @last { "{@first}" } else { "{@first} to {@last}" }
  }
}

pub const calendar = Period {
  first: Date { year: 0, month: 1, day: 1 },
  last: Date { year: 9999, month: 12, day: 31 },
}

// A week runs from Monday to Sunday, unless the calendar begins or ends first.
pub fn week_of(date: Date) -> Period {
  claim covers(result, date) and time.epoch_day(result.last) - time.epoch_day(result.first) < 7
  claim time.weekday_of(result.first) == 1 or result.first == calendar.first
  claim time.weekday_of(result.last) == 7 or result.last == calendar.last

  sunday = date.plus_days(7 - date.weekday()) else calendar.last
  Period { first: date.monday(), last: sunday }
}

pub data Unit { name: Text, supply: Supply, outages: List<Period> = [] }

pub spec fn covers(period: Period, date: Date) -> Bool {
  time.epoch_day(period.first) <= time.epoch_day(date) <= time.epoch_day(period.last)
}

pub spec fn is_under_maintenance(unit: Unit, date: Date) -> Bool {
  any outage in unit.outages { covers(outage, date) }
}

// What the spec says a day's risk comes from: the units under maintenance are simply left out.
pub spec fn in_service(units: [Unit], date: Date) -> [Supply] {
  last = units.last() else return []
  others = in_service(units[..units.size - 1], date)
  if is_under_maintenance(last, date) { others } else { others + [last.supply] }
}

pub fn Unit.is_out_on(self, date: Date) -> Bool {
  claim result == is_under_maintenance(self, date)

  @outages.any(outage => outage.has(date))
}

// A unit under maintenance is certain to be out. It keeps its scale, so that every day's table has
// the same denominator, and risks on different days can be added and compared as whole numbers.
pub fn Unit.supply_on(self, date: Date) -> Supply {
  claim result == as_scheduled(self, date)

  if not @is_out_on(date) { return @supply }
  scale = @supply.odds.scale
  Supply { ..@supply, odds: Odds { full: 0, partial: 0, out: scale, scale } }
}

pub fn supplies_on(units: [Unit], date: Date) -> List<Supply> {
  claim result == all_as_scheduled(units, date)

  units.map(unit => unit.supply_on(date))
}

pub fn names_out_on(units: [Unit], date: Date) -> List<Text> {
  claim result == units.filter(unit => is_under_maintenance(unit, date)).map(unit => unit.name)

  units.filter(unit => unit.is_out_on(date)).map(unit => unit.name)
}

pub spec fn as_scheduled(unit: Unit, date: Date) -> Supply {
  scale = unit.supply.odds.scale
  idle = Supply { ..unit.supply, odds: Odds { full: 0, partial: 0, out: scale, scale } }
  if is_under_maintenance(unit, date) { idle } else { unit.supply }
}

pub spec fn all_as_scheduled(units: [Unit], date: Date) -> [Supply] {
  units.map(unit => as_scheduled(unit, date))
}

// The denominator that all of a fleet's tables share.
pub spec fn fleet_weight(units: [Unit]) -> Int {
  claim result > 0

  last = units.last() else return 1
  last.supply.odds.scale * fleet_weight(units[..units.size - 1])
}

// A unit under maintenance contributes nothing: every figure is the same fraction as it would be if
// the unit didn't exist.
pub proof fn maintenance_contributes_nothing(
  units: [Unit],
  date: Date,
  measure: Measure,
  demand: Int,
) {
  require demand >= 0
  claim total_weight(all_as_scheduled(units, date)) == fleet_weight(units)
  claim over_outcomes(all_as_scheduled(units, date), measure, demand)
      * total_weight(in_service(units, date))
    == over_outcomes(in_service(units, date), measure, demand) * fleet_weight(units)

  idle_units_scale_the_total(units, date)
  idle_units_scale_each_figure(units, date, measure, demand)
}

pub proof fn idle_units_meet_nothing(units: [Unit], date: Date, demand: Int, limit: Percent) {
  require demand >= 0

  spec whole = all_as_scheduled(units, date)
  spec running = in_service(units, date)
  claim can_meet(whole, demand, limit) == can_meet(running, demand, limit)

  maintenance_contributes_nothing(units, date, :shortfall, demand)
  meaning.no_riskier_can_meet(whole, demand, running, demand, limit)
}

// Taking a unit out never raises the demand that can be met, and lowers it by no more than its
// capacity.
pub proof fn cost_of_an_outage(units: [Unit], at: Int, date: Date, demand: Int, limit: Percent) {
  require 0 <= at < units.size, demand >= 0

  spec whole = in_service(units, date)
  spec others = in_service(units.without(at), date)
  claim if can_meet(others, demand, limit) { can_meet(whole, demand, limit) }
  claim if can_meet(whole, demand, limit) {
    can_meet(others, unmet(demand, units[at].supply.full_power), limit)
  }

  in_service_without(units, at, date)
  if is_under_maintenance(units[at], date) {
    meaning.less_can_be_met(others, unmet(demand, units[at].supply.full_power), demand, limit)
  } else {
    meaning.limit_ignores_order(whole, others + [units[at].supply], demand, limit)
    meaning.worth_of_a_unit(others, units[at].supply, demand, limit)
  }
}

pub proof fn in_service_without(units: [Unit], at: Int, date: Date) {
  require 0 <= at < units.size
  decreases units.size
  claim if is_under_maintenance(units[at], date) {
    in_service(units, date) == in_service(units.without(at), date)
  } else {
    is_permutation(
      in_service(units, date),
      in_service(units.without(at), date) + [units[at].supply],
    )
  }

  earlier = units[..units.size - 1]
  if at < earlier.size { in_service_without(earlier, at, date) }
}

spec fn idle_weight(units: [Unit], date: Date) -> Int {
  last = units.last() else return 1
  others = idle_weight(units[..units.size - 1], date)
  if is_under_maintenance(last, date) { last.supply.odds.scale * others } else { others }
}

proof fn idle_units_scale_the_total(units: [Unit], date: Date) {
  claim total_weight(all_as_scheduled(units, date)) == fleet_weight(units)
  claim fleet_weight(units) == idle_weight(units, date) * total_weight(in_service(units, date))

  last = units.last() else return
  others = units[..units.size - 1]
  prove all_as_scheduled(units, date) == all_as_scheduled(others, date) + [as_scheduled(last, date)]
  idle_units_scale_the_total(others, date)
}

proof fn idle_units_scale_each_figure(units: [Unit], date: Date, measure: Measure, demand: Int) {
  require demand >= 0
  claim over_outcomes(all_as_scheduled(units, date), measure, demand)
    == idle_weight(units, date) * over_outcomes(in_service(units, date), measure, demand)

  last = units.last() else return
  others = units[..units.size - 1]
  prove all_as_scheduled(units, date) == all_as_scheduled(others, date) + [as_scheduled(last, date)]
  idle_units_scale_each_figure(others, date, measure, unmet(demand, last.supply.full_power))
  idle_units_scale_each_figure(others, date, measure, unmet(demand, last.supply.partial_power))
  idle_units_scale_each_figure(others, date, measure, demand)
}

// Names that read the same have the same key, whatever their case, the kind or number of spaces
// between their words, and any invisible characters.
pub fn name_key(name: Str) -> Text {
  var visible = ""
  for c in name.chars {
    if is_gap(c) { visible.push(' ') } else if not is_invisible(c) { visible.push_char(c) }
  }

  unicode.name_key(unicode.words(visible).join(" "))
}

// A space, a tab or the like, or a blank that Unicode calls a symbol, in braille or in music.
fn is_gap(c: Char) -> Bool { c.is_space() or c is '\u{2800}' | '\u{1d159}' }

// The ranges aren't among Unicode's ignorable characters, but aren't drawn either. They mark a note
// or a picture in a document's text, and arrange hieroglyphs.
fn is_invisible(c: Char) -> Bool {
  unicode.is_default_ignorable(c)
    or unicode.category(c) is :control
    or c is '\u{fff9}'..='\u{fffc}' | '\u{13430}'..='\u{1343f}'
}

pub fn find_unit(units: [Unit], name: Str) -> Int? {
  claim if result is some(at) {
    0 <= at < units.size and name_key(units[at].name) == name_key(name)
  } else {
    every unit in units { name_key(unit.name) != name_key(name) }
  }

  key = name_key(name)
  units.find_where(unit => name_key(unit.name) == key)
}
