// The generating units, and when each is under maintenance.
import time { Date }
import unicode
import ./supply { Odds, Supply }

// Both ends are included.
pub data Period { first: Date, last: Date }

pub fn Period.has(self, date: Date) -> Bool {
  @first.day_number() <= date.day_number() <= @last.day_number()
}

pub fn Period.dates(self) -> List<Date> {
  claim every date: Date { result.has(date) == @has(date) }

  @first.through(@last)
}

pub Period is Shown {
  fn text(self) -> Text {
    if @first == @last { "{@first}" } else { "{@first} to {@last}" }
  }
}

pub const calendar = Period {
  first: Date { year: 0, month: 1, day: 1 },
  last: Date { year: 9999, month: 12, day: 31 },
}

// A week runs from Monday to Sunday, unless the calendar begins or ends first.
pub fn week_of(date: Date) -> Period {
  sunday = date.plus_days(7 - date.weekday()) else calendar.last
  Period { first: date.monday(), last: sunday }
}

pub data Unit { name: Text, supply: Supply, outages: List<Period> = [] }

pub fn Unit.is_out_on(self, date: Date) -> Bool { @outages.any(outage => outage.has(date)) }

// A unit under maintenance is certain to be out. It keeps its scale, so that every day's table has
// the same denominator, and risks on different days can be added and compared as whole numbers.
pub fn Unit.supply_on(self, date: Date) -> Supply {
  if not @is_out_on(date) { return @supply }
  scale = @supply.odds.scale
  Supply { ..@supply, odds: Odds { full: 0, partial: 0, out: scale, scale } }
}

pub fn supplies_on(units: [Unit], date: Date) -> List<Supply> {
  units.map(unit => unit.supply_on(date))
}

// Names match whatever their case.
pub fn find_unit(units: [Unit], name: Str) -> Int? {
  claim if result is some(at) { 0 <= at < units.size }

  key = unicode.name_key(name)
  units.find_where(unit => unicode.name_key(unit.name) == key)
}
