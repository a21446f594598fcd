// Works out the risk on each forecast day.
import big { Integer }
import parallel
import time { Date }
import ./capacity { Risk, Table }
import ./fleet { Unit, supplies_on }
import ./quantities { Kilowatts }

pub data Peak { date: Date, demand: Kilowatts }
pub data Day { peak: Peak, risk: Risk }

// Every day's risk has the same denominator.
pub data Outlook { days: List<Day>, denominator: Integer }

pub fn assess(units: [Unit], peaks: [Peak]) -> Outlook {
  var denominator = Integer.from_int(1)
  for unit in units { denominator = denominator.mul_int(unit.supply.odds.scale) }
  Outlook { days: assess_with(Table.empty(), units, peaks), denominator }
}

// Neighboring days have nearly the same units in service, so their tables share most of the work.
// This adds to `shared` the units that are the same on all of these days, and leaves the others to
// each half of the days.
fn assess_with(shared: Table, units: [Unit], peaks: [Peak]) -> List<Day> {
  first = peaks.first() else return []
  var combined = copy shared, changing = List<Unit>()
  for unit in units {
    if peaks.all(peak => unit.is_out_on(peak.date) == unit.is_out_on(first.date)) {
      combined = combined.plus(unit.supply_on(first.date))
    } else {
      changing.push(unit)
    }
  }

  if changing.is_empty() {
    return peaks.map(peak => Day { peak, risk: combined.risk(peak.demand) })
  }

  half = peaks.size / 2
  (earlier, later) = parallel.both_complete(
    () => assess_with(combined, changing, peaks[..half]),
    () => assess_with(combined, changing, peaks[half..]),
  )
  earlier + later
}

// The sum of the days' chances is the expected number of days that have a shortfall.
pub fn total_risk(days: [Day]) -> Risk {
  claim result.shortfall.value() == days.sum(day => day.risk.shortfall.value())
  claim result.missing.value() == days.sum(day => day.risk.missing.value())

  var shortfall = Integer.from_int(0), missing = Integer.from_int(0)
  for day in days {
    shortfall = shortfall.add(day.risk.shortfall)
    missing = missing.add(day.risk.missing)
  }

  Risk { shortfall, missing }
}
