// Finds the window in which a refused request would need the least extra power.
import big { Integer }
import ./fleet { Period, Unit }
import ./forecast { Need, Peak }
import ./quantities { Kilowatts, Percent }
import ./request { Request, Window }

// The window's risks are over `denominator`, with the unit out and no extra power.
pub data Refusal { window: Window, need: Kilowatts, denominator: Integer }
  where denominator.sign() > 0

// `needs` has every forecast day, with what it needs before `units[at]` is taken out. Returns none
// if no window is free.
pub fn explain(units: [Unit], at: Int, needs: [Need], asked: Request) -> Refusal? {
  require 0 <= at < units.size

  peaks = needs.map(need => need.peak)
  periods = free_periods(units[at], peaks, asked)
  if periods.is_empty() { return none }

  allowed = needs.filter(need => asked.allowed.has(need.peak.date))
  (least, tied) = cheapest(periods, needs_without(units, at, allowed, asked.limit))

  // The risks only break the tie, so they're worked out for no more days than that takes.
  decision = request.decide(units, at, peaks, Request { ..asked, allowed: around(tied) })
  window = request.least_risky(decision.windows, listed => tied.has(listed.period))
    else panic("every free window is listed")
  Refusal { window, need: least, denominator: decision.denominator }
}

fn free_periods(unit: Unit, peaks: [Peak], asked: Request) -> List<Period> {
  free_dates = Set.of(peaks.map(peak => peak.date).filter(date => not unit.is_out_on(date)))
  request.candidates(peaks, asked)
    .filter(period => period.dates().all(date => free_dates.has(date)))
}

// Taking a unit out adds to a day's need, but by no more than the unit's capacity. So this takes
// each need off its peak, and looks only that far for the rest.
fn needs_without(units: [Unit], at: Int, needs: [Need], limit: Percent) -> List<Need> {
  var others = copy units
  unit = others.remove(at)
  lowered = needs.map(need => Peak { ..need.peak, demand: need.peak.demand - need.power })
  more = forecast.needs(others, lowered, limit, unit.supply.full_power)
  List.filled_by(needs.size, i => Need { ..needs[i], power: needs[i].power + more[i].power })
}

// Returns the least that any of the periods needs, and those that need just that.
fn cheapest(periods: [Period], needs: [Need]) -> (Kilowatts, List<Period>) {
  least = periods.map(period => need_of(period, needs)).min() else panic("there's a period")
  (least, periods.filter(period => need_of(period, needs) == least))
}

fn need_of(period: Period, needs: [Need]) -> Kilowatts {
  var most = 0
  for need in needs {
    if period.has(need.peak.date) { most = max(most, need.power) }
  }

  most
}

// Returns the shortest period that includes all of these.
fn around(periods: [Period]) -> Period {
  var whole = periods[0]
  for period in periods {
    if period.first < whole.first { whole.first = period.first }
    if period.last > whole.last { whole.last = period.last }
  }

  whole
}
