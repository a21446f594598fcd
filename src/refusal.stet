// Finds the window in which a refused request would need the least extra power.
part refusal_proofs

import big { Integer }
import time { Date, epoch_day }
import ./fleet { Unit, in_service, is_under_maintenance }
import ./forecast { Need, Peak, are_needs, is_true_need }
import ./limits { DailyLimits, limit_on }
import ./meaning { can_meet, is_need, unmet }
import ./periods { Period, covers }
import ./quantities { Kilowatts, Percent }
import ./request {
  Request, Window, fits, has_forecast, is_free_window, is_measured, ranks_no_lower,
}
import ./supply { Supply }

// The window's risks are over `denominator`, with the unit out and no extra power.
pub data Refusal { window: Window, need: Kilowatts, denominator: Integer }
  where denominator.sign() > 0

// With this much extra power, every day of the period is within the limit.
pub spec fn is_enough(
  power: Int,
  period: Period,
  units: [Unit],
  peaks: [Peak],
  limits: DailyLimits,
) -> Bool {
  every peak in peaks {
    if covers(period, peak.date) {
      can_meet(in_service(units, peak.date), unmet(peak.demand, power), limit_on(limits, peak.date))
    }
  }
}

// The window is free, and has its true risks. Its need is enough for it, and a kilowatt less is
// enough for no free window. No other that needs as little ranks above it.
pub spec fn is_cheapest(
  shown: Refusal,
  unit: Unit,
  others: [Unit],
  peaks: [Peak],
  asked: Request,
) -> Bool {
  fits(shown.window.period, asked)
    and is_free_window(shown.window.period, unit, peaks)
    and is_measured(shown.window, shown.denominator.value(), others, peaks)
    and is_enough(shown.need, shown.window.period, others, peaks, asked.limits)
    and (every period: Period {
      if fits(period, asked) and is_free_window(period, unit, peaks) {
        (if shown.need > 0 {
          not is_enough(shown.need - 1, period, others, peaks, asked.limits)
        })
          and (if is_enough(shown.need, period, others, peaks, asked.limits) {
            outranks(shown.window, period, shown.denominator.value(), others, peaks)
          })
      }
    })
}

// The window ranks no lower than one that has this period's true risks.
pub spec fn outranks(
  window: Window,
  period: Period,
  denominator: Int,
  units: [Unit],
  peaks: [Peak],
) -> Bool {
  any other: Window {
    other.period == period
      and is_measured(other, denominator, units, peaks)
      and ranks_no_lower(window, other)
  }
}

// `needs` has every forecast day, with what it needs before `units[at]` is taken out. Returns none
// if no window is free.
pub fn explain(units: [Unit], at: Int, peaks: [Peak], needs: [Need], asked: Request) -> Refusal? {
  require 0 <= at < units.size
  proved require are_needs(needs, units, peaks, asked.limits)
  claim if result is some(shown) {
    is_cheapest(shown, units[at], units.without(at), peaks, asked)
  }

  claim if result is none {
    every period: Period {
      not (fits(period, asked) and is_free_window(period, units[at], peaks))
    }
  }

  periods = free_periods(units[at], peaks, asked)
  if periods.is_empty() { return none }

  raised =
    needs_without(units, at, needs.filter(need => asked.allowed.has(need.peak.date)), asked.limits)
  proof peaks_of_needs_in(needs, asked.allowed)
  (least, tied) = cheapest(periods, raised)
  prove every period in periods {
    is_enough(least, period, units.without(at), peaks, asked.limits)
        == suffices(least, period, raised)
      and (least == 0 or not is_enough(least - 1, period, units.without(at), peaks, asked.limits))
  } by {
    needs_say_what_is_enough(least, period, raised, units.without(at), peaks, asked)
    needs_say_what_is_enough(least - 1, period, raised, units.without(at), peaks, asked)
  }

  (window, denominator) = break_tie(tied, units, at, peaks, asked)
  Refusal { window, need: least, denominator }
}

// Returns the least risky of the periods, and the denominator of its risks. Those are worked out
// for no more days than it takes.
fn break_tie(
  tied: [Period],
  units: [Unit],
  at: Int,
  peaks: [Peak],
  asked: Request,
) -> (Window, Integer) {
  proved require 0 <= at < units.size
  proved require every period in tied {
    fits(period, asked) and is_free_window(period, units[at], peaks)
  }

  claim tied.has(result.0.period)
    and is_measured(result.0, result.1.value(), units.without(at), peaks)
  claim every period in tied {
    outranks(result.0, period, result.1.value(), units.without(at), peaks)
  }

  decision = request.decide(units, at, peaks, Request { ..asked, allowed: enclosing(tied) })
  window = request.least_risky(decision.windows, listed => tied.has(listed.period))
    else panic("every free window is listed")
  (window, decision.denominator)
}

fn free_periods(unit: Unit, peaks: [Peak], asked: Request) -> List<Period> {
  claim every period: Period {
    result.has(period) == (fits(period, asked) and is_free_window(period, unit, peaks))
  }

  free_dates = Set.of(peaks.map(peak => peak.date).filter(date => not unit.is_out_on(date)))
  prove every date: Date {
    free_dates.has(date) == (has_forecast(peaks, date) and not is_under_maintenance(unit, date))
  }

  request.candidates(peaks, asked).filter(period => is_among(period, free_dates))
}

fn is_among(period: Period, dates: Set<Date>) -> Bool {
  claim result == every date: Date {
    if covers(period, date) { dates.has(date) }
  }

  period.dates().all(date => dates.has(date))
}

// Taking a unit out adds to a day's need, but by no more than the unit's capacity. So this takes
// each need off its peak, and looks only that far for the rest.
fn needs_without(units: [Unit], at: Int, needs: [Need], limits: DailyLimits) -> List<Need> {
  proved require 0 <= at < units.size, every need in needs { is_true_need(need, units, limits) }
  claim are_needs(result, units.without(at), needs.map(need => need.peak), limits)

  var others = copy units
  unit = others.remove(at)
  lowered = needs.map(need => Peak { ..need.peak, demand: need.peak.demand - need.power })
  prove every peak in lowered {
    can_meet(
      in_service(others, peak.date),
      unmet(peak.demand, unit.supply.full_power),
      limit_on(limits, peak.date),
    )
  } by {
    fleet.cost_of_an_outage(units, at, peak.date, peak.demand, limit_on(limits, peak.date))
  }

  more = forecast.needs_up_to(unit.supply.full_power, others, lowered, limits)
  raised =
    List.filled_by(needs.size, i => Need { ..needs[i], power: needs[i].power + more[i].power })
  prove every i, need in raised { is_true_need(need, others, limits) } by {
    fleet.cost_of_an_outage(
      units,
      at,
      need.peak.date,
      lowered[i].demand + 1,
      limit_on(limits, need.peak.date),
    )
  }

  raised
}

// Returns the least that any of the periods needs, and those that need just that.
fn cheapest(periods: [Period], needs: [Need]) -> (Kilowatts, List<Period>) {
  claim every period: Period {
    result.1.has(period) == (periods.has(period) and suffices(result.0, period, needs))
  }

  claim result.0 == 0 or every period in periods { not suffices(result.0 - 1, period, needs) }

  least = periods.map(period => need_of(period, needs)).min() else panic("there's a period")
  (least, periods.filter(period => need_of(period, needs) == least))
}

fn need_of(period: Period, needs: [Need]) -> Kilowatts {
  claim suffices(result, period, needs) and (result == 0 or not suffices(result - 1, period, needs))

  var most = 0
  for need in needs {
    if period.has(need.peak.date) { most = max(most, need.power) }
  }

  most
}

// Returns the shortest period that includes all of these.
fn enclosing(periods: [Period]) -> Period {
  claim every period in periods {
    epoch_day(result.first) <= epoch_day(period.first)
      and epoch_day(period.last) <= epoch_day(result.last)
  }

  var whole = periods[0]
  for period in periods {
    if period.first < whole.first { whole.first = period.first }
    if period.last > whole.last { whole.last = period.last }
  }

  whole
}
