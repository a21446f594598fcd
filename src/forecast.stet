// Works out the risk on each forecast day, and the extra power that would bring it within a limit.
part forecast_proofs

import big { Integer }
import parallel
import time { Date }
import ./capacity { Risk, Span, Table }
import ./fleet { Unit, all_as_scheduled, as_scheduled, fleet_weight, in_service }
import ./limits { DailyLimits, limit_on }
import ./meaning { can_meet, is_need, over_outcomes, total_weight, unmet }
import ./quantities { Kilowatts }
import ./supply { Supply }

pub data Peak { date: Date, demand: Kilowatts }
pub data Day { peak: Peak, risk: Risk }

// Every day's risk has the same denominator.
pub data Outlook { days: List<Day>, denominator: Integer } where denominator.sign() > 0

// The day's risk, over `denominator`, is what trying every outcome of the units in service gives.
pub spec fn is_true(day: Day, denominator: Int, units: [Unit]) -> Bool {
  running = in_service(units, day.peak.date)
  day.risk.shortfall.value() * total_weight(running)
      == over_outcomes(running, :shortfall, day.peak.demand) * denominator
    and day.risk.missing.value() * total_weight(running)
      == over_outcomes(running, :missing, day.peak.demand) * denominator
}

pub fn assess(units: [Unit], peaks: [Peak]) -> Outlook {
  claim result.days.size == peaks.size
  claim every at, day in result.days {
    day.peak == peaks[at] and is_true(day, result.denominator.value(), units)
  }

  var denominator = Integer.from_int(1)
  for done, unit in units {
    invariant denominator.value() == fleet_weight(units[..done])

    denominator = denominator.mul_int(unit.supply.odds.scale)
  }

  days = walk(Table.empty(), units, peaks, :risk).map(finding => {
    :risk(day) = finding else panic("the walk was asked for risks")
    day
  })

  prove every day in days { is_true(day, fleet_weight(units), units) } by {
    fleet.maintenance_contributes_nothing(units, day.peak.date, :shortfall, day.peak.demand)
    fleet.maintenance_contributes_nothing(units, day.peak.date, :missing, day.peak.demand)
  }

  Outlook { days, denominator }
}

// `power` is the least extra power that would bring the day within a limit.
pub data Need { peak: Peak, power: Kilowatts }

pub spec fn is_true_need(need: Need, units: [Unit], limits: DailyLimits) -> Bool {
  is_need(
    need.power,
    in_service(units, need.peak.date),
    need.peak.demand,
    limit_on(limits, need.peak.date),
  )
}

pub spec fn are_needs(found: [Need], units: [Unit], peaks: [Peak], limits: DailyLimits) -> Bool {
  found.map(need => need.peak) == peaks
    and every need in found { is_true_need(need, units, limits) }
}

pub spec fn needs_at_most(most: Int, units: [Unit], peak: Peak, limits: DailyLimits) -> Bool {
  peak.demand <= most
    or can_meet(in_service(units, peak.date), peak.demand - most, limit_on(limits, peak.date))
}

// Returns each day's need, however large.
pub fn needs(units: [Unit], peaks: [Peak], limits: DailyLimits) -> List<Need> {
  claim are_needs(result, units, peaks, limits)

  needs_up_to(Int.max_value(), units, peaks, limits)
}

// This is quicker than `needs`, since its tables are narrower, but the caller has to know that no
// day needs more than `most`. A day that does need more still gets a figure, which may be wrong.
pub fn needs_up_to(
  most: Kilowatts,
  units: [Unit],
  peaks: [Peak],
  limits: DailyLimits,
) -> List<Need> {
  claim result.size == peaks.size and every at, need in result { need.peak == peaks[at] }
  claim every need in result {
    if needs_at_most(most, units, need.peak, limits) { is_true_need(need, units, limits) }
  }

  found = walk(Table.empty(), units, peaks, :need(limits, most)).map(finding => {
    :need(need) = finding else panic("the walk was asked for needs")
    need
  })

  prove every need in found {
    if needs_at_most(most, units, need.peak, limits) { is_true_need(need, units, limits) }
  } by {
    idle_units_change_no_need(need, units, limits, most)
  }

  found
}

// Risks and needs are read from the same tables, so one walk over the days serves both jobs. It's
// asked one question, and finds that case's answer for each day.
type Question = risk | need(limits: DailyLimits, most: Kilowatts)
type Finding = risk(Day) | need(Need)

// How far below a day's peak its table has to reach.
fn Question.depth(self) -> Kilowatts {
  match self {
    :risk => 0
    :need(_, most) => most
  }
}

// Neighboring days have nearly the same units in service, so their tables share most of the work.
// This adds to `shared` the units that are the same on all of these days, and leaves the others to
// each half of the days. As it goes, it narrows the table to the demands that can still matter.
fn walk(shared: Table, units: [Unit], peaks: [Peak], question: Question) -> List<Finding> {
  claim result.size == peaks.size
  claim every at, finding in result {
    answers(finding, question, lineup(shared.supplies, units, peaks[at].date), peaks[at])
  }

  first = peaks.first() else return []
  wanted = left_unmet(span_of(peaks), question.depth())
  var to_come = units.sum(unit => unit.supply.full_power)
  var combined = shared.narrowed(left_unmet(wanted, to_come)), changing = List<Unit>()
  for done, unit in units {
    invariant to_come == capacity_of(changing) + capacity_of(units[done..])
    invariant combined.serves.low == unmet(wanted.low, to_come)
      and combined.serves.high == wanted.high
    invariant every peak in peaks {
      is_permutation(
        lineup(combined.supplies, changing, peak.date),
        lineup(shared.supplies, units[..done], peak.date),
      )
    }

    proof either_place_will_do(combined.supplies, changing, shared.supplies, units, done, peaks)
    if peaks.all(peak => unit.is_out_on(peak.date) == unit.is_out_on(first.date)) {
      // So the first day can stand for all of them.
      prove every peak in peaks {
        as_scheduled(unit, peak.date) == as_scheduled(unit, first.date)
      }

      to_come -= unit.supply.full_power
      combined = combined.plus(unit.supply_on(first.date)).narrowed(left_unmet(wanted, to_come))
    } else {
      changing.push(unit)
    }
  }

  proof same_answers(combined.supplies, changing, shared.supplies, units, peaks, question)
  if changing.is_empty() { return peaks.map(peak => look_up(combined, peak, question)) }

  half = peaks.size / 2
  (earlier, later) = parallel.both_complete(
    () => walk(combined, changing, peaks[..half], question),
    () => walk(combined, changing, peaks[half..], question),
  )
  earlier + later
}

fn look_up(combined: Table, peak: Peak, question: Question) -> Finding {
  proved require combined.serves.low <= unmet(peak.demand, question.depth()),
    peak.demand <= combined.serves.high
  claim answers(result, question, combined.supplies, peak)

  match question {
    :risk => :risk(Day { peak, risk: combined.risk(peak.demand) })
    :need(limits, most) => {
      limit = limits.on(peak.date)
      proof meaning.less_can_be_met(
        combined.supplies,
        combined.serves.low,
        unmet(peak.demand, most),
        limit,
      )
      :need(Need { peak, power: peak.demand - combined.firm_power(peak.demand, limit) })
    }
  }
}

fn span_of(peaks: [Peak]) -> Span {
  claim every peak in peaks { result.low <= peak.demand <= result.high }

  var span = Span { low: Int.max_value(), high: 0 }
  for peak in peaks {
    span = Span { low: min(span.low, peak.demand), high: max(span.high, peak.demand) }
  }

  span
}

// What may be left of these demands, if up to `power` comes from elsewhere.
fn left_unmet(demands: Span, power: Kilowatts) -> Span {
  Span { ..demands, low: max(demands.low - power, 0) }
}

// The sum of the days' chances is the expected number of days that have a shortfall.
pub fn total_risk(days: [Day]) -> Risk {
  claim result.shortfall.value() == days.sum(day => day.risk.shortfall.value())
  claim result.missing.value() == days.sum(day => day.risk.missing.value())

  var shortfall = Integer.from_int(0), missing = Integer.from_int(0)
  for day in days {
    shortfall = shortfall.add(day.risk.shortfall)
    missing = missing.add(day.risk.missing)
  }

  Risk { shortfall, missing }
}
