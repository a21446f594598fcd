// Gives each of a season's requests its turn, in order of priority.
part schedule_proofs

import time { Date }
import ./fleet { Unit, all_as_scheduled, as_scheduled, in_service, is_under_maintenance }
import ./forecast { Peak }
import ./limits { Cap, DailyLimits, limit_on }
import ./meaning { over_outcomes, total_weight, unmet }
import ./periods { Period, covers }
import ./quantities { Percent }
import ./request { Count, Request, fits, has_forecast, is_safe, meets_limit }

// One row of requests.csv. `at` is its unit's position in the fleet, and `row_limit` is its
// limit_percent cell, or none if that's blank.
pub data Entry { at: Size, days: Count, allowed: Period, row_limit: Percent? = none }

pub fn Entry.request(self, limits: DailyLimits) -> Request {
  claim result.length == :days(@days) and result.allowed == @allowed and result.limits == limits

  Request { length: :days(@days), allowed: @allowed, limits }
}

// `own_limit` is the row's limit, or else the plan's. `approved` is none if the request was
// refused.
pub data Turn { entry: Entry, own_limit: Percent, approved: Period? }

// A request may not take a day of an approved window over that window's limit, however high its own
// is.
pub fn limits_among(turns: [Turn], own: Percent) -> DailyLimits {
  claim result.own == own
    and every date: Date { is_lowest_limit(limit_on(result, date), date, turns, own) }

  // Where the rows have one limit, it's just the request command's, however it was given.
  claim if every turn in turns { turn.own_limit == own } { result == DailyLimits { own } }

  caps = turns.filter_map(turn => {
    cap = Cap { period: try turn.approved, percent: turn.own_limit }
    if cap.percent < own { cap } else { none }
  })

  DailyLimits { own, caps }
}

// `limit` is the lowest of `own` and the limits of the approved windows that include the date.
pub spec fn is_lowest_limit(limit: Percent, date: Date, turns: [Turn], own: Percent) -> Bool {
  limit <= own
    and (every turn in turns {
      if takes_out(turn, turn.entry.at, date) { limit <= turn.own_limit }
    })
    and (limit == own or any turn in turns {
      takes_out(turn, turn.entry.at, date) and limit == turn.own_limit
    })
}

// `given` is the fleet as it was read, and `units` also has the approved windows as outages.
// `plan_limit` is --limit.
pub type Schedule {
  pub readonly given: List<Unit>,
  pub readonly units: List<Unit>,
  pub readonly peaks: List<Peak>,
  pub readonly plan_limit: Percent,
  pub readonly turns: List<Turn>,
}
  claim is_same_fleet(@units, @given) and every turn in @turns { turn.entry.at < @units.size }
  // Each request goes by its row's limit, or else by the plan's.
  claim every turn in @turns { turn.own_limit == (turn.entry.row_limit else @plan_limit) }
  // A unit is out for just its given outages and its approved windows.
  claim every at, unit in @units {
    every date: Date {
      is_under_maintenance(unit, date) == is_taken_out(at, date, @given, @turns)
    }
  }
  // An approved window overlaps no other outage of its unit.
  claim every done, turn in @turns {
    every date: Date {
      if takes_out(turn, turn.entry.at, date) {
        not is_taken_out(turn.entry.at, date, @given, @turns[..done])
      }
    }
  }
  // Every verdict still stands, with all the later approvals in place.
  claim every turn in @turns {
    stands(turn, @units, @peaks, limits_among(@turns, turn.own_limit))
  }

pub spec fn is_same_fleet(units: [Unit], others: [Unit]) -> Bool {
  units.size == others.size and every at, unit in units {
    unit.name == others[at].name and unit.supply == others[at].supply
  }
}

pub spec fn takes_out(turn: Turn, at: Int, date: Date) -> Bool {
  turn.entry.at == at and turn.approved is some(period) and covers(period, date)
}

pub spec fn is_taken_out(at: Int, date: Date, given: [Unit], turns: [Turn]) -> Bool {
  (given.get(at) is some(unit) and is_under_maintenance(unit, date))
    or any turn in turns { takes_out(turn, at, date) }
}

// An approved window is as it was asked for, and each of its days has a forecast and is within its
// own limit. A refused request has no safe window.
pub spec fn stands(turn: Turn, units: [Unit], peaks: [Peak], limits: DailyLimits) -> Bool {
  opaque
  (at, asked) = (turn.entry.at, turn.entry.request(limits))
  period = turn.approved
    else return at < units.size and every other: Period {
      not (fits(other, asked) and is_safe(other, units[at], units.without(at), peaks, limits))
    }

  fits(period, asked)
    and (every date: Date {
      if covers(period, date) { has_forecast(peaks, date) }
    })
    and (every peak in peaks {
      if covers(period, peak.date) { meets_limit(units, peak, limits.own) }
    })
}

pub fn Schedule.new(units: [Unit], peaks: [Peak], plan_limit: Percent) -> Schedule {
  Schedule { given: units, units, peaks, plan_limit, turns: [] }
}

fn Schedule.own_limit_of(self, entry: Entry) -> Percent { entry.row_limit else @plan_limit }

pub fn Schedule.request_for(self, entry: Entry) -> Request {
  entry.request(limits_among(@turns, @own_limit_of(entry)))
}

pub fn Schedule.add(edit self, entry: Entry) {
  require entry.at < @units.size

  // No earlier turn changes, and this one gets what the request command would approve at each
  // day's limit.
  claim @turns
    == old @turns + [
      Turn {
        entry,
        own_limit: @own_limit_of(entry),
        approved: request.decide(
          old @units,
          entry.at,
          @peaks,
          (old self).request_for(entry),
        ).approved?.period,
      },
    ]
  claim @given == old @given and @peaks == old @peaks and @plan_limit == old @plan_limit

  asked = @request_for(entry)
  decision = request.decide(@units, entry.at, @peaks, asked)
  approved = decision.approved?.period
  turn = Turn { entry, own_limit: @own_limit_of(entry), approved }
  if approved is some(period) {
    spec before = @units
    @units[entry.at].outages.push(period)
    proof approval_stands(turn, @units, before, period, @peaks, asked.limits)
    prove every earlier in @turns {
      stands(earlier, @units, @peaks, limits_among(@turns, earlier.own_limit))
    } by {
      earlier_turn_stands(
        earlier,
        limits_among(@turns, earlier.own_limit),
        @units,
        before,
        entry.at,
        period,
        @peaks,
        asked.limits,
      )
    }
  }

  prove stands(turn, @units, @peaks, asked.limits)
  spec earlier_turns = @turns
  @turns.push(turn)
  prove every other in @turns {
    stands(other, @units, @peaks, limits_among(@turns, other.own_limit))
  } by {
    lower_limit_overturns_nothing(
      other,
      @units,
      @peaks,
      limits_among(earlier_turns, other.own_limit),
      limits_among(@turns, other.own_limit),
    )
  }
}
