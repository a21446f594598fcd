// What the plan command says: each request's outcome, with all the approved outages in place.
// report lays it out.
import ./capacity { is_within }
import ./fleet { Unit }
import ./forecast { Day, Need, Outlook, Peak, are_needs, is_true }
import ./periods { Period }
import ./quantities { Percent }
import ./refusal { Refusal, is_cheapest }
import ./request { fits, is_free_window }
import ./schedule { Entry, Schedule, Turn, limits_among, stands }

pub type Outcome = approved(Period) | refused(Refusal) | no_free_window

// `name` is the unit's, and `row_limit` is none if the row gives no limit.
pub data Answer { name: Text, row_limit: Percent?, outcome: Outcome }

// `before` is without the approved outages, and `after` is with them.
pub data Plan { finished: Schedule, answers: List<Answer>, before: Outlook, after: Outlook }

// The answer is for this turn's unit, and is true of the finished plan. A refusal always needs some
// power.
pub spec fn is_right(answer: Answer, turn: Turn, finished: Schedule) -> Bool {
  (at, asked) = (turn.entry.at, finished.request_for(turn.entry))
  unit = finished.units.get(at) else return false
  answer.name == unit.name and answer.row_limit == turn.entry.row_limit and match answer.outcome {
    :approved(period) => turn.approved == period
    :refused(shown) => turn.approved is none
      and shown.need > 0
      and is_cheapest(shown, unit, finished.units.without(at), finished.peaks, asked)
    :no_free_window => turn.approved is none and every period: Period {
      not (fits(period, asked) and is_free_window(period, unit, finished.peaks))
    }
  }
}

pub spec fn is_outlook_of(outlook: Outlook, units: [Unit], peaks: [Peak]) -> Bool {
  outlook.days.map(day => day.peak) == peaks
    and every day in outlook.days { is_true(day, outlook.denominator.value(), units) }
}

pub fn make(units: [Unit], peaks: [Peak], entries: [Entry], plan_limit: Percent) -> Plan {
  claim result.finished.given == units
    and result.finished.peaks == peaks
    and result.finished.plan_limit == plan_limit
  claim result.finished.turns.map(turn => turn.entry) == entries
  claim result.answers.size == entries.size and every i, answer in result.answers {
    is_right(answer, result.finished.turns[i], result.finished)
  }

  claim is_outlook_of(result.before, units, peaks)
    and is_outlook_of(result.after, result.finished.units, peaks)

  var finished = Schedule(units, peaks, plan_limit)
  for entry in entries { finished.add(entry) }

  answers = answers_for(finished)
  (before, after) = (forecast.assess(units, peaks), forecast.assess(finished.units, peaks))
  Plan { finished, answers, before, after }
}

fn answers_for(finished: Schedule) -> List<Answer> {
  claim result.size == finished.turns.size
  claim every i, answer in result { is_right(answer, finished.turns[i], finished) }

  // These take the widest tables, so they're only found for refusals, and once for each limit.
  var needs = Map<Percent, List<Need>>()
  var answers = List<Answer>()
  for turn in finished.turns {
    invariant every own, found in needs {
      are_needs(found, finished.units, finished.peaks, limits_among(finished.turns, own))
    }

    limits = finished.request_for(turn.entry).limits
    if turn.approved is none and not needs.has(limits.own) {
      needs[limits.own] = forecast.needs(finished.units, finished.peaks, limits)
    }

    answers.push(answer_to(turn, finished, needs))
  }

  answers
}

fn answer_to(turn: Turn, finished: Schedule, needs: Map<Percent, List<Need>>) -> Answer {
  spec limits = finished.request_for(turn.entry).limits
  proved require stands(turn, finished.units, finished.peaks, limits)
  proved require if turn.approved is none {
    needs.get(limits.own) is some(found)
      and are_needs(found, finished.units, finished.peaks, limits)
  }

  claim is_right(result, turn, finished)

  (at, asked) = (turn.entry.at, finished.request_for(turn.entry))
  outcome: Outcome = if turn.approved is some(period) {
    :approved(period)
  } else if refusal.explain(finished.units, at, finished.peaks, needs[asked.limits.own], asked)
      is some(shown) {
    :refused(shown)
  } else {
    :no_free_window
  }

  Answer { name: finished.units[at].name, row_limit: turn.entry.row_limit, outcome }
}

pub fn Plan.days_over_limit(self) -> List<Day> {
  @after.days.filter(
    day => not is_within(day.risk.shortfall, @after.denominator, @finished.plan_limit)
  )
}
