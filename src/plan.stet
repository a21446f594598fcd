// What the plan command says: each request's outcome, with all the approved outages in place.
// report lays it out.
import ./capacity { is_within }
import ./fleet { Period, Unit }
import ./forecast { Day, Need, Outlook, Peak, are_needs }
import ./quantities { Percent }
import ./refusal { Refusal }
import ./schedule { Entry, Schedule, Turn }

pub type Outcome = approved(Period) | refused(Refusal) | no_free_window

// `name` is the unit's.
pub data Answer { name: Text, outcome: Outcome }

// `before` is without the approved outages, and `after` is with them.
pub data Plan { limit: Percent, answers: List<Answer>, before: Outlook, after: Outlook }

pub fn make(units: [Unit], peaks: [Peak], entries: [Entry], limit: Percent) -> Plan {
  var finished = Schedule(units, peaks, limit)
  for entry in entries { finished.add(entry) }
  Plan {
    limit,
    answers: answers_for(finished),
    before: forecast.assess(units, peaks),
    after: forecast.assess(finished.units, peaks),
  }
}

fn answers_for(finished: Schedule) -> List<Answer> {
  // These take the widest tables, and only a refusal uses them.
  needs = if finished.turns.any(turn => turn.approved is none) {
    forecast.needs(finished.units, finished.peaks, finished.limit)
  } else {
    List<Need>()
  }

  var answers = List<Answer>()
  for turn in finished.turns {
    answers.push(Answer {
      name: finished.units[turn.entry.at].name,
      outcome: outcome_of(turn, finished, needs),
    })
  }

  answers
}

fn outcome_of(turn: Turn, finished: Schedule, needs: [Need]) -> Outcome {
  proved require if turn.approved is none {
    are_needs(needs, finished.units, finished.peaks, finished.limit)
  }

  if turn.approved is some(period) { return :approved(period) }
  asked = turn.entry.request(finished.limit)
  shown = refusal.explain(finished.units, turn.entry.at, finished.peaks, needs, asked)
    else return :no_free_window
  :refused(shown)
}

pub fn Plan.days_over_limit(self) -> List<Day> {
  @after.days.filter(day => not is_within(day.risk.shortfall, @after.denominator, @limit))
}
