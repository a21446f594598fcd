// Gives each of a season's requests its turn, in order of priority.
import ./fleet { Period, Unit }
import ./forecast { Peak }
import ./quantities { Percent }
import ./request { Count, Request }

// One row of requests.csv. `at` is its unit's position in the fleet.
pub data Entry { at: Size, days: Count, allowed: Period }

pub fn Entry.request(self, limit: Percent) -> Request {
  Request { length: :days(@days), allowed: @allowed, limit }
}

// `approved` is none if the request was refused.
pub data Turn { entry: Entry, approved: Period? }

// `units` has the windows that have been approved so far among its outages.
pub type Schedule {
  pub readonly units: List<Unit>,
  pub readonly peaks: List<Peak>,
  pub readonly limit: Percent,
  pub readonly turns: List<Turn>,
}

pub fn Schedule.new(units: [Unit], peaks: [Peak], limit: Percent) -> Schedule {
  Schedule { units, peaks, limit, turns: [] }
}

pub fn Schedule.add(edit self, entry: Entry) {
  require entry.at < @units.size

  decision = request.decide(@units, entry.at, @peaks, entry.request(@limit))
  approved = decision.approved?.period
  if approved is some(period) { @units[entry.at].outages.push(period) }
  @turns.push(Turn { entry, approved })
}
