import ./helpers { units_header }
import ./input
import ./model { date_of }
import ./periods { calendar }

// Three units that never fail, of 100 MW each. Returns the first day of each request's window.
fn starts(megawatts: [Int], requests: [(Size, Count)]) -> List<Int?> {
  units = input.read_units(units_header + "A,100,0,100,0,0\nB,100,0,100,0,0\nC,100,0,100,0,0\n")
  peaks = List.filled_by(megawatts.size, day => Peak {
    date: date_of(day),
    demand: 1000 * megawatts[day],
  })

  var schedule = Schedule(units, peaks, 0)
  for (at, days) in requests { schedule.add(Entry { at, days, allowed: calendar }) }
  schedule.turns.map(
    turn => turn.approved.map(period => period.first.day_number() - date_of(0).day_number())
  )
}

test "an earlier approval counts against a later request" {
  expect starts([200, 200, 200], [(0, 2), (1, 1), (2, 1)]) == [0, 2, none]
}

test "two units may be out together, if the day stays within the limit" {
  expect starts([100, 100], [(0, 1), (1, 1), (2, 1)]) == [0, 0, 1]
}

test "a unit's windows never overlap" {
  expect starts([0, 0, 0, 0], [(0, 2), (0, 2), (0, 1)]) == [0, 2, none]
}

test "a refused request takes nothing out" {
  expect starts([200, 201], [(0, 2), (1, 1)]) == [none, 0]
}

test "another order of rows may fit more requests" {
  megawatts = [200, 200, 300, 200]
  expect starts(megawatts, [(0, 1), (1, 2)]) == [0, none]
  expect starts(megawatts, [(1, 2), (0, 1)]) == [0, 3]
}

// Any one of three units can meet the peak, and each fails a tenth of the time. So a day's
// shortfall chance is 1% with one of them out, and 10% with two. Each in turn asks for the only
// day.
fn approvals(plan_limit: Percent, row_limits: [Percent?]) -> List<Bool> {
  units = input.read_units(units_header + "A,1,0,90,0,10\nB,1,0,90,0,10\nC,1,0,90,0,10\n")
  var schedule = Schedule(units, [Peak { date: date_of(0), demand: 1000 }], plan_limit)
  for at, row_limit in row_limits {
    schedule.add(Entry { at, days: 1, allowed: calendar, row_limit })
  }

  schedule.turns.map(turn => turn.approved is not none)
}

test "a request's own limit may be higher or lower than the plan's" {
  expect approvals(0, [1]) == [true]
  expect approvals(100, [0]) == [false]
  expect approvals(0, [10, 10]) == [true, true]
}

test "a higher limit can't take an earlier approval over its own" {
  expect approvals(100, [9.9999999999999999, each(100, none)]) == [true, false]
  expect approvals(1, [none, 100]) == [true, false]
  expect approvals(0, [10, 100, 100]) == [true, true, false]
}

test "an earlier approval doesn't raise a later request's limit" {
  expect approvals(1, [100, none]) == [true, false]
}

test "a refused request sets no limit for others" { expect approvals(0, [0, 1]) == [false, true] }
