import ./fleet { calendar }
import ./helpers { units_header }
import ./input
import ./model { date_of }

// Three units that never fail, of 100 MW each. Returns the first day of each request's window.
fn starts(megawatts: [Int], requests: [(Size, Count)]) -> List<Int?> {
  units = input.read_units(units_header + "A,100,0,100,0,0\nB,100,0,100,0,0\nC,100,0,100,0,0\n")
  peaks = List.filled_by(megawatts.size, day => Peak {
    date: date_of(day),
    demand: 1000 * megawatts[day],
  })

  var schedule = Schedule(units, peaks, 0)
  for (at, days) in requests { schedule.add(Entry { at, days, allowed: calendar }) }
  schedule.turns.map(
    turn => turn.approved.map(period => period.first.day_number() - date_of(0).day_number())
  )
}

test "an earlier approval counts against a later request" {
  expect starts([200, 200, 200], [(0, 2), (1, 1), (2, 1)]) == [0, 2, none]
}

test "two units may be out together, if the day stays within the limit" {
  expect starts([100, 100], [(0, 1), (1, 1), (2, 1)]) == [0, 0, 1]
}

test "a unit's windows never overlap" {
  expect starts([0, 0, 0, 0], [(0, 2), (0, 2), (0, 1)]) == [0, 2, none]
}

test "a refused request takes nothing out" {
  expect starts([200, 201], [(0, 2), (1, 1)]) == [none, 0]
}

test "another order of rows may fit more requests" {
  megawatts = [200, 200, 300, 200]
  expect starts(megawatts, [(0, 1), (1, 2)]) == [0, none]
  expect starts(megawatts, [(1, 2), (0, 1)]) == [0, 3]
}
