import ./helpers { gas_and_coal }
import ./limits { Cap }
import ./model { date_of }
import ./periods { calendar }
import ./request { Count }

// Returns the first day of the window that's shown, and its need. All power is in kilowatts.
fn need_for_gas(
  demands: [Int?],
  days: Count,
  own: Percent,
  outages: Str = "",
  caps: [Cap] = [],
) -> (Int, Int)? {
  units = gas_and_coal(outages)
  var peaks = List<Peak>()
  for day, given in demands {
    if given is some(demand) { peaks.push(Peak { date: date_of(day), demand }) }
  }

  limits = DailyLimits { own, caps }
  asked = Request { length: :days(days), allowed: calendar, limits }
  shown = try explain(units, 0, peaks, forecast.needs(units, peaks, limits), asked)
  (shown.window.period.first.day_number() - date_of(0).day_number(), shown.need)
}

test "a need is exact to the kilowatt, and a chance at the limit is within it" {
  expect need_for_gas([50_001], 1, 4) == (0, 1)
  expect need_for_gas([120_500], 1, 10) == (0, 20_500)
  expect need_for_gas([120_500], 1, 9.9999999999999999) == (0, 70_500)
  expect need_for_gas([120_500], 1, 0) == (0, 120_500)
}

test "a day under a cap needs enough to come within the cap" {
  caps = [Cap { period: Period { first: date_of(0), last: date_of(0) }, percent: 4 }]
  expect need_for_gas([90_000, 120_000], 2, 10, caps: caps) == (0, 40_000)
  expect need_for_gas([90_000, 120_000], 1, 10, caps: caps) == (1, 20_000)
}

test "a day that's already over the limit may need more than the unit's capacity" {
  expect need_for_gas([900_000], 1, 10) == (0, 800_000)
  expect need_for_gas([Int.max_value()], 1, 0) == (0, Int.max_value())
}

test "the window that needs least is shown, even if another is less risky" {
  expect need_for_gas([0, 150_000, 110_000, 110_000], 2, 10) == (2, 10_000)
}

test "a tie goes to the fewest expected days short, then the least missing, then the first" {
  expect need_for_gas([60_000, 110_000, 50_000], 2, 10) == (1, 10_000)
  expect need_for_gas([50_000, 110_000, 40_000], 2, 10) == (1, 10_000)
  expect need_for_gas([40_000, 110_000, 40_000], 2, 10) == (0, 10_000)
}

test "a safer window that lies between two tied ones isn't shown" {
  expect need_for_gas([110_000, 110_000, 120_000, 0, 120_000, 110_000, 105_000], 2, 10)
    == (5, 10_000)
}

test "a free window has a forecast for every day, and the unit isn't already out" {
  outage = "Gas,{date_of(1)},{date_of(1)}"
  expect need_for_gas([0, 0, 0, none, 200_000, 0], 2, 10, outage) == (4, 100_000)
  expect need_for_gas([0, 0, 0, none, 0], 2, 10, outage) is none
  expect need_for_gas([0], Int.max_value(), 10) is none
}
