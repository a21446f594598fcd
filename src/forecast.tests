import ./helpers { units_of }
import ./model { DayIndex, Sixteenths, Station }
import ./quantities { Percent }

type Fives = Int where 0 <= it <= 40

// The days may be in any order, repeated or far apart.
test "each day's risk agrees with a list of every outcome" (
  one: Station,
  more: List<Station>,
  drawn: List<(DayIndex, Fives)>,
) {
  stations = [one] + more.first_items(model.most_stations - 1)
  units = units_of(stations)
  peaks = drawn.map(((day, fives)) => Peak { date: model.date_of(day), demand: 5000 * fives })
  outlook = assess(units, peaks)

  expect outlook.days.map(day => day.peak) == peaks
  for at, (day, fives) in drawn {
    (chance, missing) = model.risk_on(stations, day, 5 * fives)
    risk = outlook.days[at].risk
    expect risk.shortfall.mul_int(model.certain) == outlook.denominator.mul_int(chance)
    expect risk.missing.mul_int(model.certain) == outlook.denominator.mul_int(1000 * missing)
  }
}

test "each day's need is the model's, however tightly it's bounded" (
  one: Station,
  more: List<Station>,
  drawn: List<(DayIndex, Fives)>,
  limit: Sixteenths,
) {
  stations = [one] + more.first_items(model.most_stations - 1)
  peaks = drawn.map(((day, fives)) => Peak { date: model.date_of(day), demand: 5000 * fives })
  expected = drawn.map(((day, fives)) => 1000 * model.need(stations, day, 5 * fives, 16 * limit))
  (units, limits) = (units_of(stations), DailyLimits { own: Percent(6.25) * limit })
  for found in [
    needs_up_to(expected.max() else 0, units, peaks, limits),
    needs(units, peaks, limits),
  ] {
    expect found.map(need => need.peak) == peaks
    expect found.map(need => Int(need.power)) == expected
  }
}
