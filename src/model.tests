// A slow model, written from the spec. It lists every outcome, and calls none of the program's
// code.
import time { Date }

// A few sizes and chances, so that ties are common, and a peak often equals what's available.
type Size10 = Int where 0 <= it <= 3
type Quarters = Int where 0 <= it <= 4
pub type DayIndex = Int where 0 <= it < 28
type Length = Int where 1 <= it <= 9

pub data Station {
  partial_tens: Size10,
  extra_tens: Size10,
  out_quarters: Quarters,
  partial_quarters: Quarters,
  outages: [(DayIndex, Length)?; 2],
}

// Day 0 is a Monday.
pub fn date_of(day: Int) -> Date {
  Date { year: 2027, month: 2, day: 15 }.plus_days(day) else panic("it's in 2027")
}

// The megawatts and the chance, in quarters, of running fully, partly and not at all.
pub fn Station.states(self) -> [(Int, Int); 3] {
  partial = min(@partial_quarters, 4 - @out_quarters)
  [
    (10 * (@partial_tens + @extra_tens), 4 - @out_quarters - partial),
    (10 * @partial_tens, partial),
    (0, @out_quarters),
  ]
}

pub fn Station.is_away(self, day: Int) -> Bool {
  @outages.any(outage => outage is some((first, length)) and first <= day < first + length)
}

// Four stations' quarters make 256ths.
pub const most_stations = 4
pub const certain = 256

// A drawn limit, which is often just equal to a chance.
pub type Sixteenths = Int where 0 <= it <= 16

// Lists the megawatts and the chance, in 256ths, of every way that the stations could run.
pub fn outcomes_on(stations: [Station], day: Int) -> List<(Int, Int)> {
  var outcomes: List<(Int, Int)> = [(0, certain)]
  for station in stations {
    if station.is_away(day) { continue }
    outcomes = outcomes.flat_map(
      ((power, chance)) => station.states()
        .map(((more, quarters)) => (power + more, chance * quarters / 4))
    )
  }

  outcomes
}

// Returns the chance of a shortfall and the expected missing megawatts, both in 256ths.
pub fn risk_on(stations: [Station], day: Int, peak: Int) -> (Int, Int) {
  short = outcomes_on(stations, day).filter(outcome => outcome.0 < peak)
  (short.sum(outcome => outcome.1), short.sum(((power, chance)) => (peak - power) * chance))
}

// The rows of units.csv. The stations are named U0, U1 and so on.
pub fn unit_rows(stations: [Station]) -> Text {
  var rows = ""
  for at, station in stations {
    [full, partial, out] = station.states()
    rows.add("U{at},{full.0},{partial.0},{25 * full.1},{25 * partial.1},{25 * out.1}\n")
  }

  rows
}

// The rows of outages.csv.
pub fn outage_rows(stations: [Station]) -> Text {
  var rows = ""
  for at, station in stations {
    for outage in station.outages {
      if outage is some((first, length)) {
        rows.add("U{at},{date_of(first)},{date_of(first + length - 1)}\n")
      }
    }
  }

  rows
}

type Fives = Int where 0 <= it <= 12

// Four weeks of peaks, less a few days. The rows begin at `first_row`, and wrap around.
pub data Forecast {
  fives: [Fives; 28],
  gaps: [DayIndex?; 2],
  first_row: DayIndex,
  is_reversed: Bool,
}

// The megawatts for each day from day 0, or none for a gap. A peak of a tenth of the highest or
// less would be refused, so it's raised to the first multiple of 5 that isn't.
pub fn Forecast.peaks(self) -> List<Int?> {
  least = (@fives.max() else panic("there are 28")) / 10 + 1
  List.filled_by(28, day => if @gaps.has(day) { none } else { 5 * max(@fives[day], least) })
}

// The rows of peaks.csv.
pub fn Forecast.rows(self) -> Text {
  peaks = @peaks()
  var rows = List<Text>()
  for row in 0..28 {
    day = (@first_row + row) % 28
    if peaks[day] is some(peak) { rows.push("{date_of(day)},{peak}\n") }
  }

  if @is_reversed { rows.reverse() }
  rows.join("")
}

// Returns the first day of the best window for taking out `asking`. `peaks` has a peak or none for
// each day from day 0, and `limit` is in 256ths. A window of `length` days may begin every `step`
// days.
pub fn best_start(
  asking: Station,
  others: [Station],
  peaks: [Int?],
  length: Int,
  step: Int,
  limit: Int,
) -> Int? {
  var permitted = List<(Int, Int, Int)>()
  for start in 0..peaks.size by step {
    var is_safe = true, chances = 0, missing = 0
    for day in start..start + length {
      if day < peaks.size and peaks[day] is some(peak) and not asking.is_away(day) {
        risk = risk_on(others, day, peak)
        if risk.0 > limit { is_safe = false }
        chances += risk.0
        missing += risk.1
      } else {
        is_safe = false
      }
    }

    if is_safe { permitted.push((chances, missing, start)) }
  }

  permitted.sorted().first().map(best => best.2)
}

// The least extra megawatts that bring the day within `limit`. Every power here is a multiple of 5.
pub fn need(stations: [Station], day: Int, peak: Int, limit: Int) -> Int {
  var extra = 0
  while risk_on(stations, day, peak - extra).0 > limit { extra += 5 }
  extra
}
