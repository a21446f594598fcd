import ./helpers { date, gas_and_coal, units_of }
import ./limits { Cap }
import ./model { DayIndex, Sixteenths, Station, date_of }
import ./periods { calendar }

fn ask_for_gas(peaks: [Peak], request: Request, outages: Str = "") -> Decision {
  decide(gas_and_coal(outages), 0, peaks, request)
}

// The forecast begins on Monday, February 15.
fn forecast_of(weeks: [[Int; 7]]) -> List<Peak> {
  List.filled_by(7 * weeks.size, day => Peak {
    date: date_of(day),
    demand: 1000 * weeks[day / 7][day % 7],
  })
}

fn one_week(own: Percent, caps: [Cap] = []) -> Request {
  Request { length: :weeks(1), allowed: calendar, limits: DailyLimits { own, caps } }
}

fn Decision.start(self) -> Date? { @approved?.period.first }
fn Decision.verdicts(self) -> List<Verdict> { @windows.map(window => window.verdict) }

test "a chance exactly at the limit is within it, and the least bit more isn't" {
  peaks = forecast_of([[100; 7]])
  expect ask_for_gas(peaks, one_week(10)).start() == date("2027-02-15")
  expect ask_for_gas(peaks, one_week(9.9999999999999999)).approved is none
}

test "one bad day rules out a week that's otherwise the safest" {
  bad_day = each(0..7)
  var quiet = [0; 7]
  quiet[bad_day] = 51
  decision = ask_for_gas(forecast_of([quiet, [50; 7]]), one_week(4))
  expect decision.verdicts() == [:over_limit(date_of(bad_day)), :permitted]
  expect decision.start() == date("2027-02-22")
}

fn cap(first: Int, last: Int, percent: Percent) -> Cap {
  Cap { period: Period { first: date_of(first), last: date_of(last) }, percent }
}

test "a cap lowers the limit on just its own days" {
  peaks = forecast_of([[100; 7], [100; 7], [100; 7]])
  day = each(7..14)
  expect ask_for_gas(peaks, one_week(10, [cap(day, day, 9.9999999999999999)])).verdicts()
    == [:permitted, :over_limit(date_of(day)), :permitted]
}

test "the lowest cap counts, and none raises the limit" {
  peaks = forecast_of([[100; 7]])
  caps: List<Cap> = [cap(0, 6, 10), cap(3, 4, 4)]
  expect ask_for_gas(peaks, one_week(100, each(caps, caps.reversed()))).verdicts()
    == [:over_limit(date_of(3))]
  expect ask_for_gas(peaks, one_week(4, [cap(0, 6, 100)])).verdicts() == [:over_limit(date_of(0))]
}

test "a refusal names the first day over the limit, whatever order the peaks are in" {
  peaks = forecast_of([[0, 0, 51, 0, 0, 51, 0]])
  expect ask_for_gas(each(peaks, peaks.reversed()), one_week(4)).verdicts()
    == [:over_limit(date("2027-02-17"))]
}

test "the least risky week has the fewest expected days short, then the least missing, then is first" {
  expect ask_for_gas(forecast_of([[50; 7], [0, 0, 0, 100, 0, 0, 0]]), one_week(10)).start()
    == date("2027-02-22")
  expect ask_for_gas(forecast_of([[50; 7], [40; 7], [40; 7]]), one_week(10)).start()
    == date("2027-02-22")
}

test "the earliest window wins a tie, whatever order the peaks are in" {
  peaks = forecast_of([[50; 7], [40; 7], [40; 7], [40; 7]])
  shuffled = each(peaks, peaks.reversed(), peaks[14..] + peaks[..14])
  expect ask_for_gas(shuffled, one_week(10)).start() == date("2027-02-22")
}

test "other units' planned outages count against a window" {
  decision = ask_for_gas(forecast_of([[1; 7], [50; 7]]), one_week(10), "Coal,2027-02-21,2027-02-21")
  expect decision.verdicts() == [:over_limit(date("2027-02-21")), :permitted]
}

test "a window needs a forecast for every day, and the unit has to be free" {
  var peaks = forecast_of([[0; 7], [0; 7], [50; 7], [0; 7]])
  _ = peaks.pop()
  _ = peaks.remove(3)
  decision = ask_for_gas(peaks, one_week(100), "Gas,2027-02-28,2027-02-28")
  expect decision.verdicts()
    == [:no_forecast(date("2027-02-18")), :already_out(date("2027-02-28")), :permitted]
}

test "a window lies wholly inside the allowed dates" {
  allowed = Period { first: date("2027-02-16"), last: date("2027-03-13") }
  decision = ask_for_gas(forecast_of([[0; 7], [50; 7], [50; 7], [0; 7]]), Request {
    length: :weeks(2),
    allowed,
    limits: DailyLimits { own: 4 },
  })

  expect decision.windows.map(window => "{window.period}") == ["2027-02-22 to 2027-03-07"]
}

test "a request that's longer than the forecast, or than the calendar, has no window" {
  request = Request { ..one_week(100), length: :weeks(each(2, 1_000_000, Int.max_value())) }
  expect ask_for_gas(forecast_of([[0; 7]]), request).windows.is_empty()
  expect ask_for_gas([Peak { date: date("9999-12-27"), demand: 0 }], one_week(100)).windows
    .is_empty()
  expect ask_for_gas([], one_week(100)).approved is none
}

test "a request in days may end on the calendar's last day, and no later" {
  peaks = [Peak { date: calendar.last, demand: 0 }]
  expect ask_for_gas(peaks, Request { ..one_week(100), length: :days(1) }).start() == calendar.last
  longer = Request { ..one_week(100), length: :days(each(2, Int.max_value())) }
  expect ask_for_gas(peaks, longer).windows.is_empty()
}

type Tens = Int where 0 <= it <= 4

test "the approved window is the one that the model picks" (
  asking: Station,
  more: List<Station>,
  position: u8,
  tens: [Tens; 28],
  gap: DayIndex?,
  is_long: Bool,
  limit: Sixteenths,
) {
  others = more.first_items(model.most_stations)
  at = Int(position) % (others.size + 1)
  units = units_of(others[..at] + [asking] + others[at..])
  weeks = if is_long { 2 } else { 1 }
  var megawatts = List<Int?>(), peaks = List<Peak>()
  for day in 0..28 {
    megawatts.push(if gap == day { none } else { 10 * tens[day] })
    if gap != day {
      peaks.push(Peak { date: date_of(day), demand: 10_000 * tens[day] })
    }
  }

  request = Request {
    length: :weeks(weeks),
    allowed: calendar,
    limits: DailyLimits { own: Percent(6.25) * limit },
  }

  expect decide(units, at, peaks, request).start()
    == model.best_start(asking, others, megawatts, 7 * weeks, 7, 16 * limit).map(date_of)
}
