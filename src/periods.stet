// Runs of days, and the weeks of the calendar.
import time { Date }

// Both ends are included.
pub data Period { first: Date, last: Date }

pub spec fn covers(period: Period, date: Date) -> Bool {
  time.epoch_day(period.first) <= time.epoch_day(date) <= time.epoch_day(period.last)
}

pub fn Period.has(self, date: Date) -> Bool {
  claim result == covers(self, date)

  @first.day_number() <= date.day_number() <= @last.day_number()
}

pub fn Period.dates(self) -> List<Date> {
  claim every date: Date { result.has(date) == covers(self, date) }
  claim result.size == max(0, time.epoch_day(@last) - time.epoch_day(@first) + 1)
  claim every at, date in result { time.epoch_day(date) == time.epoch_day(@first) + at }

  @first.through(@last)
}

pub Period is Shown {
  fn text(self) -> Text {
    if @first == @last { "{@first}" } else { "{@first} to {@last}" }
  }
}

pub const calendar = Period {
  first: Date { year: 0, month: 1, day: 1 },
  last: Date { year: 9999, month: 12, day: 31 },
}

// A week runs from Monday to Sunday, unless the calendar begins or ends first.
pub fn week_of(date: Date) -> Period {
  claim covers(result, date) and time.epoch_day(result.last) - time.epoch_day(result.first) < 7
  claim time.weekday_of(result.first) == 1 or result.first == calendar.first
  claim time.weekday_of(result.last) == 7 or result.last == calendar.last

  sunday = date.plus_days(7 - date.weekday()) else calendar.last
  Period { first: date.monday(), last: sunday }
}
