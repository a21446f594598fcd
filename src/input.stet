// Reads the dispatcher's four files, each by its own rules. Anything doubtful is refused, since a
// row that was misread or skipped could get a dangerous outage approved.
import time { Date }
import ./csv_file { File, Line, Mistake }
import ./fleet { Unit, find_unit }
import ./forecast { Peak }
import ./names { name_key }
import ./periods { Period, calendar }
import ./quantities {
  Kilowatts, Percent, megawatts_text, percent_text, read_megawatts, read_percent,
}
import ./request { Count }
import ./schedule { Entry }
import ./supply { Odds, Supply }

// ## units.csv

const unit_columns: List<Text> = [
  "unit", "capacity_mw", "partial_mw", "full_percent", "partial_percent", "out_percent",
]

pub fn read_units(text: Str) -> List<Unit> {
  // No unit is counted twice, so an outage or a request can mean only one.
  claim if succeeds {
    result.size > 0 and every at, unit in result {
      every earlier in result[..at] { name_key(earlier.name) != name_key(unit.name) }
    }
  }

  var units = List<Unit>(), installed = 0
  for line in csv_file.read(text, unit_columns).lines {
    name = line.cell("unit")
    if name_key(name).is_empty() { fail line.mistake("the unit has no name") }
    if find_unit(units, name) is not none { fail line.mistake("{name} is listed twice") }
    supply = supply_in(line)
    installed = installed.checked_add(supply.full_power)
      else fail line.mistake("the total capacity is too large to count in kilowatts")
    units.push(Unit { name, supply })
  }

  if units.is_empty() { fail Mistake { message: "there are no units" } }
  units
}

fn supply_in(line: Line) -> Supply {
  full_power = power_in(line, "capacity_mw")
  partial_power = power_in(line, "partial_mw")
  if partial_power > full_power { fail line.mistake("partial_mw is more than capacity_mw") }

  (full, partial, out) = (
    percent_in(line, "full_percent"),
    percent_in(line, "partial_percent"),
    percent_in(line, "out_percent"),
  )
  odds = Odds.from_percents(full, partial, out)
    else fail line.mistake("the three chances total {percent_text(full + partial + out)}, not 100%")
  Supply { full_power, partial_power, odds }
}

// ## outages.csv

const outage_columns: List<Text> = ["unit", "first_day", "last_day"]

// Returns the units with their outages.
pub fn with_outages(take units: List<Unit>, text: Str) -> List<Unit> {
  // Planning outages doesn't add, lose or resize a unit.
  claim if succeeds {
    result.size == (old units).size and every at, unit in result {
      unit.name == (old units)[at].name and unit.supply == (old units)[at].supply
    }
  }

  for line in csv_file.read(text, outage_columns).lines {
    at = unit_in(line, units)
    outage = Period { first: date_in(line, "first_day"), last: date_in(line, "last_day") }
    if outage.last < outage.first { fail line.mistake("last_day is before first_day") }
    units[at].outages.push(outage)
  }

  units
}

// ## requests.csv

const request_columns: List<Text> = ["unit", "days", "earliest_day", "latest_day"]

fn request_file(text: Str) -> File { csv_file.read(text, request_columns, limit_objection) }

// Keeps the order of the rows.
pub fn read_requests(units: [Unit], text: Str) -> List<Entry> {
  // A column that's headed as a limit is never left unused.
  claim if succeeds { not request_file(text).headings.any(is_misspelled_limit) }

  request_file(text).lines.map(line => {
    (at, days) = (unit_in(line, units), count_in(line, "days"))
    allowed = Period {
      first: optional_date_in(line, "earliest_day") else calendar.first,
      last: optional_date_in(line, "latest_day") else calendar.last,
    }

    if allowed.last < allowed.first { fail line.mistake("latest_day is before earliest_day") }
    Entry { at, days, allowed, row_limit: optional_percent_in(line, "limit_percent") }
  })
}

fn limit_objection(heading: Text) -> Text? {
  if not is_misspelled_limit(heading) { return none }
  `may be meant as limit_percent; no other may contain "limit"`
}

// limit_percent is optional, so under another spelling its limits would be dropped.
fn is_misspelled_limit(heading: Text) -> Bool {
  heading.contains("limit") and heading != "limit_percent"
}

// ## peaks.csv

const peak_columns: List<Text> = ["date", "peak_mw"]

fn peak_file(text: Str) -> File { csv_file.read(text, peak_columns) }

// Returns the days in order.
pub fn read_peaks(text: Str) -> List<Peak> {
  // A day that came twice would count twice in a window's risk.
  claim if succeeds {
    result.size > 0 and every i in 1..result.size { result[i - 1].date < result[i].date }
  }

  // No day looks safe because its peak is 0, or is out of scale with another day's.
  claim if succeeds {
    every peak in result {
      peak.demand > 0 and every other in result { 10 * peak.demand > other.demand }
    }
  }

  // No peaks are returned if any row meets the rule on a split peak.
  claim if succeeds {
    every line in peak_file(text).lines {
      every at in 1..line.cells.size { not is_peak_split_before(line, at) }
    }
  }

  lines = peak_file(text).lines
  var peaks = List<Peak>(), seen = Set<Date>()
  for line in lines {
    invariant every peak in peaks { seen.has(peak.date) }
    invariant peaks.all_distinct(peak => peak.date)

    if may_split_peak(line) {
      fail line.mistake(
        "peak_mw may be split at a comma; remove the comma, or move the unused column away from "
          + "peak_mw"
      )
    }

    peak = Peak { date: date_in(line, "date"), demand: power_in(line, "peak_mw") }
    if not seen.add(peak.date) { fail line.mistake("{peak.date} is listed twice") }
    peaks.push(peak)
  }

  if peaks.is_empty() { fail Mistake { message: "there are no days" } }
  refuse_low_peak(peaks, lines)
  peaks.sorted_by(peak => peak.date)
}

// A peak that's typed as 1,410 is two cells, and an unused column on either side can take one.
fn may_split_peak(line: Line) -> Bool {
  claim result == any comma in 1..line.cells.size { is_peak_split_before(line, comma) }

  at = line.position("peak_mw")
  (is_unused_in_peaks(line, at - 1) and may_be_one_number(line.cells[at - 1], line.cells[at]))
    or (is_unused_in_peaks(line, at + 1) and may_be_one_number(line.cells[at], line.cells[at + 1]))
}

fn is_unused_in_peaks(line: Line, at: Int) -> Bool {
  line.headings.get(at) is some(heading) and not peak_columns.has(heading)
}

const digits = ascii_set("0123456789")

fn may_be_one_number(left: [u8], right: [u8]) -> Bool {
  1 <= left.size <= 2 and left.skip(0, digits) == left.size and right.skip(0, digits) == 3
}

// README.md's rule on commas, for the one that comes before the cell at `at`.
spec fn is_peak_split_before(line: Line, at: Int) -> Bool {
  (left, right) = (line.cells[at - 1].bytes, line.cells[at].bytes)
  line.headings.find("peak_mw") is some(peak)
    and at - 1 <= peak <= at
    and (any i in at - 1..=at { line.headings[i] != "date" and line.headings[i] != "peak_mw" })
    and 1 <= left.size <= 2
    and (every byte in left { byte.is_digit() })
    and right.size >= 3
    and (every byte in right[..3] { byte.is_digit() })
    and not (right.size > 3 and right[3].is_digit())
}

// A peak that's typed as 0, or in gigawatts, would make its day look the safest for an outage.
fn refuse_low_peak(peaks: [Peak], lines: [Line]) {
  require peaks.size == lines.size
  claim fails == any low in peaks {
    any high in peaks { 10 * low.demand <= high.demand }
  }

  high = peaks.find_max_by(peak => peak.demand) else return
  low = peaks.find_where(peak => peak.demand <= peaks[high].demand / 10) else return
  fail lines[low].mistake(
    "{megawatts_text(peaks[low].demand)} MW is a tenth or less of the highest peak, "
      + "{megawatts_text(peaks[high].demand)} MW on line {lines[high].number}; either may be wrong"
  )
}

// ## Cells

fn unit_in(line: Line, units: [Unit]) -> Size {
  name = line.cell("unit")
  find_unit(units, name) else fail line.mistake("no unit is named \"{name}\"")
}

fn count_in(line: Line, column: Str) -> Count {
  if line.cell(column).to_int() is some(number) and number >= 1 { return number }
  fail line.mistake("{column} has to be a whole number, 1 or more")
}

fn power_in(line: Line, column: Str) -> Kilowatts {
  read_megawatts(line.cell(column))
    else fail line.mistake("{column} has to be 0 or more megawatts, with at most 3 decimal places")
}

fn percent_in(line: Line, column: Str) -> Percent {
  read_percent(line.cell(column))
    else fail line.mistake("{column} has to be from 0 to 100, with at most 16 decimal places")
}

// The file needn't have this column.
fn optional_percent_in(line: Line, column: Str) -> Percent? {
  if not line.headings.has(column) or line.cell(column).is_empty() {
    none
  } else {
    percent_in(line, column)
  }
}

fn date_in(line: Line, column: Str) -> Date {
  Date.read(line.cell(column))
    else fail line.mistake("{column} has to be a date, such as 2027-03-31")
}

fn optional_date_in(line: Line, column: Str) -> Date? {
  if line.cell(column).is_empty() { none } else { date_in(line, column) }
}
