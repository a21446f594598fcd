// Reads the dispatcher's CSV files. Anything doubtful is refused, since a row that was misread or
// skipped could get a dangerous outage approved.
import csv
import time { Date }
import unicode
import ./fleet { Period, Unit, calendar, find_unit, name_key }
import ./forecast { Peak }
import ./quantities {
  Kilowatts, Percent, megawatts_text, percent_text, read_megawatts, read_percent,
}
import ./request { Count }
import ./schedule { Entry }
import ./supply { Odds, Supply }

// The message begins with the line, if the mistake is on one.
pub data Mistake { message: Text }

const unit_columns: List<Text> = [
  "unit", "capacity_mw", "partial_mw", "full_percent", "partial_percent", "out_percent",
]

const outage_columns: List<Text> = ["unit", "first_day", "last_day"]
const request_columns: List<Text> = ["unit", "days", "earliest_day", "latest_day"]
const peak_columns: List<Text> = ["date", "peak_mw"]
const digits = ascii_set("0123456789")
const figure_chars = ascii_set("0123456789.-")

// Reads units.csv.
pub fn read_units(text: Str) -> List<Unit> {
  // No unit is counted twice, so an outage or a request can mean only one.
  claim if succeeds {
    result.size > 0 and every at, unit in result {
      every earlier in result[..at] { name_key(earlier.name) != name_key(unit.name) }
    }
  }

  var units = List<Unit>(), installed = 0
  for line in read_lines(text, unit_columns) {
    name = line.cell("unit")
    if name_key(name).is_empty() { fail line.mistake("the unit has no name") }
    if find_unit(units, name) is not none { fail line.mistake("{name} is listed twice") }
    supply = line.supply()
    installed = installed.checked_add(supply.full_power)
      else fail line.mistake("the total capacity is too large to count in kilowatts")
    units.push(Unit { name, supply })
  }

  if units.is_empty() { fail Mistake { message: "there are no units" } }
  units
}

// Reads outages.csv, and returns the units with their outages.
pub fn with_outages(take units: List<Unit>, text: Str) -> List<Unit> {
  // Planning outages doesn't add, lose or resize a unit.
  claim if succeeds {
    result.size == (old units).size and every at, unit in result {
      unit.name == (old units)[at].name and unit.supply == (old units)[at].supply
    }
  }

  for line in read_lines(text, outage_columns) {
    at = line.unit_position(units)
    outage = Period { first: line.date("first_day"), last: line.date("last_day") }
    if outage.last < outage.first { fail line.mistake("last_day is before first_day") }
    units[at].outages.push(outage)
  }

  units
}

// Reads requests.csv, and keeps its order.
pub fn read_requests(units: [Unit], text: Str) -> List<Entry> {
  // A column that's headed as a limit is never left unused.
  claim if succeeds { not read_header(text).headings.any(is_misspelled_limit) }

  header = read_header(text)
  if header.headings.first_where(is_misspelled_limit) is some(heading) {
    fail mistake_on(
      header.number,
      "the heading \"{heading}\" may be meant as limit_percent; no other may contain \"limit\"",
    )
  }

  read_lines(text, request_columns).map(line => {
    (at, days) = (line.unit_position(units), line.count("days"))
    allowed = Period {
      first: line.date_if_given("earliest_day") else calendar.first,
      last: line.date_if_given("latest_day") else calendar.last,
    }

    if allowed.last < allowed.first { fail line.mistake("latest_day is before earliest_day") }
    Entry { at, days, allowed, limit: line.percent_if_given("limit_percent") }
  })
}

// limit_percent is optional, so under another spelling its limits would be dropped.
fn is_misspelled_limit(heading: Text) -> Bool {
  name = heading.lower_ascii()
  name.contains("limit") and name != "limit_percent"
}

// Reads peaks.csv, and returns its days in order.
pub fn read_peaks(text: Str) -> List<Peak> {
  // A day that came twice would count twice in a window's risk.
  claim if succeeds {
    result.size > 0 and every i in 1..result.size { result[i - 1].date < result[i].date }
  }

  // No day looks safe because its peak is 0, or is out of scale with another day's.
  claim if succeeds {
    every peak in result {
      peak.demand > 0 and every other in result { 10 * peak.demand > other.demand }
    }
  }

  // No peaks are returned if any row meets the rule on a split peak.
  claim if succeeds {
    every line in read_lines(text, peak_columns) {
      every at in 1..line.cells.size { not is_peak_split_before(line, at) }
    }
  }

  lines = read_lines(text, peak_columns)
  var peaks = List<Peak>(), seen = Set<Date>()
  for line in lines {
    invariant every peak in peaks { seen.has(peak.date) }
    invariant peaks.all_distinct(peak => peak.date)

    if line.may_split_peak() {
      fail line.mistake(
        "peak_mw may be split at a comma; remove the comma, or move the unused column away from "
          + "peak_mw"
      )
    }

    peak = Peak { date: line.date("date"), demand: line.power("peak_mw") }
    if not seen.add(peak.date) { fail line.mistake("{peak.date} is listed twice") }
    peaks.push(peak)
  }

  if peaks.is_empty() { fail Mistake { message: "there are no days" } }
  refuse_low_peak(peaks, lines)
  peaks.sorted_by(peak => peak.date)
}

// A peak that's typed as 0, or in gigawatts, would make its day look the safest for an outage.
fn refuse_low_peak(peaks: [Peak], lines: [Line]) {
  require peaks.size == lines.size
  claim fails == any low in peaks {
    any high in peaks { 10 * low.demand <= high.demand }
  }

  high = peaks.find_max_by(peak => peak.demand) else return
  low = peaks.find_where(peak => peak.demand <= peaks[high].demand / 10) else return
  fail lines[low].mistake(
    "{megawatts_text(peaks[low].demand)} MW is a tenth or less of the highest peak, "
      + "{megawatts_text(peaks[high].demand)} MW on line {lines[high].number}; either may be wrong"
  )
}

// The owner's rule, for the comma that comes before one cell.
spec fn is_peak_split_before(line: Line, at: Int) -> Bool {
  (left, right) = (line.cells[at - 1].bytes, line.cells[at].bytes)
  line.headings.find("peak_mw") is some(peak)
    and at - 1 <= peak <= at
    and (any i in at - 1..=at { line.headings[i] != "date" and line.headings[i] != "peak_mw" })
    and 1 <= left.size <= 2
    and (every byte in left { byte.is_digit() })
    and right.size >= 3
    and (every byte in right[..3] { byte.is_digit() })
    and not (right.size > 3 and right[3].is_digit())
}

// A file's first row. The headings are trimmed, but keep their case, so that an error can quote
// one.
data Header { number: Int, headings: List<Text> }

fn read_header(text: Str) -> Header {
  plain = with_line_feeds(text)
  var reader = csv.reader(plain, ',')
  _ = reader.next() catch e { fail mistake_on(e.line, "{e.kind.message()}") }
  headings = reader.row.map(cell => Text(unicode.trim(cell)))

  // A row that's appended to a header with no line break becomes more headings.
  if headings.first_where(heading => may_be_date_or_number(heading)) is some(heading) {
    fail mistake_on(
      reader.line,
      "the heading \"{heading}\" looks like a date or a number, so a row may be joined to the header",
    )
  }

  Header { number: reader.line, headings }
}

fn may_be_date_or_number(heading: [u8]) -> Bool {
  claim result == is_figure(heading)

  heading.skip(0, digits) > 0 and heading.skip(0, figure_chars) == heading.size
}

// The owner's rule, for a heading that's likely to be a row's cell.
spec fn is_figure(heading: [u8]) -> Bool {
  heading.size > 0
    and heading[0].is_digit()
    and every byte in heading { byte.is_digit() or byte == '.' or byte == '-' }
}

// One row of a file, with a cell for each heading, in the file's order. Several headings may be
// blank.
type Line { number: Int, headings: Frozen<List<Text>>, cells: List<Text> }
  where cells.size == headings.size

// The file has to have these columns, in any order, and may have others.
fn read_lines(text: Str, columns: [Text]) -> List<Line> {
  // No row is taken for more headings, if one of its cells stands there as a date or a number.
  claim if succeeds {
    every heading in read_header(text).headings { not is_figure(heading.bytes) }
  }

  // A joined row is reported first, since it may also repeat a heading or spoil a column's name.
  _ = read_header(text)

  var lines = List<Line>()
  {
    plain = with_line_feeds(text)
    var reader = csv.named_reader(plain, ',')
    refuse_hidden_row(reader.names, reader.line, columns)
    reader.rename_columns(name => unicode.trim(name).lower_ascii())
    if columns.first_where(column => not reader.names.has(column)) is some(absent) {
      fail Mistake { message: "the header has no column named {absent}" }
    }

    headings = Frozen.of(reader.names)
    while reader.next() {
      refuse_hidden_row(reader.row, reader.line, columns)

      // A spreadsheet saves an empty row as a line of commas.
      if reader.row.all(cell => cell.is_blank()) { continue }
      cells = reader.row.map(cell => Text(unicode.trim(cell)))
      lines.push(Line { number: reader.line, headings, cells })
    }
  } catch csv.ParseError(e) {
    fail mistake_on(e.line, "{e.kind.message()}")
  }

  lines
}

// Inside quotes, a lone carriage return ends a line as a line feed does. Outside them, it's left
// for the CSV reader to refuse.
fn with_line_feeds(text: Str) -> Text {
  var parts = List<Text>()
  for at, part in text.split('"').list() {
    is_quoted = at % 2 == 1
    parts.push(
      if is_quoted {
        part.split_text("\r\n").map(piece => piece.replace("\r", "\n")).join("\r\n")
      } else {
        part
      }
    )
  }

  parts.join("\"")
}

// Two stray quotes, such as ditto marks, make one cell of the lines between them. A spreadsheet may
// wrap a cell too, so that's refused only if the cells hold enough commas for a row of `columns`.
fn refuse_hidden_row(cells: [Text], number: Int, columns: [Text]) {
  commas = cells.sum(cell => cell.count(","))
  if cells.any(cell => cell.contains("\n")) and commas >= columns.size - 1 {
    fail mistake_on(number, "a quote (\") runs past the end of the line, and may hide a row")
  }
}

fn mistake_on(number: Int, message: Str) -> Mistake {
  Mistake { message: "line {number}: {message}" }
}

fn Line.mistake(self, message: Str) -> Mistake { mistake_on(@number, message) }

fn Line.position(self, column: Str) -> Int {
  @headings.find(column) else panic("read_lines was told of every column that's used")
}

fn Line.cell(self, column: Str) -> Str { @cells[@position(column)] }

// A peak that's typed as 1,410 is two cells, and an unused column on either side can take one.
fn Line.may_split_peak(self) -> Bool {
  claim result == any comma in 1..@cells.size { is_peak_split_before(self, comma) }

  at = @position("peak_mw")
  (@is_unused_in_peaks(at - 1) and may_be_one_number(@cells[at - 1], @cells[at]))
    or (@is_unused_in_peaks(at + 1) and may_be_one_number(@cells[at], @cells[at + 1]))
}

fn Line.is_unused_in_peaks(self, at: Int) -> Bool {
  @headings.get(at) is some(heading) and not peak_columns.has(heading)
}

fn may_be_one_number(left: [u8], right: [u8]) -> Bool {
  1 <= left.size <= 2 and left.skip(0, digits) == left.size and right.skip(0, digits) == 3
}

fn Line.unit_position(self, units: [Unit]) -> Size {
  name = @cell("unit")
  find_unit(units, name) else fail @mistake("no unit is named \"{name}\"")
}

fn Line.count(self, column: Str) -> Count {
  if @cell(column).to_int() is some(number) and number >= 1 { return number }
  fail @mistake("{column} has to be a whole number, 1 or more")
}

fn Line.power(self, column: Str) -> Kilowatts {
  read_megawatts(@cell(column))
    else fail @mistake("{column} has to be 0 or more megawatts, with at most 3 decimal places")
}

fn Line.percent(self, column: Str) -> Percent {
  read_percent(@cell(column))
    else fail @mistake("{column} has to be from 0 to 100, with at most 16 decimal places")
}

// The file needn't have this column.
fn Line.percent_if_given(self, column: Str) -> Percent? {
  if not @headings.has(column) or @cell(column).is_empty() { none } else { @percent(column) }
}

fn Line.date(self, column: Str) -> Date {
  Date.read(@cell(column)) else fail @mistake("{column} has to be a date, such as 2027-03-31")
}

fn Line.date_if_given(self, column: Str) -> Date? {
  if @cell(column).is_empty() { none } else { @date(column) }
}

fn Line.supply(self) -> Supply {
  full_power = @power("capacity_mw")
  partial_power = @power("partial_mw")
  if partial_power > full_power { fail @mistake("partial_mw is more than capacity_mw") }

  (full, partial, out) =
    (@percent("full_percent"), @percent("partial_percent"), @percent("out_percent"))
  odds = Odds.from_percents(full, partial, out)
    else fail @mistake("the three chances total {percent_text(full + partial + out)}, not 100%")
  Supply { full_power, partial_power, odds }
}
