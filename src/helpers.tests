import time { Date }
import ./csv_file { Mistake }
import ./fleet { Unit }
import ./input
import ./model { Station }

pub const units_header = "unit,capacity_mw,partial_mw,full_percent,partial_percent,out_percent\n"
pub const outages_header = "unit,first_day,last_day\n"
pub const requests_header = "unit,days,earliest_day,latest_day\n"
pub const limits_header = "unit,days,earliest_day,latest_day,limit_percent\n"
pub const peaks_header = "date,peak_mw\n"

pub const split_message =
  "peak_mw may be split at a comma; remove the comma, or move the unused column away from peak_mw"

pub fn tenth_message(low_line: Int, low: Str, high_line: Int, high: Str) -> Text {
  "line {low_line}: {low} MW is a tenth or less of the highest peak, {high} MW on line {high_line}; "
    + "either may be wrong"
}

pub fn limit_message(heading: Str) -> Text {
  "the heading \"{heading}\" may be meant as limit_percent; no other may contain \"limit\""
}

pub fn joined_message(heading: Str) -> Text {
  "the heading \"{heading}\" looks like a date or a number, so a row may be joined to the header"
}

pub const hidden_message = `a quote (") runs past the end of the line, and may hide a row`

pub fn date(text: Str) -> Date { Date.read(text) else panic("the test has a bad date") }

pub fn units_of(stations: [Station]) -> List<Unit> {
  units = input.read_units(units_header + model.unit_rows(stations))
  input.with_outages(units, outages_header + model.outage_rows(stations))
}

pub fn mistake_in<T: Owned>(text: Str, parse: fn(Str) -> T fails Mistake) -> Text {
  _ = parse(text) catch e { return e.message }
  "accepted"
}

pub fn koradi() -> List<Unit> { input.read_units(units_header + "Koradi 8,660,400,90,6,4\n") }

// With Gas out, the shortfall chance is 4% up to 50 MW, 10% up to 100 MW, and certain above that.
pub fn gas_and_coal(outages: Str) -> List<Unit> {
  units = input.read_units(units_header + "Gas,500,0,100,0,0\nCoal,100,50,90,6,4\n")
  input.with_outages(units, outages_header + outages)
}

pub fn units_mistake(rows: Str) -> Text { mistake_in(units_header + rows, input.read_units) }

pub fn peaks_mistake(text: Str) -> Text { mistake_in(text, input.read_peaks) }

// Adds a column. The heading goes in the first line, and `cell` in each of the others.
pub fn with_column(text: Str, heading: Str, cell: Str, position: Int) -> Text {
  with_cells(text, position, at => (if at == 0 { heading } else { cell }, "\n"))
}

// Adds a cell to each line. `typed` is given the line's index, and returns the cell and the line's
// ending.
pub fn with_cells(text: Str, position: Int, typed: fn(Int) -> (Text, Text)) -> Text {
  var wider = ""
  for at, line in text.lines() {
    (cell, ending) = typed(at)
    var cells = line.split(',').list()
    cells.insert(position % (cells.size + 1), cell)
    wider.add("{cells.join(",")}{ending}")
  }

  wider
}

pub table Space | typed: Str {
  one           | " "
  two           | "  "
  tab           | "\t"
  no_break      | "\u{a0}"
  narrow        | "\u{202f}"
  next_line     | "\u{85}"
}
