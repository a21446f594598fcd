import time { Date }
import ./fleet { Unit }
import ./input
import ./model { Station }

pub const units_header = "unit,capacity_mw,partial_mw,full_percent,partial_percent,out_percent\n"
pub const outages_header = "unit,first_day,last_day\n"
pub const requests_header = "unit,days,earliest_day,latest_day\n"
pub const limits_header = "unit,days,earliest_day,latest_day,limit_percent\n"
pub const peaks_header = "date,peak_mw\n"

pub const split_message =
  "peak_mw may be split at a comma; remove the comma, or move the unused column away from peak_mw"

pub fn tenth_message(low_line: Int, low: Str, high_line: Int, high: Str) -> Text {
  "line {low_line}: {low} MW is a tenth or less of the highest peak, {high} MW on line {high_line}; "
    + "either may be wrong"
}

pub fn limit_message(heading: Str) -> Text {
  "the heading \"{heading}\" may be meant as limit_percent; no other may contain \"limit\""
}

pub fn joined_message(heading: Str) -> Text {
  "the heading \"{heading}\" looks like a date or a number, so a row may be joined to the header"
}

pub fn date(text: Str) -> Date { Date.read(text) else panic("the test has a bad date") }

pub fn units_of(stations: [Station]) -> List<Unit> {
  units = input.read_units(units_header + model.unit_rows(stations))
  input.with_outages(units, outages_header + model.outage_rows(stations))
}
