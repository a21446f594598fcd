// The rules that all four files share, tried through their readers.
import random
import ./forecast { Peak }
import ./helpers {
  Space, date, hidden_message, joined_message, koradi, limit_message, limits_header, mistake_in,
  outages_header, peaks_header, peaks_mistake, requests_header, units_header, with_cells,
  with_column,
}
import ./input { read_peaks, read_requests, read_units, with_outages }
import ./periods { Period }

// ## Headings and cells

// Each header has two mistakes, and the one that's reported comes later in the line.
test "a header's mistakes are reported in one order" {
  repeated = "line 2: two columns have the same name"
  hidden = "line 2: {hidden_message}"
  cases: List<(Text, Text)> = [
    ("2026,\"note", "line 2: {csv.ErrorKind.unclosed_quote.message()}"),
    ("unit,Limit %,days,earliest_day,latest_dayA,1,1,,", "line 2: {joined_message("1")}"),
    ("unit,Unit,days,Limit %", "line 2: {limit_message("Limit %")}"),
    ("unit,unit,days,Limit %", "line 2: {limit_message("Limit %")}"),
    ("\"a\nb,c,d,e\",unit,unit", repeated),
    ("unit,Unit,\"a\nb,c,d,e\"", hidden),
    ("days,Days", repeated),
    ("unit,days\n\"", "the header has no column named earliest_day"),
  ]

  (header, message) = cases[each(0..cases.size)]
  expect mistake_in("\n{header}\n", text => read_requests(koradi(), text)) == message
}

test "a column that's named twice is refused, so that neither is picked by chance" {
  expect read_peaks(
    "date,peak_mw,{each("peak_mw", " Peak_MW")}\n2027-03-01,500,1\n"
  ) fails Mistake { message: "line 1: two columns have the same name" }
}

test "the same spaces are ignored around a heading as around any other cell" {
  space = each(Space.all).typed
  expect read_peaks("date{space},{space}peak_mw\n2027-03-01{space},{space}5\n")
    == [Peak { date: date("2027-03-01"), demand: 5000 }]
}

test "a row with too many cells or too few is refused, even if they're blank" {
  for row in ["2027-03-01", "2027-03-01,450,", ",,", " ", "2027-03-01,\"4\n50\",hot,\""] {
    expect peaks_mistake("{peaks_header}{row}\n")
      == "line 2: a row has a different number of cells than the header"
  }
}

test "a damaged file is read or refused, and never crashes" (position: u8, byte: Ascii?) {
  var bytes = concat([units_header, "A,67.5,40,90%,6,4\n\"B\",10,0,100,0,0\n"])
  at = Int(position) % bytes.size
  if byte is some(changed) { bytes[at] = changed } else { bytes.truncate(at) }
  _ = read_units(bytes.utf8_lossy()) catch _ { return }
}

// ## A row that's joined to the header

// The columns are shuffled, and the header loses its line break. Without a remark to end it, a
// column's name is spoiled too, and the row may repeat a figure. The error is the same.
fn check_joined_row<T: Owned>(
  header: Str,
  row: Str,
  has_remark: Bool,
  seed: u64,
  parse: fn(Str) -> T fails Mistake,
) {
  (headings, cells) = (header.trim().split(',').list(), row.split(',').list())
  var rng = random.new(seed), order = List.filled_by(cells.size, at => at)
  rng.shuffle(edit order)
  first = order.map(at => headings[at]).join(",") + if has_remark { ",note" } else { "" }
  second = order.map(at => cells[at]).join(",") + if has_remark { ",hot" } else { "" }
  expect mistake_in("{first}\n{second}\n", parse) == "accepted"

  figure = order[1..].first_where(at => headings[at] != "unit") else panic("a row has two figures")
  expect mistake_in("{first}{second}\n", parse) == "line 1: {joined_message(cells[figure])}"
}

test "a row of figures that's joined to the header is refused, whatever the order of the columns" (
  has_remark: Bool,
  seed: u64,
) {
  check_joined_row(units_header, "A,67.5,0,100,0,0", has_remark, seed, read_units)
  outage = "Koradi 8,2027-03-01,2027-03-01"
  check_joined_row(outages_header, outage, has_remark, seed, text => with_outages(koradi(), text))
  check_joined_row(peaks_header, "2027-03-01,1410", has_remark, seed, read_peaks)
  request = "Koradi 8,1,2027-03-01,2027-03-09,2.5"
  check_joined_row(limits_header, request, has_remark, seed, text => read_requests(koradi(), text))
}

// The heading that the error quotes, if it's refused.
table Heading | typed: Str     | refused_as: Str? {
  day         | "2027-07-19"   | "2027-07-19"
  year        | "2026"         | "2026"
  zero        | "0"            | "0"
  fraction    | "67.5"         | "67.5"
  jumbled     | "9-.-"         | "9-.-"
  padded      | "\u{a0}1410\t" | "1410"
  quoted      | `" 1410 "`     | "1410"
  blank       | ""             | none
  worded      | "2026 peak"    | none
  spaced      | "20 26"        | none
  percentage  | "5%"           | none
  negative    | "-5"           | none
  point_first | ".5"           | none
  slashed     | "19/07/2027"   | none
  own_quotes  | "'410'"        | none
  hindi_first | "४10"          | none
  hindi_last  | "41०"          | none
}

test "just the headings that are a date or a number are refused, even above no rows" {
  (heading, position) = (each(Heading.all), each(0..4))
  text = "\n" + with_column(outages_header, heading.typed, "", position)
  expect mistake_in(text, all => with_outages(koradi(), all))
    == if heading.refused_as is some(shown) {
      "line 2: {joined_message(shown)}"
    } else {
      "accepted"
    }
}

// ## Quotes and line endings

// A remark as someone might type it into the file, with no thought for CSV's rules on quotes.
table Remark | typed: Str {
  blank      | ""
  plain      | "overhaul"
  quoted     | `"boiler, turbine, and stack"`
  ditto      | `"`
  opened     | `"urgent`
  inches     | `valve 12"`
}

table Ending | typed: Str {
  line_feed  | "\n"
  both       | "\r\n"
  lone_cr    | "\r"
}

// Adds a column, whose heading is the first of the remarks. Each comes with its line's ending.
fn check_remarks<T: Owned + Equal>(
  text: Str,
  remarks: [(Remark, Ending)],
  position: Int,
  parse: fn(Str) -> T fails Mistake,
) {
  remarked = with_cells(text, position, at => (remarks[at].0.typed, remarks[at].1.typed))
  found = parse(remarked) catch _ {
    expect remarks.any(
      ((remark, ending)) => remark is :ditto | :opened | :inches or ending is :lone_cr
    )
    return
  }

  expect found == parse(text)
}

fn check_each_file(remarks: [(Remark, Ending)], position: Int) {
  units = units_header + [1, 2, 3].map(n => "U{n},{n}00,50,90,6,4\n").join("")
  check_remarks(units, remarks, position, read_units)
  outages = outages_header + [1, 2, 3].map(n => "Koradi 8,2027-0{n}-01,2027-0{n}-09\n").join("")
  check_remarks(outages, remarks, position, text => with_outages(koradi(), text))
  peaks = peaks_header + [1, 2, 3].map(n => "2027-03-0{n},{n}00\n").join("")
  check_remarks(peaks, remarks, position, read_peaks)
  requests = requests_header + [1, 2, 3].map(n => "Koradi 8,{n},,\n").join("")
  check_remarks(requests, remarks, position, text => read_requests(koradi(), text))
  limited = limits_header + [1, 2, 3].map(n => "Koradi 8,{n},,,{n}%\n").join("")
  check_remarks(limited, remarks, position, text => read_requests(koradi(), text))
}

test "whatever is typed among the remarks, each file is read in full or refused" (
  remarks: [Remark; 4],
  endings: [Ending; 4],
  position: u8,
) {
  check_each_file(remarks.map(remark => (remark, Ending.line_feed)), position)
  check_each_file(List.filled_by(4, at => (remarks[at], endings[at])), position)
}

// Drawn remarks seldom have a pair of quotes with only lone carriage returns between them.
test "a pair of ditto marks hides no row, wherever they are and however the lines end" {
  (first, apart, ending) = (each(0..3), each(1..4), each(Ending.all))
  remarks = List.filled_by(
    4,
    at => (
      if at == first or at == first + apart { Remark.ditto } else { :plain },
      if first <= at < first + apart { ending } else { :line_feed },
    ),
  )

  check_each_file(remarks, each(0..7))
}

test "a hidden row is refused even if it has no cell for a remark" {
  expect read_peaks("date,peak_mw,\"remarks\n2027-03-01,900\"\n2027-03-02,5,\n") fails Mistake {
    message: "line 1: {hidden_message}",
  }
}

test "a heading or a remark that a spreadsheet has wrapped is still read" {
  text =
    "unit,first_day,last_day,\"Work\nplanned\"\nKoradi 8,2027-03-01,2027-03-02,\"Boiler,\nstack\"\n"
  expect with_outages(koradi(), text)[0].outages
    == [Period { first: date("2027-03-01"), last: date("2027-03-02") }]
}

test "a wrapped cell is read, and its lines are counted, however they end" {
  ending = each(Ending.all).typed
  wrapped = "\"Koradi{ending}8\",2027-03-01,2027-03-02,\"\"\"A\"\"{ending}{ending}boiler\"\r\n"
  text = "unit,first_day,last_day,\"Work{ending}planned\"\n{wrapped}"
  expect with_outages(koradi(), text)[0].outages
    == [Period { first: date("2027-03-01"), last: date("2027-03-02") }]
  expect mistake_in("{text}Koradi 9,2027-03-01,2027-03-02,\n", all => with_outages(koradi(), all))
    == `line 7: no unit is named "Koradi 9"`
}

test "a carriage return outside quotes is refused" {
  expect peaks_mistake("date,peak_mw,remarks\n2027-03-01,450,\"hot\"\r2027-03-02,450,\n")
    == "line 2: {csv.ErrorKind.bare_cr.message()}"
}
