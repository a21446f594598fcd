import csv
import random
import unicode
import ./helpers {
  date, joined_message, limit_message, limits_header, outages_header, peaks_header, requests_header,
  split_message, tenth_message, units_header,
}

fn mistake_in<T: Owned>(text: Str, parse: fn(Str) -> T fails Mistake) -> Text {
  _ = parse(text) catch e { return e.message }
  "accepted"
}

fn units_mistake(rows: Str) -> Text { mistake_in(units_header + rows, read_units) }

fn koradi() -> List<Unit> { read_units(units_header + "Koradi 8,660,400,90,6,4\n") }

fn outages_mistake(rows: Str) -> Text {
  mistake_in(outages_header + rows, text => with_outages(koradi(), text))
}

fn peaks_mistake(text: Str) -> Text { mistake_in(text, read_peaks) }

test "units are read as a spreadsheet saves them" {
  header = "\u{feff}Owner, Unit ,Capacity_MW,out_percent,partial_percent,full_percent,partial_mw"
  supply = Supply {
    full_power: 67_500,
    partial_power: 40_000,
    odds: Odds { full: 45, partial: 3, out: 2, scale: 50 },
  }

  expect read_units("{header}\r\nState,\"कोयना, 1\", 67.5 ,4%,6%,90%,40\r\n,,,,,,\r\n")
    == [Unit { name: "कोयना, 1", supply }]
}

test "a mistake in the units is refused, with its line" {
  expect units_mistake("") == "there are no units"
  expect units_mistake(" ,10,5,90,6,4") == "line 2: the unit has no name"
  expect units_mistake("A,10,5,90,6,4\n\na,10,5,90,6,4") == "line 4: a is listed twice"
  expect units_mistake("A,10,10.001,90,6,4") == "line 2: partial_mw is more than capacity_mw"
  expect units_mistake("A,10,5,0.9,0.06,0.04") == "line 2: the three chances total 1%, not 100%"
  expect units_mistake("A,10,5,100,100,100") == "line 2: the three chances total 300%, not 100%"
  expect units_mistake("A,{each("-10", "", "10.0001")},0,90,6,4")
    == "line 2: capacity_mw has to be 0 or more megawatts, with at most 3 decimal places"
  expect units_mistake("A,10,5,100,-4,4")
    == "line 2: partial_percent has to be from 0 to 100, with at most 16 decimal places"
  expect units_mistake("A,9e15,0,100,0,0\nB,9e15,0,100,0,0")
    == "line 3: the total capacity is too large to count in kilowatts"
  expect units_mistake("A,1,200,5,90,6,4")
    == "line 2: a row has a different number of cells than the header"
  expect read_units("") fails Mistake { message: "the header has no column named unit" }
}

test "an outage covers its first and last days, and the unit then gives nothing" {
  rows = "koradi 8,2027-02-27,2027-03-02\nKoradi 8,2027-03-01,2027-03-01\n"
  unit = with_outages(koradi(), outages_header + rows)[0]
  expect unit.supply_on(date(each("2027-02-26", "2027-03-03"))) == unit.supply
  expect unit.supply_on(date(each("2027-02-27", "2027-03-01", "2027-03-02"))).odds
    == Odds { full: 0, partial: 0, out: 50, scale: 50 }
}

test "a mistake in the outages is refused, with its line" {
  expect outages_mistake("") == "accepted"
  expect outages_mistake("Koradi 9,2027-03-01,2027-03-07") == `line 2: no unit is named "Koradi 9"`
  expect outages_mistake("Koradi 8,2027-03-02,2027-03-01") == "line 2: last_day is before first_day"
  expect outages_mistake("Koradi 8,2027-02-01,{each("2027-02-29", "01/03/2027", "")}")
    == "line 2: last_day has to be a date, such as 2027-03-31"
}

test "requests keep their order, may repeat a unit, and may leave either date blank" {
  text = "Latest_Day,unit,work,earliest_day,days\n ,koradi 8,boiler,2027-03-09, 14 \n,,,,\n"
    + "2027-03-01,Koradi 8,,,1\n"
  expect read_requests(koradi(), text) == [
    Entry { at: 0, days: 14, allowed: Period { ..calendar, first: date("2027-03-09") } },
    Entry { at: 0, days: 1, allowed: Period { ..calendar, last: date("2027-03-01") } },
  ]
}

fn requests_mistake(rows: Str) -> Text {
  mistake_in(requests_header + rows, text => read_requests(koradi(), text))
}

test "a mistake in the requests is refused, with its line" {
  expect requests_mistake(each("", "Koradi 8,9,2027-03-01,2027-03-01")) == "accepted"
  expect requests_mistake("Koradi 8,1,,\nKoradi 9,1,,") == `line 3: no unit is named "Koradi 9"`
  for days in ["", "0", "-1", "1.5", "1e1", "two", "99999999999999999999"] {
    expect requests_mistake("Koradi 8,{days},,")
      == "line 2: days has to be a whole number, 1 or more"
  }

  expect requests_mistake("Koradi 8,1,2027-02-29,")
    == "line 2: earliest_day has to be a date, such as 2027-03-31"
  expect requests_mistake("Koradi 8,1,,-")
    == "line 2: latest_day has to be a date, such as 2027-03-31"
  expect requests_mistake("Koradi 8,1,2027-03-02,2027-03-01")
    == "line 2: latest_day is before earliest_day"
  expect read_requests(koradi(), "unit,days\n") fails Mistake {
    message: "the header has no column named earliest_day",
  }
}

fn limit_in(cell: Str) -> Percent? {
  read_requests(koradi(), "{limits_header}Koradi 8,1,,,{cell}\n")[0].limit
}

test "a request's limit is written as for --limit, and 0 isn't a blank" {
  expect limit_in(each("12.5", "12.50%", " 12.5 ", `"12.5"`)) == 12.5
  expect limit_in("0") == 0 and limit_in("100%") == 100
  expect limit_in(each("", " ", "\u{a0}", `""`)) is none
}

test "any other limit is refused, and so is a second column of them" {
  expect limit_in(
    each("-1", "100.1", "%", "5%%", "-", "five", `"2,5"`, "0.00000000000000001")
  ) fails Mistake {
    message: "line 2: limit_percent has to be from 0 to 100, with at most 16 decimal places",
  }

  expect read_requests(koradi(), "Limit_Percent,{limits_header}") fails Mistake {
    message: "line 1: two columns have the same name",
  }
}

// Adds a column, with the same cell in each row.
fn with_column(text: Str, heading: Str, cell: Str, position: Int) -> Text {
  var wider = ""
  for at, line in text.lines() {
    var cells = line.split(',').list()
    cells.insert(position % (cells.size + 1), if at == 0 { heading } else { cell })
    wider.add("{cells.join(",")}\n")
  }

  wider
}

// What might be typed before or after "limit" in a heading.
table Affix | typed: Str {
  nothing   | ""
  percent   | "_percent"
  capitals  | "_PERCENT"
  spaced    | " percent"
  sign      | " %"
  risk      | "risk_"
  plural    | "s"
  unseen    | "_percent\u{200b}"
  hindi     | "सीमा "
  wrapped   | "\n(%)\n."
}

test "a column that's headed as a limit is never ignored" (
  affixes: (Affix, Affix),
  capitals: [Bool; 5],
  position: u8,
  is_blank: Bool,
  has_limits: Bool,
) {
  word = List.filled_by(5, at => (if capitals[at] { "LIMIT" } else { "limit" })[at..at + 1])
  heading = "{affixes.0.typed}{word.join("")}{affixes.1.typed}"
  plain = if has_limits { "{limits_header}Koradi 8,1,,,9" } else { "{requests_header}Koradi 8,1,," }
  text = "\n" + with_column(plain, "\" {heading} \"", if is_blank { "" } else { "1" }, position)

  if affixes is not (:nothing, :percent | :capitals) {
    expect mistake_in(text, all => read_requests(koradi(), all))
      == "line 2: {limit_message(heading.trim())}"
  } else if has_limits {
    expect read_requests(koradi(), text) fails Mistake {
      message: "line 2: two columns have the same name",
    }
  } else {
    expect read_requests(koradi(), text)[0].limit == if is_blank { none } else { Percent(1) }
  }
}

test "the other files may have a heading with limit in it" {
  (heading, position) = (each("import limit", "Limit %", "limit_percent"), each(0..3))
  units = units_header + "Koradi 8,660,400,90,6,4\n"
  expect read_units(with_column(units, heading, "none", position)) == koradi()
  outages = outages_header + "Koradi 8,2027-03-01,2027-03-02\n"
  expect with_outages(koradi(), with_column(outages, heading, "none", position))
    == with_outages(koradi(), outages)
  peaks = peaks_header + "2027-03-01,450\n"
  expect read_peaks(with_column(peaks, heading, "none", position)) == read_peaks(peaks)
}

test "peaks may come in any order, but a day may have only one" {
  expect read_peaks(peaks_header + "2027-03-09,10.5\n2027-03-01,2\n") == [
    Peak { date: date("2027-03-01"), demand: 2000 },
    Peak { date: date("2027-03-09"), demand: 10_500 },
  ]
  expect read_peaks(peaks_header + "2027-03-01,10\n2027-03-01,10\n") fails Mistake {
    message: "line 3: 2027-03-01 is listed twice",
  }

  expect read_peaks(peaks_header) fails Mistake { message: "there are no days" }
}

// These lie on either side of a tenth of each other, and include the least and the most there are.
table Demand    | megawatts: Str         | kilowatts: Int {
  zero          | "0"                    | 0
  least         | "0.001"                | 1
  nine_times    | "0.009"                | 9
  tenth         | "45"                   | 45_000
  over_a_tenth  | "45.001"               | 45_001
  just_under    | "449.999"              | 449_999
  usual         | "450"                  | 450_000
  just_over     | "450.009"              | 450_009
  tenth_of_most | "922337203685477.58"   | 922_337_203_685_477_580
  near_most     | "922337203685477.581"  | 922_337_203_685_477_581
  most          | "9223372036854775.807" | 9_223_372_036_854_775_807
}

// The dates run backwards, so that the first line isn't the first day.
test "just the files with a peak of a tenth of the highest or less are refused, in any order" {
  demands = [each(Demand.all), each(Demand.all), each(Demand.all)]
  is_date_first = each(true, false)
  var text = Text(if is_date_first { "date,peak_mw\n" } else { "peak_mw,date\n" })
  for at, demand in demands {
    cells = [Text("2027-03-0{9 - at}"), demand.megawatts]
    text.add("\n{if is_date_first { cells.join(",") } else { cells.reversed().join(",") }}\n")
  }

  high = demands.find_where(one => demands.all(other => other.kilowatts <= one.kilowatts))
    else panic("one is the highest")
  if demands.find_where(one => 10 * i128(one.kilowatts) <= demands[high].kilowatts) is some(low) {
    expect peaks_mistake(text)
      == tenth_message(3 + 2 * low, demands[low].megawatts, 3 + 2 * high, demands[high].megawatts)
  } else {
    expect read_peaks(text).map(peak => Int(peak.demand))
      == demands.reversed().map(demand => demand.kilowatts)
  }
}

test "any other mistake in the peaks is reported before one that's too low" {
  text = "date,peak_mw,remarks\n2027-03-01,0,\n2027-03-02,450,\n"
  expect peaks_mistake(text + "2027-03-03,1,410") == "line 4: {split_message}"
  expect peaks_mistake(text + "2027-03-02,450,") == "line 4: 2027-03-02 is listed twice"
  expect peaks_mistake(text + "soon,450,") == "line 4: date has to be a date, such as 2027-03-31"
  expect peaks_mistake(text + "2027-03-03,450")
    == "line 4: a row has a different number of cells than the header"
}

test "a damaged file is read or refused, and never crashes" (position: u8, byte: Ascii?) {
  var bytes = concat([units_header, "A,67.5,40,90%,6,4\n\"B\",10,0,100,0,0\n"])
  at = Int(position) % bytes.size
  if byte is some(changed) { bytes[at] = changed } else { bytes.truncate(at) }
  _ = read_units(bytes.utf8_lossy()) catch _ { return }
}

type Thousandths = Int where 0 <= it <= 5_000_000

// In units of the 16th decimal place of a percent.
const whole_chance = 1_000_000_000_000_000_000
type FineChance = Int where 0 <= it <= whole_chance

fn with_places(units: Int, places: Size) -> Text {
  "{units / 10.pow(places)}.{(units % 10.pow(places)).zero_pad(places)}"
}

// The model's stations have only round figures, and their columns are in the usual order.
test "a unit is read to its last digit, with its columns in any order" (
  powers: [Thousandths; 2],
  cuts: [FineChance; 2],
  seed: u64,
) {
  (partial_power, full_power) = (min(powers[0], powers[1]), max(powers[0], powers[1]))
  (low, high) = (min(cuts[0], cuts[1]), max(cuts[0], cuts[1]))
  var columns: List<(Text, Text)> = [
    ("unit", "A"),
    ("capacity_mw", with_places(full_power, 3)),
    ("partial_mw", with_places(partial_power, 3)),
    ("full_percent", with_places(low, 16)),
    ("partial_percent", with_places(high - low, 16)),
    ("out_percent", with_places(whole_chance - high, 16)),
  ]

  var rng = random.new(seed)
  rng.shuffle(edit columns)
  header = columns.map(column => column.0).join(",")
  row = columns.map(column => column.1).join(",")

  supply = read_units("{header}\n{row}\n")[0].supply
  expect (supply.full_power, supply.partial_power) == (full_power, partial_power)
  odds = supply.odds
  expect whole_chance % odds.scale == 0
  expect [odds.full, odds.partial, odds.out].map(weight => weight * (whole_chance / odds.scale))
    == [low, high - low, whole_chance - high]
}

test "a column that's named twice is refused, so that neither is picked by chance" {
  expect read_peaks(
    "date,peak_mw,{each("peak_mw", " Peak_MW")}\n2027-03-01,500,1\n"
  ) fails Mistake { message: "line 1: two columns have the same name" }
}

// A remark as someone might type it into the file, with no thought for CSV's rules on quotes.
table Remark | typed: Str {
  blank      | ""
  plain      | "overhaul"
  quoted     | `"boiler, turbine, and stack"`
  ditto      | `"`
  opened     | `"urgent`
  inches     | `valve 12"`
}

table Ending | typed: Str {
  line_feed  | "\n"
  both       | "\r\n"
  lone_cr    | "\r"
}

// Adds a column, whose heading is the first of the remarks. Each comes with its line's ending.
fn with_remarks(text: Str, remarks: [(Remark, Ending)], position: Int) -> Text {
  var remarked = ""
  for at, line in text.lines() {
    var cells = line.split(',').list()
    cells.insert(position % (cells.size + 1), remarks[at].0.typed)
    remarked.add("{cells.join(",")}{remarks[at].1.typed}")
  }

  remarked
}

fn check_remarks<T: Owned + Equal>(
  text: Str,
  remarks: [(Remark, Ending)],
  position: Int,
  parse: fn(Str) -> T fails Mistake,
) {
  found = parse(with_remarks(text, remarks, position)) catch _ {
    expect remarks.any(
      ((remark, ending)) => remark is :ditto | :opened | :inches or ending is :lone_cr
    )
    return
  }

  expect found == parse(text)
}

fn check_each_file(remarks: [(Remark, Ending)], position: Int) {
  units = units_header + [1, 2, 3].map(n => "U{n},{n}00,50,90,6,4\n").join("")
  check_remarks(units, remarks, position, read_units)
  outages = outages_header + [1, 2, 3].map(n => "Koradi 8,2027-0{n}-01,2027-0{n}-09\n").join("")
  check_remarks(outages, remarks, position, text => with_outages(koradi(), text))
  peaks = peaks_header + [1, 2, 3].map(n => "2027-03-0{n},{n}00\n").join("")
  check_remarks(peaks, remarks, position, read_peaks)
  requests = requests_header + [1, 2, 3].map(n => "Koradi 8,{n},,\n").join("")
  check_remarks(requests, remarks, position, text => read_requests(koradi(), text))
  limited = limits_header + [1, 2, 3].map(n => "Koradi 8,{n},,,{n}%\n").join("")
  check_remarks(limited, remarks, position, text => read_requests(koradi(), text))
}

test "whatever is typed among the remarks, each file is read in full or refused" (
  remarks: [Remark; 4],
  endings: [Ending; 4],
  position: u8,
) {
  check_each_file(remarks.map(remark => (remark, Ending.line_feed)), position)
  check_each_file(List.filled_by(4, at => (remarks[at], endings[at])), position)
}

// Drawn remarks seldom have a pair of quotes with only lone carriage returns between them.
test "a pair of ditto marks hides no row, wherever they are and however the lines end" {
  (first, apart, ending) = (each(0..3), each(1..4), each(Ending.all))
  remarks = List.filled_by(
    4,
    at => (
      if at == first or at == first + apart { Remark.ditto } else { :plain },
      if first <= at < first + apart { ending } else { :line_feed },
    ),
  )

  check_each_file(remarks, each(0..7))
}

test "a wrapped cell is read, and its lines are counted, however they end" {
  ending = each(Ending.all).typed
  wrapped = "\"Koradi{ending}8\",2027-03-01,2027-03-02,\"\"\"A\"\"{ending}{ending}boiler\"\r\n"
  text = "unit,first_day,last_day,\"Work{ending}planned\"\n{wrapped}"
  expect with_outages(koradi(), text)[0].outages
    == [Period { first: date("2027-03-01"), last: date("2027-03-02") }]
  expect mistake_in("{text}Koradi 9,2027-03-01,2027-03-02,\n", all => with_outages(koradi(), all))
    == `line 7: no unit is named "Koradi 9"`
}

test "a carriage return outside quotes is still refused" {
  expect peaks_mistake("date,peak_mw,remarks\n2027-03-01,450,\"hot\"\r2027-03-02,450,\n")
    == "line 2: {csv.ErrorKind.bare_cr.message()}"
}

test "a hidden row is refused even if it has no cell for a remark" {
  expect read_peaks("date,peak_mw,\"remarks\n2027-03-01,900\"\n2027-03-02,5,\n") fails Mistake {
    message: `line 1: a quote (") runs past the end of the line, and may hide a row`,
  }
}

// The columns are shuffled, and the header loses its line break. Without a remark to end it, a
// column's name is spoiled too, and the row may repeat a figure. The error is the same.
fn check_joined_row<T: Owned>(
  header: Str,
  row: Str,
  has_remark: Bool,
  seed: u64,
  parse: fn(Str) -> T fails Mistake,
) {
  (headings, cells) = (header.trim().split(',').list(), row.split(',').list())
  var rng = random.new(seed), order = List.filled_by(cells.size, at => at)
  rng.shuffle(edit order)
  first = order.map(at => headings[at]).join(",") + if has_remark { ",note" } else { "" }
  second = order.map(at => cells[at]).join(",") + if has_remark { ",hot" } else { "" }
  expect mistake_in("{first}\n{second}\n", parse) == "accepted"

  figure = order[1..].first_where(at => headings[at] != "unit") else panic("a row has two figures")
  expect mistake_in("{first}{second}\n", parse) == "line 1: {joined_message(cells[figure])}"
}

test "a row of figures that's joined to the header is refused, whatever the order of the columns" (
  has_remark: Bool,
  seed: u64,
) {
  check_joined_row(units_header, "A,67.5,0,100,0,0", has_remark, seed, read_units)
  outage = "Koradi 8,2027-03-01,2027-03-01"
  check_joined_row(outages_header, outage, has_remark, seed, text => with_outages(koradi(), text))
  check_joined_row(peaks_header, "2027-03-01,1410", has_remark, seed, read_peaks)
  request = "Koradi 8,1,2027-03-01,2027-03-09,2.5"
  check_joined_row(limits_header, request, has_remark, seed, text => read_requests(koradi(), text))
}

// The heading that the error quotes, if it's refused.
table Heading | typed: Str     | refused_as: Str? {
  day         | "2027-07-19"   | "2027-07-19"
  year        | "2026"         | "2026"
  zero        | "0"            | "0"
  fraction    | "67.5"         | "67.5"
  jumbled     | "9-.-"         | "9-.-"
  padded      | "\u{a0}1410\t" | "1410"
  quoted      | `" 1410 "`     | "1410"
  blank       | ""             | none
  worded      | "2026 peak"    | none
  spaced      | "20 26"        | none
  percentage  | "5%"           | none
  negative    | "-5"           | none
  point_first | ".5"           | none
  slashed     | "19/07/2027"   | none
  own_quotes  | "'410'"        | none
  hindi_first | "४10"          | none
  hindi_last  | "41०"          | none
}

test "just the headings that are a date or a number are refused, even above no rows" {
  (heading, position) = (each(Heading.all), each(0..4))
  text = "\n" + with_column(outages_header, heading.typed, "", position)
  expect mistake_in(text, all => with_outages(koradi(), all))
    == if heading.refused_as is some(shown) {
      "line 2: {joined_message(shown)}"
    } else {
      "accepted"
    }
}

test "a heading or a remark that a spreadsheet has wrapped is still read" {
  text =
    "unit,first_day,last_day,\"Work\nplanned\"\nKoradi 8,2027-03-01,2027-03-02,\"Boiler,\nstack\"\n"
  expect with_outages(koradi(), text)[0].outages
    == [Period { first: date("2027-03-01"), last: date("2027-03-02") }]
}

test "a unit that's pasted in again with a no-break space isn't counted twice" {
  expect units_mistake("Koradi 8,660,400,90,6,4\nKoradi\u{a0}8,660,400,90,6,4")
    == "line 3: Koradi\u{a0}8 is listed twice"
}

table Space | typed: Str {
  one       | " "
  two       | "  "
  tab       | "\t"
  no_break  | "\u{a0}"
  narrow    | "\u{202f}"
  next_line | "\u{85}"
}

table Unseen     | typed: Str {
  nothing        | ""
  zero_width     | "\u{200b}"
  joiner         | "\u{200d}"
  direction_mark | "\u{200e}"
  soft_hyphen    | "\u{ad}"
  order_mark     | "\u{feff}"
  null           | "\u{0}"
  separator      | "\u{1f}"
  delete         | "\u{7f}"
  command        | "\u{9d}"
  annotation     | "\u{fff9}"
}

// Types a name again with other spaces, and with `unseen` before one of its characters or at its
// end.
fn retyped(name: Str, space: Space, unseen: Unseen, position: Int) -> Text {
  var pieces = name.char_list().map(c => if c == ' ' { Text(space.typed) } else { "{c}" })
  pieces.insert(position % (pieces.size + 1), unseen.typed)
  pieces.join("")
}

test "names that read the same are one unit everywhere, and others stay apart" (
  space: Space,
  unseen: Unseen,
  position: u8,
) {
  names = ["Koradi 1", "Koradi 11", "Koradi 1 1", "कोटा 1", "कटा 1"]
  rows = names.map(name => "{name},10,5,90,6,4\n").join("")
  units = read_units(units_header + rows)
  for at, name in names {
    again = retyped(name, space, unseen, position)
    expect units_mistake("{rows}{again},10,5,90,6,4") == "line 7: {again} is listed twice"
    expect find_unit(units, again) == at
    expect read_requests(units, "{requests_header}{again},1,,")[0].at == at
    planned = with_outages(units, "{outages_header}{again},2027-03-01,2027-03-01")
    expect fleet.names_out_on(planned, date("2027-03-01")) == [name]
  }

  expect units_mistake("{retyped(" ", space, unseen, position)},10,5,90,6,4")
    == "line 2: the unit has no name"
}

type Look = gap | nothing | mark

// This goes by Unicode's categories, apart from the few characters that aren't what theirs
// suggests.
fn look_of(c: Char) -> Look {
  match c {
    // A braille cell with no dots, and a musical note with no head.
    '\u{2800}' | '\u{1d159}' => :gap

    // What's left in a document's text where it had a picture.
    '\u{fffc}' => :nothing

    // These format characters are signs that are drawn around a number or a word.
    '\u{600}'..='\u{605}' | '\u{6dd}' | '\u{70f}' | '\u{890}' | '\u{891}' | '\u{8e2}' => :mark
    '\u{110bd}' | '\u{110cd}' => :mark
    _ if c.is_space() => :gap
    _ if unicode.category(c) is :control | :format or unicode.is_default_ignorable(c) => :nothing
    else => :mark
  }
}

test "in all of Unicode, just the characters that can be seen make another unit" {
  set_time_limit(120s)
  units = read_units(units_header + "A 1,10,5,90,6,4\nA1,10,5,90,6,4\n")
  var wrong = List<Text>()
  for code in 0..=0x10ffff {
    c = Char.of(u32(code)) else continue
    expected: Int? = match look_of(c) {
      :gap => 0
      :nothing => 1
      :mark => none
    }

    if find_unit(units, "A{c}1") != expected { wrong.push(code.hex(4)) }
  }

  expect wrong.join(" ") == ""
}

test "the same spaces are ignored around a heading as around any other cell" {
  space = each(Space.all).typed
  expect read_peaks("date{space},{space}peak_mw\n2027-03-01{space},{space}5\n")
    == [Peak { date: date("2027-03-01"), demand: 5000 }]
}

// In kilowatts, a peak that has four or five digits of megawatts.
type StatePeak = Int where 1_000_000 <= it < 100_000_000

// The comma makes one cell too many, so the row fits its header only if an unused cell is left out.
test "a peak that's typed with a comma is never read, whatever the order of the columns" (
  demand: StatePeak,
  unused_count: u8,
  seed: u64,
) {
  unused: List<Text> = ["remarks", "", " ", "capacity_mw"]
  var rng = random.new(seed), columns = copy unused
  rng.shuffle(edit columns)
  columns.truncate(1 + Int(unused_count) % unused.size)
  left_out = columns[0]
  columns.extend(["date", " Peak_MW"])
  rng.shuffle(edit columns)

  plain = with_places(demand, 3).without_trailing_zeros()
  file = "{columns.join(",")}\n{peak_row(columns, "2027-03-01", plain)}"
  expect read_peaks(file) == [Peak { date: date("2027-03-01"), demand }]

  typed = peak_row(columns.filter(name => name != left_out), "2027-03-02", plain.with_commas())
  at = columns.find(" Peak_MW") else panic("it was just added")
  spilled_into = columns[if columns[..at].has(left_out) { at - 1 } else { at + 1 }]
  bad_date = "date has to be a date, such as 2027-03-31"
  reason = if spilled_into == "date" { bad_date } else { split_message }
  expect peaks_mistake(file + typed) == "line 3: {reason}"
}

fn peak_row(columns: [Text], day: Str, peak: Str) -> Text {
  cells = columns.map(name => match name {
    "date" => day
    " Peak_MW" => peak
    else => "hot"
  })

  "{cells.join(",")}\n"
}

// Whether a cell could be what came before a peak's comma, and whether what came after it.
table Piece     | typed: Str     | fits_left: Bool | fits_right: Bool {
  empty         | ""             | false           | false
  zero          | "0"            | true            | false
  one_digit     | "9"            | true            | false
  two_digits    | "85"           | true            | false
  padded_left   | "\u{a0}14 "    | true            | false
  quoted_left   | `" 1"`         | true            | false
  point         | "1."           | false           | false
  fraction      | "12.0"         | false           | false
  signed        | "+1"           | false           | false
  lettered      | "41x"          | false           | false
  three_digits  | "950"          | false           | true
  with_fraction | "250.5"        | false           | true
  with_unit     | "\u{a0}410 MW" | false           | true
  more_digits   | "410 7"        | false           | true
  quoted_right  | `"000"`        | false           | true
  four_digits   | "1000"         | false           | false
  own_comma     | `"1,410"`      | false           | false
  words_first   | "was 410"      | false           | false
  arabic_one    | "\u{661}"      | false           | false
  hindi_three   | "४१०"          | false           | false
  hindi_fourth  | "410१"         | false           | true
}

test "just the cells that could be one peak are refused, and other unused cells change nothing" {
  for left in Piece.all {
    for right in Piece.all {
      row = "2027-03-01,{left.typed},{right.typed}"
      for (header, peak) in [("date,peak_mw,remarks", left), ("date,,peak_mw", right)] {
        if left.fits_left and right.fits_right {
          expect peaks_mistake("{header}\n{row}") == "line 2: {split_message}"
        } else {
          check_unused_are_ignored("{header}\n{row}", peak)
        }
      }

      // In these, the two cells aren't the peak and its neighbor.
      apart = "{left.typed},2027-03-01,{right.typed}"
      check_unused_are_ignored("peak_mw,date,remarks\n{apart}", left)
      check_unused_are_ignored("hour,date,peak_mw\n{apart}", right)
      check_unused_are_ignored("date,hour,remarks,peak_mw\n{row},1000", :four_digits)
    }
  }
}

fn check_unused_are_ignored(text: Str, peak: Piece) {
  bare = "{peaks_header}2027-03-01,{peak.typed}"
  expect peaks_mistake(text) == peaks_mistake(bare)
  if peaks_mistake(bare) == "accepted" { expect read_peaks(text) == read_peaks(bare) }
}

// Each header has two mistakes, and the one that's reported comes later in the line.
test "a header's mistakes are reported in one order" {
  repeated = "line 2: two columns have the same name"
  hidden = `line 2: a quote (") runs past the end of the line, and may hide a row`
  cases: List<(Text, Text)> = [
    ("2026,\"note", "line 2: {csv.ErrorKind.unclosed_quote.message()}"),
    ("unit,Limit %,days,earliest_day,latest_dayA,1,1,,", "line 2: {joined_message("1")}"),
    ("unit,Unit,days,Limit %", "line 2: {limit_message("Limit %")}"),
    ("unit,unit,days,Limit %", "line 2: {limit_message("Limit %")}"),
    ("\"a\nb,c,d,e\",unit,unit", repeated),
    ("unit,Unit,\"a\nb,c,d,e\"", hidden),
    ("days,Days", repeated),
    ("unit,days\n\"", "the header has no column named earliest_day"),
  ]

  (header, message) = cases[each(0..cases.size)]
  expect mistake_in("\n{header}\n", text => read_requests(koradi(), text)) == message
}

test "a row with too many cells or too few is refused, even if they're blank" {
  for row in ["2027-03-01", "2027-03-01,450,", ",,", " ", "2027-03-01,\"4\n50\",hot,\""] {
    expect peaks_mistake("{peaks_header}{row}\n")
      == "line 2: a row has a different number of cells than the header"
  }
}
