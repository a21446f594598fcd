// Each file's own rules. csv_file.tests has those that they share, and names.tests those on a
// unit's name.
import random
import ./helpers {
  date, koradi, limit_message, limits_header, mistake_in, outages_header, peaks_header,
  peaks_mistake, requests_header, split_message, tenth_message, units_header, units_mistake,
  with_column,
}

// ## units.csv

test "units are read as a spreadsheet saves them" {
  header = "\u{feff}Owner, Unit ,Capacity_MW,out_percent,partial_percent,full_percent,partial_mw"
  supply = Supply {
    full_power: 67_500,
    partial_power: 40_000,
    odds: Odds { full: 45, partial: 3, out: 2, scale: 50 },
  }

  expect read_units("{header}\r\nState,\"कोयना, 1\", 67.5 ,4%,6%,90%,40\r\n,,,,,,\r\n")
    == [Unit { name: "कोयना, 1", supply }]
}

test "a mistake in the units is refused, with its line" {
  expect units_mistake("") == "there are no units"
  expect units_mistake(" ,10,5,90,6,4") == "line 2: the unit has no name"
  expect units_mistake("A,10,5,90,6,4\n\na,10,5,90,6,4") == "line 4: a is listed twice"
  expect units_mistake("A,10,10.001,90,6,4") == "line 2: partial_mw is more than capacity_mw"
  expect units_mistake("A,10,5,0.9,0.06,0.04") == "line 2: the three chances total 1%, not 100%"
  expect units_mistake("A,10,5,100,100,100") == "line 2: the three chances total 300%, not 100%"
  expect units_mistake("A,{each("-10", "", "10.0001")},0,90,6,4")
    == "line 2: capacity_mw has to be 0 or more megawatts, with at most 3 decimal places"
  expect units_mistake("A,10,5,100,-4,4")
    == "line 2: partial_percent has to be from 0 to 100, with at most 16 decimal places"
  expect units_mistake("A,9e15,0,100,0,0\nB,9e15,0,100,0,0")
    == "line 3: the total capacity is too large to count in kilowatts"
  expect units_mistake("A,1,200,5,90,6,4")
    == "line 2: a row has a different number of cells than the header"
  expect read_units("") fails Mistake { message: "the header has no column named unit" }
}

type Thousandths = Int where 0 <= it <= 5_000_000

// In units of the 16th decimal place of a percent.
const whole_chance = 1_000_000_000_000_000_000
type FineChance = Int where 0 <= it <= whole_chance

fn with_places(units: Int, places: Size) -> Text {
  "{units / 10.pow(places)}.{(units % 10.pow(places)).zero_pad(places)}"
}

// The model's stations have only round figures, and their columns are in the usual order.
test "a unit is read to its last digit, with its columns in any order" (
  powers: [Thousandths; 2],
  cuts: [FineChance; 2],
  seed: u64,
) {
  (partial_power, full_power) = (min(powers[0], powers[1]), max(powers[0], powers[1]))
  (low, high) = (min(cuts[0], cuts[1]), max(cuts[0], cuts[1]))
  var columns: List<(Text, Text)> = [
    ("unit", "A"),
    ("capacity_mw", with_places(full_power, 3)),
    ("partial_mw", with_places(partial_power, 3)),
    ("full_percent", with_places(low, 16)),
    ("partial_percent", with_places(high - low, 16)),
    ("out_percent", with_places(whole_chance - high, 16)),
  ]

  var rng = random.new(seed)
  rng.shuffle(edit columns)
  header = columns.map(column => column.0).join(",")
  row = columns.map(column => column.1).join(",")

  supply = read_units("{header}\n{row}\n")[0].supply
  expect (supply.full_power, supply.partial_power) == (full_power, partial_power)
  odds = supply.odds
  expect whole_chance % odds.scale == 0
  expect [odds.full, odds.partial, odds.out].map(weight => weight * (whole_chance / odds.scale))
    == [low, high - low, whole_chance - high]
}

// ## outages.csv

test "an outage covers its first and last days, and the unit then gives nothing" {
  rows = "koradi 8,2027-02-27,2027-03-02\nKoradi 8,2027-03-01,2027-03-01\n"
  unit = with_outages(koradi(), outages_header + rows)[0]
  expect unit.supply_on(date(each("2027-02-26", "2027-03-03"))) == unit.supply
  expect unit.supply_on(date(each("2027-02-27", "2027-03-01", "2027-03-02"))).odds
    == Odds { full: 0, partial: 0, out: 50, scale: 50 }
}

fn outages_mistake(rows: Str) -> Text {
  mistake_in(outages_header + rows, text => with_outages(koradi(), text))
}

test "a mistake in the outages is refused, with its line" {
  expect outages_mistake("") == "accepted"
  expect outages_mistake("Koradi 9,2027-03-01,2027-03-07") == `line 2: no unit is named "Koradi 9"`
  expect outages_mistake("Koradi 8,2027-03-02,2027-03-01") == "line 2: last_day is before first_day"
  expect outages_mistake("Koradi 8,2027-02-01,{each("2027-02-29", "01/03/2027", "")}")
    == "line 2: last_day has to be a date, such as 2027-03-31"
}

// ## requests.csv

test "requests keep their order, may repeat a unit, and may leave either date blank" {
  text = "Latest_Day,unit,work,earliest_day,days\n ,koradi 8,boiler,2027-03-09, 14 \n,,,,\n"
    + "2027-03-01,Koradi 8,,,1\n"
  expect read_requests(koradi(), text) == [
    Entry { at: 0, days: 14, allowed: Period { ..calendar, first: date("2027-03-09") } },
    Entry { at: 0, days: 1, allowed: Period { ..calendar, last: date("2027-03-01") } },
  ]
}

fn requests_mistake(rows: Str) -> Text {
  mistake_in(requests_header + rows, text => read_requests(koradi(), text))
}

test "a mistake in the requests is refused, with its line" {
  expect requests_mistake(each("", "Koradi 8,9,2027-03-01,2027-03-01")) == "accepted"
  expect requests_mistake("Koradi 8,1,,\nKoradi 9,1,,") == `line 3: no unit is named "Koradi 9"`
  for days in ["", "0", "-1", "1.5", "1e1", "two", "99999999999999999999"] {
    expect requests_mistake("Koradi 8,{days},,")
      == "line 2: days has to be a whole number, 1 or more"
  }

  expect requests_mistake("Koradi 8,1,2027-02-29,")
    == "line 2: earliest_day has to be a date, such as 2027-03-31"
  expect requests_mistake("Koradi 8,1,,-")
    == "line 2: latest_day has to be a date, such as 2027-03-31"
  expect requests_mistake("Koradi 8,1,2027-03-02,2027-03-01")
    == "line 2: latest_day is before earliest_day"
  expect read_requests(koradi(), "unit,days\n") fails Mistake {
    message: "the header has no column named earliest_day",
  }
}

// ## A request's own limit

fn limit_in(cell: Str) -> Percent? {
  read_requests(koradi(), "{limits_header}Koradi 8,1,,,{cell}\n")[0].row_limit
}

test "a request's limit is written as for --limit, and 0 isn't a blank" {
  expect limit_in(each("12.5", "12.50%", " 12.5 ", `"12.5"`)) == 12.5
  expect limit_in("0") == 0 and limit_in("100%") == 100
  expect limit_in(each("", " ", "\u{a0}", `""`)) is none
}

test "any other limit is refused, and so is a second column of them" {
  expect limit_in(
    each("-1", "100.1", "%", "5%%", "-", "five", `"2,5"`, "0.00000000000000001")
  ) fails Mistake {
    message: "line 2: limit_percent has to be from 0 to 100, with at most 16 decimal places",
  }

  expect read_requests(koradi(), "Limit_Percent,{limits_header}") fails Mistake {
    message: "line 1: two columns have the same name",
  }
}

// What might be typed before or after "limit" in a heading.
table Affix | typed: Str {
  nothing   | ""
  percent   | "_percent"
  capitals  | "_PERCENT"
  spaced    | " percent"
  sign      | " %"
  risk      | "risk_"
  plural    | "s"
  unseen    | "_percent\u{200b}"
  hindi     | "सीमा "
  wrapped   | "\n(%)\n."
}

test "a column that's headed as a limit is never ignored" (
  affixes: (Affix, Affix),
  capitals: [Bool; 5],
  position: u8,
  is_blank: Bool,
  has_limits: Bool,
) {
  word = List.filled_by(5, at => (if capitals[at] { "LIMIT" } else { "limit" })[at..at + 1])
  heading = "{affixes.0.typed}{word.join("")}{affixes.1.typed}"
  plain = if has_limits { "{limits_header}Koradi 8,1,,,9" } else { "{requests_header}Koradi 8,1,," }
  text = "\n" + with_column(plain, "\" {heading} \"", if is_blank { "" } else { "1" }, position)

  if affixes is not (:nothing, :percent | :capitals) {
    expect mistake_in(text, all => read_requests(koradi(), all))
      == "line 2: {limit_message(heading.trim())}"
  } else if has_limits {
    expect read_requests(koradi(), text) fails Mistake {
      message: "line 2: two columns have the same name",
    }
  } else {
    expect read_requests(koradi(), text)[0].row_limit == if is_blank { none } else { Percent(1) }
  }
}

test "the other files may have a heading with limit in it" {
  (heading, position) = (each("import limit", "Limit %", "limit_percent"), each(0..3))
  units = units_header + "Koradi 8,660,400,90,6,4\n"
  expect read_units(with_column(units, heading, "none", position)) == koradi()
  outages = outages_header + "Koradi 8,2027-03-01,2027-03-02\n"
  expect with_outages(koradi(), with_column(outages, heading, "none", position))
    == with_outages(koradi(), outages)
  peaks = peaks_header + "2027-03-01,450\n"
  expect read_peaks(with_column(peaks, heading, "none", position)) == read_peaks(peaks)
}

// ## peaks.csv

test "peaks may come in any order, but a day may have only one" {
  expect read_peaks(peaks_header + "2027-03-09,10.5\n2027-03-01,2\n") == [
    Peak { date: date("2027-03-01"), demand: 2000 },
    Peak { date: date("2027-03-09"), demand: 10_500 },
  ]
  expect read_peaks(peaks_header + "2027-03-01,10\n2027-03-01,10\n") fails Mistake {
    message: "line 3: 2027-03-01 is listed twice",
  }

  expect read_peaks(peaks_header) fails Mistake { message: "there are no days" }
}

// ## A peak that's split at a comma

// In kilowatts, a peak that has four or five digits of megawatts.
type StatePeak = Int where 1_000_000 <= it < 100_000_000

// The comma makes one cell too many, so the row fits its header only if an unused cell is left out.
test "a peak that's typed with a comma is never read, whatever the order of the columns" (
  demand: StatePeak,
  unused_count: u8,
  seed: u64,
) {
  unused: List<Text> = ["remarks", "", " ", "capacity_mw"]
  var rng = random.new(seed), columns = copy unused
  rng.shuffle(edit columns)
  columns.truncate(1 + Int(unused_count) % unused.size)
  left_out = columns[0]
  columns.extend(["date", " Peak_MW"])
  rng.shuffle(edit columns)

  plain = with_places(demand, 3).without_trailing_zeros()
  file = "{columns.join(",")}\n{peak_row(columns, "2027-03-01", plain)}"
  expect read_peaks(file) == [Peak { date: date("2027-03-01"), demand }]

  typed = peak_row(columns.filter(name => name != left_out), "2027-03-02", plain.with_commas())
  at = columns.find(" Peak_MW") else panic("it was just added")
  spilled_into = columns[if columns[..at].has(left_out) { at - 1 } else { at + 1 }]
  bad_date = "date has to be a date, such as 2027-03-31"
  reason = if spilled_into == "date" { bad_date } else { split_message }
  expect peaks_mistake(file + typed) == "line 3: {reason}"
}

fn peak_row(columns: [Text], day: Str, peak: Str) -> Text {
  cells = columns.map(name => match name {
    "date" => day
    " Peak_MW" => peak
    else => "hot"
  })

  "{cells.join(",")}\n"
}

// Whether a cell could be what came before a peak's comma, and whether what came after it.
table Piece     | typed: Str     | fits_left: Bool | fits_right: Bool {
  empty         | ""             | false           | false
  zero          | "0"            | true            | false
  one_digit     | "9"            | true            | false
  two_digits    | "85"           | true            | false
  padded_left   | "\u{a0}14 "    | true            | false
  quoted_left   | `" 1"`         | true            | false
  point         | "1."           | false           | false
  fraction      | "12.0"         | false           | false
  signed        | "+1"           | false           | false
  lettered      | "41x"          | false           | false
  three_digits  | "950"          | false           | true
  with_fraction | "250.5"        | false           | true
  with_unit     | "\u{a0}410 MW" | false           | true
  more_digits   | "410 7"        | false           | true
  quoted_right  | `"000"`        | false           | true
  four_digits   | "1000"         | false           | false
  own_comma     | `"1,410"`      | false           | false
  words_first   | "was 410"      | false           | false
  arabic_one    | "\u{661}"      | false           | false
  hindi_three   | "४१०"          | false           | false
  hindi_fourth  | "410१"         | false           | true
}

test "just the cells that could be one peak are refused, and other unused cells change nothing" {
  for left in Piece.all {
    for right in Piece.all {
      row = "2027-03-01,{left.typed},{right.typed}"
      for (header, peak) in [("date,peak_mw,remarks", left), ("date,,peak_mw", right)] {
        if left.fits_left and right.fits_right {
          expect peaks_mistake("{header}\n{row}") == "line 2: {split_message}"
        } else {
          check_unused_are_ignored("{header}\n{row}", peak)
        }
      }

      // In these, the two cells aren't the peak and its neighbor.
      apart = "{left.typed},2027-03-01,{right.typed}"
      check_unused_are_ignored("peak_mw,date,remarks\n{apart}", left)
      check_unused_are_ignored("hour,date,peak_mw\n{apart}", right)
      check_unused_are_ignored("date,hour,remarks,peak_mw\n{row},1000", :four_digits)
    }
  }
}

fn check_unused_are_ignored(text: Str, peak: Piece) {
  bare = "{peaks_header}2027-03-01,{peak.typed}"
  expect peaks_mistake(text) == peaks_mistake(bare)
  if peaks_mistake(bare) == "accepted" { expect read_peaks(text) == read_peaks(bare) }
}

// ## A peak that's far too low

// These lie on either side of a tenth of each other, and include the least and the most there are.
table Demand    | megawatts: Str         | kilowatts: Int {
  zero          | "0"                    | 0
  least         | "0.001"                | 1
  nine_times    | "0.009"                | 9
  tenth         | "45"                   | 45_000
  over_a_tenth  | "45.001"               | 45_001
  just_under    | "449.999"              | 449_999
  usual         | "450"                  | 450_000
  just_over     | "450.009"              | 450_009
  tenth_of_most | "922337203685477.58"   | 922_337_203_685_477_580
  near_most     | "922337203685477.581"  | 922_337_203_685_477_581
  most          | "9223372036854775.807" | 9_223_372_036_854_775_807
}

// The dates run backwards, so that the first line isn't the first day.
test "just the files with a peak of a tenth of the highest or less are refused, in any order" {
  demands = [each(Demand.all), each(Demand.all), each(Demand.all)]
  is_date_first = each(true, false)
  var text = Text(if is_date_first { "date,peak_mw\n" } else { "peak_mw,date\n" })
  for at, demand in demands {
    cells = [Text("2027-03-0{9 - at}"), demand.megawatts]
    text.add("\n{if is_date_first { cells.join(",") } else { cells.reversed().join(",") }}\n")
  }

  high = demands.find_where(one => demands.all(other => other.kilowatts <= one.kilowatts))
    else panic("one is the highest")
  if demands.find_where(one => 10 * i128(one.kilowatts) <= demands[high].kilowatts) is some(low) {
    expect peaks_mistake(text)
      == tenth_message(3 + 2 * low, demands[low].megawatts, 3 + 2 * high, demands[high].megawatts)
  } else {
    expect read_peaks(text).map(peak => Int(peak.demand))
      == demands.reversed().map(demand => demand.kilowatts)
  }
}

test "any other mistake in the peaks is reported before one that's too low" {
  text = "date,peak_mw,remarks\n2027-03-01,0,\n2027-03-02,450,\n"
  expect peaks_mistake(text + "2027-03-03,1,410") == "line 4: {split_message}"
  expect peaks_mistake(text + "2027-03-02,450,") == "line 4: 2027-03-02 is listed twice"
  expect peaks_mistake(text + "soon,450,") == "line 4: date has to be a date, such as 2027-03-31"
  expect peaks_mistake(text + "2027-03-03,450")
    == "line 4: a row has a different number of cells than the header"
}
