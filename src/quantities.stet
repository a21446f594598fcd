// The numbers that a dispatcher enters. They're decimals, so that none is rounded on the way in.

// Power is kept as a whole number of kilowatts.
pub type Kilowatts = Int where it >= 0

type Megawatts = Decimal(3)

// This has as many places as leave room to add up a unit's three chances.
pub type Percentage = Decimal(16)
pub type Percent = Percentage where 0 <= it <= 100

// The `units` of a Percent that stands for certainty.
pub const hundred_percent = Percent(100).units

// Reads a power such as "67.5".
pub fn read_megawatts(text: Str) -> Kilowatts? {
  megawatts = try Megawatts.read(text)
  Kilowatts.of(megawatts.units)
}

pub fn megawatts_text(power: Int) -> Text { Megawatts.units(power).text().without_trailing_zeros() }

// Reads "2.5" or "2.5%", which mean the same.
pub fn read_percent(text: Str) -> Percent? {
  Percent.of(try Percentage.read(text.trim_suffix("%")))
}

pub fn percent_text(percent: Percentage) -> Text { "{percent.text().without_trailing_zeros()}%" }

test "megawatts are read to the kilowatt, and never rounded" {
  expect read_megawatts("67.5") == 67_500
  expect read_megawatts("0") == 0
  expect read_megawatts(each("", "-1", "0.0001", "1,200", "1e99", "ten")) is none
}

test "a percentage is from 0 to 100" {
  expect read_percent(each("2.5", "2.5%", "2.50")) == 2.5
  expect read_percent("100") == 100
  expect read_percent(each("", "%", "-0.1", "100.0000000000000001", "5%%")) is none
}

test "what's printed reads back the same" (power: Kilowatts, percent: Percent) {
  expect read_megawatts(megawatts_text(power)) == power
  expect read_percent(percent_text(percent)) == percent
}
