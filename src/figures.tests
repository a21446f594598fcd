fn chance(weight: Int, denominator: Int, precision: Precision) -> Text {
  chance_text(Integer.from_int(weight), Integer.from_int(denominator), precision)
}

test "a chance is rounded up, and only an impossible one is printed as zero" {
  expect chance(0, 1, :rounded_up) == "0.000000%"
  expect chance(1, 1_000_000_000, :rounded_up) == "<0.000001%"
  expect chance(10, 1_000_000_000, :rounded_up) == "0.000001%"
  expect chance(10_000_001, 1_000_000_000, :rounded_up) == "1.000001%"
  expect chance(50, 50, :rounded_up) == "100.000000%"
}

test "an exact figure has every digit" {
  expect chance(0, 1, :exact) == "0%"
  expect chance(1, 1, :exact) == "100%"
  expect chance(1, 1024, :exact) == "0.09765625%"
  expect chance(1, 1_000_000_000, :exact) == "0.0000001%"
}

test "expected power is in megawatts" {
  expect expected_power_text(Integer.from_int(25_001), Integer.from_int(10), :rounded_up) == "2.501"
  expect expected_power_text(Integer.from_int(25_001), Integer.from_int(10), :exact) == "2.5001"
}

type Exponent = Int where 0 <= it <= 7

test "a printed chance reads back as the true one, or just above it" (
  weight: u8,
  twos: Exponent,
  fives: Exponent,
) {
  denominator = 2.pow(twos) * 5.pow(fives)
  truth = Int(weight) * 100_000_000_000 / denominator  // in billionths of a percent
  expect read_billionths(chance(weight, denominator, :exact)) == truth
  expect truth <= read_billionths(chance(weight, denominator, :rounded_up)) < truth + 1000
}

type Billionths = Decimal(9)

fn read_billionths(text: Str) -> Int {
  (Billionths.read(text.trim_chars(ascii_set("<%"))) else panic("it's a number")).units
}

// Expects that `text` is `numerator / denominator` to the last digit, or rounded up at `places`.
fn check_figure(text: Str, numerator: Integer, denominator: Integer, places: Size?) {
  (whole, after_point) = text.trim_prefix("<").cut('.')
  fraction = after_point else ""
  digits = Integer.parse_decimal("{whole}{fraction}") else panic("{text} isn't a number")
  truth = numerator.mul(Integer.from_int(10).pow(fraction.size))
  excess = digits.mul(denominator).sub(truth)
  if places is some(count) {
    expect fraction.size == count
    expect excess.sign() >= 0 and excess.compare(denominator) < 0
    expect text.starts_with("<") == (not truth.is_zero() and truth.compare(denominator) < 0)
  } else {
    expect excess.is_zero()
    expect not text.starts_with("<") and not text.ends_with(".") and not fraction.ends_with("0")
  }
}

fn check_each_figure(weight: Integer, denominator: Integer) {
  for precision in Precision.all {
    is_rounded = precision is :rounded_up
    percent = chance_text(weight, denominator, precision).strip_suffix("%") else panic("no %")
    check_figure(percent, weight.mul_int(100), denominator, if is_rounded { 6 } else { none })
    megawatts = expected_power_text(weight, denominator, precision)
    check_figure(megawatts, weight, denominator.mul_int(1000), if is_rounded { 3 } else { none })
    days = expected_days_text(weight, denominator, precision)
    check_figure(days, weight, denominator, if is_rounded { 8 } else { none })
  }
}

// A real fleet's denominator is far beyond 64 bits.
type LongExponent = Int where 0 <= it <= 120
type Nudge = Int where -1 <= it <= 1

fn twos_and_fives(twos: Size, fives: Size) -> Integer {
  Integer.from_int(2).pow(twos).mul(Integer.from_int(5).pow(fives))
}

test "each kind of figure reads back as the true one, or just above it" (
  weight: u32,
  twos: LongExponent,
  fives: LongExponent,
) {
  check_each_figure(Integer.from_int(weight), twos_and_fives(twos, fives))
}

test "a figure that's a hair from a round number is rounded the right way" (
  round: u16,
  places: Exponent,
  nudge: Nudge,
  twos: LongExponent,
  fives: LongExponent,
) {
  fineness = twos_and_fives(twos, fives)
  weight = fineness.mul_int(Int(round) + 1).add_int(nudge)
  check_each_figure(weight, fineness.mul_int(10.pow(2 * places)))
}
