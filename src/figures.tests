fn chance(weight: Int, denominator: Int, precision: Precision) -> Text {
  chance_text(Integer.from_int(weight), Integer.from_int(denominator), precision)
}

test "a chance is rounded up, and only an impossible one is printed as zero" {
  expect chance(0, 1, :rounded_up) == "0.000000%"
  expect chance(1, 1_000_000_000, :rounded_up) == "<0.000001%"
  expect chance(10, 1_000_000_000, :rounded_up) == "0.000001%"
  expect chance(10_000_001, 1_000_000_000, :rounded_up) == "1.000001%"
  expect chance(50, 50, :rounded_up) == "100.000000%"
}

test "an exact figure has every digit" {
  expect chance(0, 1, :exact) == "0%"
  expect chance(1, 1, :exact) == "100%"
  expect chance(1, 1024, :exact) == "0.09765625%"
  expect chance(1, 1_000_000_000, :exact) == "0.0000001%"
}

test "expected power is in megawatts" {
  expect expected_power_text(Integer.from_int(25_001), Integer.from_int(10), :rounded_up) == "2.501"
  expect expected_power_text(Integer.from_int(25_001), Integer.from_int(10), :exact) == "2.5001"
}

type Exponent = Int where 0 <= it <= 7

test "a printed chance reads back as the true one, or just above it" (
  weight: u8,
  twos: Exponent,
  fives: Exponent,
) {
  denominator = 2.pow(twos) * 5.pow(fives)
  truth = Int(weight) * 100_000_000_000 / denominator  // in billionths of a percent
  expect read_billionths(chance(weight, denominator, :exact)) == truth
  expect truth <= read_billionths(chance(weight, denominator, :rounded_up)) < truth + 1000
}

type Billionths = Decimal(9)

fn read_billionths(text: Str) -> Int {
  (Billionths.read(text.trim_chars(ascii_set("<%"))) else panic("it's a number")).units
}
