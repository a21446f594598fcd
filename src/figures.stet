// Prints exact fractions. This is the only place where anything is rounded.
part figures_proofs

import big { Integer, power }

pub type Precision = rounded_up | exact

// How a reader takes a figure: "<0.012%" has the digits 12, and 3 places after its point.
pub spec fn digits_in(text: [u8]) -> Int {
  last = text.last() else return 0
  earlier = digits_in(text[..text.size - 1])
  if '0' <= last <= '9' { 10 * earlier + (Int(last) - Int('0')) } else { earlier }
}

pub spec fn places_in(text: [u8]) -> Int {
  claim result >= 0

  last = text.last() else return 0
  earlier = text[..text.size - 1]
  if '0' <= last <= '9' and earlier.has('.') { places_in(earlier) + 1 } else { places_in(earlier) }
}

// The figure is never less than `numerator / denominator`, and would be if its last digit were one
// lower. So it's zero only if the fraction is.
pub spec fn shows(text: [u8], numerator: Int, denominator: Int) -> Bool {
  opaque
  (digits_in(text) - 1) * denominator
    < numerator * power(10, places_in(text))
    <= digits_in(text) * denominator
}

// `shows` would allow "1%" for 0.08%, so an exact figure has to meet this too.
pub spec fn equals(text: [u8], numerator: Int, denominator: Int) -> Bool {
  opaque
  digits_in(text) * denominator == numerator * power(10, places_in(text))
}

// Prints `weight / denominator` as a percentage.
pub fn chance_text(weight: Integer, denominator: Integer, precision: Precision) -> Text {
  proved require weight.value() >= 0, denominator.value() > 0
  claim shows(result, 100 * weight.value(), denominator.value())
  claim if precision is :rounded_up { places_in(result) == 6 }
  claim if precision is :exact { equals(result, 100 * weight.value(), denominator.value()) }

  "{decimal_text(weight.mul_int(100), denominator, 6, precision)}%"
}

// Prints `kilowatts / denominator` in megawatts.
pub fn expected_power_text(kilowatts: Integer, denominator: Integer, precision: Precision) -> Text {
  proved require kilowatts.value() >= 0, denominator.value() > 0
  claim shows(result, kilowatts.value(), 1000 * denominator.value())
  claim if precision is :rounded_up { places_in(result) == 3 }
  claim if precision is :exact {
    equals(result, kilowatts.value(), 1000 * denominator.value())
  }

  decimal_text(kilowatts, denominator.mul_int(1000), 3, precision)
}

// Prints a sum of daily chances, as finely as `chance_text` prints each.
pub fn expected_days_text(weight: Integer, denominator: Integer, precision: Precision) -> Text {
  proved require weight.value() >= 0, denominator.value() > 0
  claim shows(result, weight.value(), denominator.value())
  claim if precision is :rounded_up { places_in(result) == 8 }
  claim if precision is :exact { equals(result, weight.value(), denominator.value()) }

  decimal_text(weight, denominator, 8, precision)
}

fn decimal_text(
  numerator: Integer,
  denominator: Integer,
  places: Size,
  precision: Precision,
) -> Text {
  proved require numerator.value() >= 0, denominator.value() > 0
  claim shows(result, numerator.value(), denominator.value())
  claim if precision is :rounded_up { places_in(result) == places }
  claim if precision is :exact { equals(result, numerator.value(), denominator.value()) }

  match precision {
    :rounded_up => {
      shifted = shift(numerator, places)
      text = with_point(divide_up(shifted, denominator), places)
      proof sign_is_ignored(text)
      if not shifted.is_zero() and shifted.compare(denominator) < 0 { "<{text}" } else { text }
    }
    :exact => {
      // The inputs are decimals, so a denominator has no prime factors but 2 and 5. It has fewer of
      // each than it has bits, so that many places hold the whole fraction.
      all_places = denominator.magnitude.bit_length()
      var text = with_point(divide_exactly(shift(numerator, all_places), denominator), all_places)
      while text.ends_with("0") {
        invariant text.bytes.has('.') and shows(text, numerator.value(), denominator.value())
        invariant equals(text, numerator.value(), denominator.value())

        proof last_zero_can_go(text, numerator.value(), denominator.value())
        text.truncate(text.size - 1)
      }

      text.trim_suffix(".")
    }
  }
}

fn shift(number: Integer, places: Size) -> Integer {
  claim result.value() == number.value() * power(10, places)
  claim if number.value() >= 0 { result.value() >= 0 }

  number.mul(Integer.from_int(10).pow(places))
}

// Rounding up means that a risk never looks smaller than it is.
fn divide_up(numerator: Integer, denominator: Integer) -> Integer {
  claim if denominator.value() > 0 {
    (result.value() - 1) * denominator.value()
      < numerator.value()
      <= result.value() * denominator.value()
  }

  numerator.div_rounded(denominator, :ceiling) else panic("a denominator is never zero")
}

fn divide_exactly(numerator: Integer, denominator: Integer) -> Integer {
  claim result.value() * denominator.value() == numerator.value()

  division = numerator.div_rem_floor(denominator) else panic("a denominator is never zero")
  if not division.remainder.is_zero() { panic("an exact figure has places enough for every digit") }
  division.quotient
}

fn with_point(number: Integer, places: Size) -> Text {
  proved require number.value() >= 0
  claim digits_in(result) == number.value() and places_in(result) == places
  claim result.bytes.has('.')

  var digits = number.decimal().pad_start(places + 1, '0')
  proof padded_number_reads_back(number.value(), places + 1)
  proof point_sets_places(
    digits.bytes[..digits.size - places],
    digits.bytes[digits.size - places..],
  )
  digits.insert(digits.size - places, ".")
  digits
}
