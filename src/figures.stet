// Prints exact fractions. This is the only place where anything is rounded.
import big { Integer }

pub type Precision = rounded_up | exact

// Prints `weight / denominator` as a percentage.
pub fn chance_text(weight: Integer, denominator: Integer, precision: Precision) -> Text {
  "{decimal_text(weight.mul_int(100), denominator, 6, precision)}%"
}

// Prints `kilowatts / denominator` in megawatts.
pub fn expected_power_text(kilowatts: Integer, denominator: Integer, precision: Precision) -> Text {
  decimal_text(kilowatts, denominator.mul_int(1000), 3, precision)
}

// Prints a sum of daily chances, as finely as `chance_text` prints each.
pub fn expected_days_text(weight: Integer, denominator: Integer, precision: Precision) -> Text {
  decimal_text(weight, denominator, 8, precision)
}

fn decimal_text(
  numerator: Integer,
  denominator: Integer,
  places: Size,
  precision: Precision,
) -> Text {
  match precision {
    :rounded_up => {
      shifted = shift(numerator, places)
      text = with_point(divide_up(shifted, denominator), places)
      if not shifted.is_zero() and shifted.compare(denominator) < 0 { "<{text}" } else { text }
    }
    :exact => {
      // The inputs are decimals, so a denominator has no prime factors but 2 and 5. It has fewer of
      // each than it has bits, so that many places hold the whole fraction.
      all_places = denominator.magnitude.bit_length()
      with_point(divide_up(shift(numerator, all_places), denominator), all_places)
        .without_trailing_zeros()
    }
  }
}

fn shift(number: Integer, places: Size) -> Integer { number.mul(Integer.from_int(10).pow(places)) }

// Rounding up means that a risk never looks smaller than it is.
fn divide_up(numerator: Integer, denominator: Integer) -> Integer {
  claim if denominator.value() > 0 {
    (result.value() - 1) * denominator.value()
      < numerator.value()
      <= result.value() * denominator.value()
  }

  numerator.div_rounded(denominator, :ceiling) else panic("a denominator is never zero")
}

fn with_point(number: Integer, places: Size) -> Text {
  var digits = number.decimal().pad_start(places + 1, '0')
  digits.insert(digits.size - places, ".")
  digits
}
