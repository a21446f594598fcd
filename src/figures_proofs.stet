// Why a number's text reads back as that number, once it's padded, pointed and trimmed.
part of figures

spec fn is_digits(text: [u8]) -> Bool {
  every byte in text { '0' <= byte <= '9' }
}

proof fn padded_number_reads_back(number: Int, width: Int) {
  require number >= 0
  claim is_digits(decimal(number).pad_start(width, '0'))
  claim digits_in(decimal(number).pad_start(width, '0')) == number

  zeros = repeated_byte('0', width - decimal(number).char_count())
  leading_zeros_are_ignored(zeros, decimal(number))
}

proof fn leading_zeros_are_ignored(zeros: [u8], digits: [u8]) {
  require is_digits(digits), every byte in zeros { byte == '0' }
  decreases zeros.size + digits.size
  claim digits_in(zeros + digits) == value_of_digits(digits, 10)

  if digits.size > 0 {
    leading_zeros_are_ignored(zeros, digits[..digits.size - 1])
  } else if zeros.size > 0 {
    leading_zeros_are_ignored(zeros[..zeros.size - 1], digits)
  }
}

proof fn point_sets_places(whole: [u8], fraction: [u8]) {
  require is_digits(whole), is_digits(fraction)
  decreases fraction.size
  claim digits_in(whole + ['.'] + fraction) == digits_in(whole + fraction)
  claim places_in(whole + ['.'] + fraction) == fraction.size

  if fraction.size > 0 { point_sets_places(whole, fraction[..fraction.size - 1]) }
}

proof fn sign_is_ignored(text: [u8]) {
  claim digits_in(['<'] + text) == digits_in(text)
  claim places_in(['<'] + text) == places_in(text)
}

proof fn last_zero_can_go(text: [u8], numerator: Int, denominator: Int) {
  require text.has('.'), text.size > 0, text[text.size - 1] == '0'
  require denominator > 0, shows(text, numerator, denominator)
  claim shows(text[..text.size - 1], numerator, denominator)
  claim if equals(text, numerator, denominator) {
    equals(text[..text.size - 1], numerator, denominator)
  }

  claim text[..text.size - 1].has('.')
}

pub proof fn equal_fractions_show_alike(
  text: [u8],
  numerator: Int,
  denominator: Int,
  other_numerator: Int,
  other_denominator: Int,
) {
  require denominator > 0, other_denominator > 0
  require numerator * other_denominator == other_numerator * denominator
  claim if shows(text, numerator, denominator) { shows(text, other_numerator, other_denominator) }
}
