// Why the text that's written for a fraction stands for just that number.

part of fraction

// These digits, before and after a point, are exactly its size.
spec fn Fraction.has_digits(self, whole: [u8], places: [u8]) -> Bool {
  are_digits(whole + places)
    and value_of_digits(whole + places, 10) * @denominator.value()
      == @numerator.magnitude.value() * big.power(10, places.size)
}

proof fn quotient_is_read_back(top: Int, bottom: Int) {
  require top >= 0, bottom > 0
  claim value_of(decimal(top) + ['/'] + decimal(bottom)) == Ratio { top, bottom }
}

proof fn decimal_is_read_back(whole: [u8], places: [u8]) {
  require are_digits(whole + places)
  claim value_of(if places.is_empty() { whole } else { whole + ['.'] + places })
    == Ratio { top: value_of_digits(whole + places, 10), bottom: big.power(10, places.size) }
}

proof fn padding_keeps_value(number: Int, width: Int) {
  require number >= 0
  claim are_digits(decimal(number).pad_start(width, '0'))
  claim value_of_digits(decimal(number).pad_start(width, '0'), 10) == number

  first_zeros_are_idle(repeated_byte('0', width - decimal(number).char_count()), decimal(number))
}

proof fn first_zeros_are_idle(zeros: [u8], digits: [u8]) {
  require every byte in zeros { byte == '0' }
  claim value_of_digits(zeros + digits, 10) == value_of_digits(digits, 10)
  decreases zeros.size + digits.size

  if digits.size > 0 {
    first_zeros_are_idle(zeros, digits[..digits.size - 1])
  } else if zeros.size > 0 {
    first_zeros_are_idle(zeros[..zeros.size - 1], [])
  }
}

proof fn last_zero_is_idle(number: Fraction, whole: [u8], places: [u8]) {
  require whole.size > 0, places.last() == '0', number.has_digits(whole, places)
  claim number.has_digits(whole, places[..places.size - 1])
}
