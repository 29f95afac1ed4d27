// Why a number has one form in lowest terms, why fractions can stand in for ratios, and why the
// text that's written for a fraction stands for just that number.

part of fraction

proof fn weights_show_reduced(fraction: Fraction, weights: Weights) {
  require fraction.weighted_sum(weights) == 1
  claim fraction.is_reduced()
}

pub proof fn whole_is_reduced(fraction: Fraction) {
  require fraction.ratio().bottom == 1
  claim fraction.is_reduced()

  weights_show_reduced(fraction, Weights { top: 0, bottom: 1 })
}

// A number has only one form in lowest terms.
pub proof fn reduced_form_is_unique(a: Fraction, b: Fraction) {
  require a.is_reduced(), b.is_reduced(), a.ratio().equals(b.ratio())
  claim a == b

  // Neither denominator is larger than the other.
  denominator_is_smallest(a, b)
  denominator_is_smallest(b, a)

  // This step only makes the proof quicker.
  prove a.numerator.value() == b.numerator.value()
  a.numerator.equals_by_value(b.numerator)
  a.denominator.equals_by_value(b.denominator)
}

pub proof fn denominator_is_smallest(a: Fraction, b: Fraction) {
  require a.is_reduced(), a.ratio().equals(b.ratio())
  claim a.denominator.value() <= b.denominator.value()

  prove every weights: Weights {
    if a.weighted_sum(weights) == 1 { a.denominator.value() <= b.denominator.value() }
  } by {
    prove b.denominator.value() == a.denominator.value() * b.weighted_sum(weights)
  }
}

// Adding fractions in place of the ratios that they equal gives the same sum.
pub proof fn sum_is_exact(a: Fraction, b: Fraction, sum: Fraction, x: Ratio, y: Ratio) {
  require a.is_exactly(x), b.is_exactly(y), sum.is_exactly(a.ratio().plus(b.ratio()))
  claim sum.is_exactly(x.plus(y))
}

pub proof fn equality_is_transitive(a: Ratio, b: Ratio, c: Ratio) {
  require b.bottom != 0, a.equals(b), b.equals(c)
  claim a.equals(c)
}

// Comparing fractions in place of the ratios that they equal gives the same answer.
pub proof fn comparison_is_exact(a: Fraction, b: Fraction, x: Ratio, y: Ratio) {
  require a.is_exactly(x), b.is_exactly(y)
  claim a.ratio().equals(b.ratio()) == x.equals(y)
}

// These digits, before and after a point, are exactly its size.
spec fn Fraction.has_digits(self, whole: [u8], places: [u8]) -> Bool {
  are_digits(whole + places)
    and value_of_digits(whole + places, 10) * @denominator.value()
      == @numerator.magnitude.value() * big.power(10, places.size)
}

proof fn decimal_is_read_back(whole: [u8], places: [u8]) {
  require are_digits(whole + places)
  claim value_of(if places.is_empty() { whole } else { whole + ['.'] + places })
    == Ratio { top: value_of_digits(whole + places, 10), bottom: big.power(10, places.size) }
}

proof fn padding_keeps_value(number: Int, width: Int) {
  require number >= 0
  claim are_digits(decimal(number).pad_start(width, '0'))
  claim value_of_digits(decimal(number).pad_start(width, '0'), 10) == number
}

proof fn last_zero_is_idle(number: Fraction, whole: [u8], places: [u8]) {
  require whole.size > 0, places.last() == '0', number.has_digits(whole, places)
  claim number.has_digits(whole, places[..places.size - 1])
}
