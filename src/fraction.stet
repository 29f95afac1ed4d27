// Exact fractions of any size, so that no yield is rounded and no sum overflows.

part proofs/fraction

import big { Integer, Nat }
import system

// The functions here return fractions in lowest terms, so equal numbers are `==`.
pub data Fraction { numerator: Integer, denominator: Nat } where not denominator.is_zero()

Fraction is Shown {
  // Writes a decimal if one is exact, as in 0.35, and otherwise a quotient, as in 1/3.
  fn text(self) -> Text {
    // Nothing is rounded.
    claim if not @numerator.negative { @is_spelled(result) }

    // A denominator of only twos and fives has fewer of each than it has bits.
    places = @denominator.bit_length()
    scaled = divide(@numerator.magnitude.mul(power_of_ten(places)), @denominator)
    if not scaled.remainder.is_zero() { return "{@numerator}/{@denominator}" }

    digits = scaled.quotient.decimal().pad_start(places + 1, '0')
    proof padding_keeps_value(scaled.quotient.value(), places + 1)
    spec whole = digits.bytes[..digits.size - places]
    spec var kept = digits.bytes[digits.size - places..]

    var text = "{digits[..digits.size - places]}.{digits[digits.size - places..]}"
    while text.ends_with("0") {
      // The digits that are left still stand for the same number.
      invariant text.bytes == whole + ['.'] + kept

      // This invariant only makes the proof quicker.
      invariant @has_digits(whole, kept)

      // This step only makes the proof quicker.
      proof last_zero_is_idle(self, whole, kept)
      _ = text.pop()
      spec kept = kept[..kept.size - 1]
    }

    proof decimal_is_read_back(whole, kept)
    "{if @numerator.negative { "-" } else { "" }}{text.trim_suffix(".")}"
  }
}

// A fraction as it's defined at school, which is never reduced. Claims are stated in these.
pub spec data Ratio { top: Int, bottom: Int }

pub spec fn Ratio.plus(self, other: Ratio) -> Ratio {
  Ratio { top: @top * other.bottom + other.top * @bottom, bottom: @bottom * other.bottom }
}

pub spec fn Ratio.times(self, factor: Int) -> Ratio {
  Ratio { top: @top * factor, bottom: @bottom }
}

pub spec fn Ratio.equals(self, other: Ratio) -> Bool { @top * other.bottom == other.top * @bottom }

pub spec fn Fraction.ratio(self) -> Ratio {
  Ratio { top: @numerator.value(), bottom: @denominator.value() }
}

pub spec fn Fraction.is_exactly(self, ratio: Ratio) -> Bool {
  ratio.bottom > 0 and @ratio().equals(ratio)
}

pub spec data Weights { top: Int, bottom: Int }

// Two numbers have no common factor exactly when some weighted sum of them is 1.
pub spec fn Fraction.is_reduced(self) -> Bool {
  any weights: Weights { @weighted_sum(weights) == 1 }
}

pub spec fn Fraction.weighted_sum(self, weights: Weights) -> Int {
  weights.top * @numerator.value() + weights.bottom * @denominator.value()
}

pub fn Fraction.of(whole: Int) -> Fraction {
  claim result.ratio() == Ratio { top: whole, bottom: 1 }

  Fraction { numerator: Integer.from_int(whole), denominator: Nat.from_u64(1) }
}

spec fn are_digits(text: [u8]) -> Bool {
  text.size > 0 and every byte in text { '0' <= byte <= '9' }
}

// What a number with no sign stands for, or none if the text isn't one.
pub spec fn value_of(text: [u8]) -> Ratio? {
  if text.cut('/') is (top, some(bottom)) {
    if not are_digits(top) or not are_digits(bottom) or value_of_digits(bottom, 10) == 0 {
      return none
    }

    return Ratio { top: value_of_digits(top, 10), bottom: value_of_digits(bottom, 10) }
  }

  (whole, after_point) = text.cut('.')
  places = after_point else []
  if not are_digits(whole + places) { return none }
  Ratio { top: value_of_digits(whole + places, 10), bottom: big.power(10, places.size) }
}

pub spec fn Fraction.is_spelled(self, text: [u8]) -> Bool {
  value_of(text) is some(ratio) and @is_exactly(ratio)
}

// Reads a number with no sign, such as 2, 0.35, .5 or 1/3.
pub fn Fraction.parse(text: Str) -> Fraction? {
  claim if result is some(number) { number.is_spelled(text) } else { value_of(text) is none }
  claim if result is some(number) { number.is_reduced() }

  if text.cut('/') is (top, some(bottom)) {
    denominator = try parse_digits(bottom)
    if denominator.is_zero() { return none }
    return reduce((try parse_digits(top)).to_integer(), denominator)
  }

  (whole, after_point) = text.cut('.')
  places = after_point else ""
  reduce((try parse_digits(whole + places)).to_integer(), power_of_ten(places.size))
}

pub fn Fraction.quotient(top: Integer, bottom: Integer) -> Fraction {
  require not bottom.is_zero()
  claim result.ratio().equals(Ratio { top: top.value(), bottom: bottom.value() })
  claim result.is_reduced() and (result.ratio().top == 0) == (top.value() == 0)

  reduce(if bottom.negative { top.neg() } else { top }, bottom.magnitude)
}

pub fn Fraction.is_zero(self) -> Bool { @numerator.is_zero() }

pub fn Fraction.is_whole(self) -> Bool { @denominator.compare(Nat.from_u64(1)) == 0 }

pub fn Fraction.has_same_value(self, other: Fraction) -> Bool {
  claim result == @ratio().equals(other.ratio())

  scale(@numerator, other.denominator).compare(scale(other.numerator, @denominator)) == 0
}

pub fn Fraction.plus(self, other: Fraction) -> Fraction {
  claim result.is_exactly(@ratio().plus(other.ratio()))
  claim result.is_reduced()

  numerator = scale(@numerator, other.denominator).add(scale(other.numerator, @denominator))
  reduce(numerator, @denominator.mul(other.denominator))
}

pub fn Fraction.minus(self, other: Fraction) -> Fraction {
  claim result.is_exactly(@ratio().plus(other.ratio().times(-1)))

  @plus(Fraction { ..other, numerator: other.numerator.neg() })
}

pub fn Fraction.times(self, factor: Int) -> Fraction {
  claim result.is_exactly(@ratio().times(factor))

  reduce(@numerator.mul_int(factor), @denominator)
}

// How the two numbers that Euclid's algorithm began with are made from the two that it has now.
spec data Mix { p: Int, q: Int, r: Int, s: Int }

spec fn Mix.determinant(self) -> Int { @p * @s - @q * @r }

fn reduce(numerator: Integer, denominator: Nat) -> Fraction {
  require not denominator.is_zero()
  claim result.is_exactly(Ratio { top: numerator.value(), bottom: denominator.value() })
  claim result.is_reduced()

  // This is Euclid's algorithm, written out because big's gcd isn't proved.
  var a = numerator.magnitude, b = denominator
  spec var mix = Mix { p: 1, q: 0, r: 0, s: 1 }
  while not b.is_zero() {
    invariant numerator.magnitude.value() == mix.p * a.value() + mix.q * b.value()
    invariant denominator.value() == mix.r * a.value() + mix.s * b.value()

    // This is why what's left has no common factor.
    invariant mix.determinant() == 1 or mix.determinant() == -1

    step = divide(a, b)
    spec times = step.quotient.value()
    spec mix = Mix { p: mix.p * times + mix.q, q: mix.p, r: mix.r * times + mix.s, s: mix.r }
    a = replace(edit b, step.remainder)
  }

  top = divide(numerator.magnitude, a).quotient
  reduced = Fraction {
    numerator: Integer.from_sign_and_magnitude(numerator.negative, top),
    denominator: divide(denominator, a).quotient,
  }

  prove top.value() == mix.p and reduced.denominator.value() == mix.r
  spec sign = mix.determinant()
  proof weights_show_reduced(reduced, Weights {
    top: if numerator.negative { -sign * mix.s } else { sign * mix.s },
    bottom: -sign * mix.q,
  })

  reduced
}

fn divide(number: Nat, divisor: Nat) -> big.NatDivision {
  number.div_rem(divisor) else panic("a denominator and its divisors are never 0")
}

fn scale(number: Integer, factor: Nat) -> Integer { number.mul(factor.to_integer()) }

fn parse_digits(digits: Str) -> Nat? { Nat.parse_decimal(digits, system.no_limit) }

fn power_of_ten(exponent: Size) -> Nat { Nat.from_u64(10).pow(exponent) }
