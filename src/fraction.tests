fn number(text: Str) -> Fraction { Fraction.parse(text) else panic("{text} isn't a number") }

test "equal numbers are the same however they're written" {
  expect number(each("0.5", ".5", "0.500", "00.5", "2/4")) == number("1/2")
  expect number(each("3", "3.", "3.0", "6/2")) == Fraction.of(3)
  expect number(each("0", "0.0", "0/7")) == Fraction.of(0)
}

test "anything else isn't a number" {
  text = each("", ".", "/", "1/", "/2", "1/0", "1.2.3", "1/2/3", "0.5/2", "-1", "+1", "1e3", " 1")
  expect Fraction.parse(text) is none
}

test "sums that floats would round are exact" {
  expect number("0.1").plus(number("0.2")) == number("0.3")
  expect number("1/3").times(3) == Fraction.of(1)
  expect not number("0.3333333333333333333333333333333333333333").has_same_value(number("1/3"))
  expect "{Fraction.of(Int.max_value()).times(10)}" == "92233720368547758070"
}

test "a fraction prints as a decimal if that's exact" {
  text = each("0", "1", "100", "0.35", "10.5", "0.0009765625", "1/3", "22/7", "1/30")
  expect "{number(text)}" == text
  expect "{number("1/4").minus(number("1/2"))}" == "-0.25"
  expect "{number("1/3").minus(number("1"))}" == "-2/3"
}

test "a sum is in lowest terms, and agrees with Ints" (a: u16, b: u16, c: u16, d: u16) {
  if b == 0 or d == 0 { return }
  top = Int(a) * d + Int(c) * b
  bottom = Int(b) * d
  sum = number("{a}/{b}").plus(number("{c}/{d}"))
  expect sum.numerator.to_int() == top / top.gcd(bottom)
  expect sum.denominator.to_integer().to_int() == bottom / top.gcd(bottom)
  expect sum.minus(number("{c}/{d}")) == number("{a}/{b}")
  expect number("{sum}") == sum
}
