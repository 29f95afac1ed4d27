import /tests/helpers { lines_in, mistakes_in }

fn equation(text: Str) -> Equation {
  [Line { statement: :reaction(found), .. }] = lines_in(text) else panic("expected one reaction")
  found
}

fn reaction_in(text: Str) -> Equation? {
  lines = lines_in(text) catch _ { return none }
  if lines is [Line { statement: :reaction(found), .. }] { found } else { none }
}

fn is_name(text: Str) -> Bool {
  reaction_in("{text} -> B") is some(found) and found.left is [only] and only.name.text == text
}

fn spelled(terms: [Term]) -> Text {
  terms.map(term => "{term.amount} {term.name.text}").join(", ")
}

test "a reaction has a label, two sides and a rate" {
  found = equation("  R1.a: O(1D) + 2H2O -> .35 OH+1/3 (CH3)2S ; A=1.8e-12, E = -1370 # JPL")
  expect found.position == Position { line: 1, column: 3 }
  expect found.label == "R1.a"
  expect spelled(found.left) == "1 O(1D), 2 H2O"
  expect spelled(found.right) == "0.35 OH, 1/3 (CH3)2S"
  expect found.left[1].name.position.column == 18
  expect found.rate == [
    Parameter { name: "A", text: "1.8e-12", value: 1.8e-12 },
    Parameter { name: "E", text: "-1370", value: -1370.0 },
  ]
}

test "a rate parameter keeps all of its digits, up to the ends of a float's range" {
  (text, value) = each(
    ("1.23456789e-12", 1.23456789e-12),
    ("+1.2345678901234567E+3", 1234.5678901234567),
    ("0.000000000000000000000000000000000600", 6e-34),
    ("-12345678901234567890", -1.2345678901234567e19),
    ("1.7976931348623157e308", F64.max_value()),
    ("4.9e-324", F64.from_bits(1)),
    ("0.000000000000e-999", 0.0),
  )

  expect equation("A -> B ; k = {text}").rate == [Parameter { name: "k", text, value }]
}

test "any finite float can be a rate parameter" (bits: u64) {
  value = F64.from_bits(bits)
  if value.is_finite() {
    expect equation("A -> B ; k = {value}").rate[0].value == value
  }
}

test "one side may be empty, as for an emission or a deposition" {
  expect equation("-> NO").left.is_empty()
  expect equation(each("HNO3 ->", "HNO3 -> ; k = 0")).right.is_empty()
}

test "a label may be a number or a keyword" {
  label = each("12", "species", "unwritten")
  expect equation("{label} : 2 A -> B").label == label
}

test "each part of a reaction takes just the characters that README.md gives it" {
  byte = u8(each(33..127))
  character = "{Char(byte)}"
  is_in_word = byte.is_letter() or byte.is_digit() or byte == '_'

  expect is_name(character) == byte.is_letter()
  expect is_name("A{character}A") == is_in_word
  expect (reaction_in("R{character}1: A -> B")?.label == "R{character}1")
    == (is_in_word or byte == '.')
  expect (reaction_in("1{character}1 A -> B") is not none)
    == (byte.is_digit() or byte is '.' | '/' | ':')
  expect (reaction_in("A -> B ; {character} = 1") is not none) == byte.is_letter()
  expect (reaction_in("A -> B ; k{character}k = 1") is not none) == is_in_word
}

test "a long line loses none of its terms, parameters or declarations" {
  names = List.filled_by(1000, n => "N{n}")
  sum = names.join(" + ")
  found = equation("{sum} -> {sum} ; {names.map(name => "{name} = 1").join(", ")}")
  expect found.left.map(term => "{term.name.text}") == names
  expect found.right.map(term => "{term.name.text}") == names
  expect found.rate.map(parameter => parameter.name) == names

  source = "species {names.map(name => "{name} = ?").join(", ")}"
  [Line { statement: :species(declared), .. }] = lines_in(source) else panic("expected species")
  expect declared.map(one => "{one.name.text}") == names
}

test "a species is its own formula, has one, or has none" {
  [Line { statement: :species(found), .. }] =
    lines_in("species O3, ISOP=C5H8 , RO2 = ?") else panic("expected species")
  expect found.map(species => species.name.text) == ["O3", "ISOP", "RO2"]
  expect found[0].formula == Map.of_pairs([("O", 3)])
  expect found[1].formula == Map.of_pairs([("C", 5), ("H", 8)])
  expect found[2].formula is none
}

test "an unwritten line lists names, each with a sign or none" {
  [Line { statement: :unwritten(found), .. }] =
    lines_in(" unwritten O2 ,-H2O,+ CO2 # air") else panic("expected a list")
  expect found.map(one => (one.name.text, one.name.position.column, one.sign))
    == [("O2", 12, :either), ("H2O", 17, :used_up), ("CO2", 23, :made)]
}

test "the word unwritten is a name unless it's the first word of its line" {
  expect is_name(each("unwritten_1", "unwritten(1)", "Unwritten"))
  expect equation(each("R1: unwritten -> B", "1 unwritten -> B")).left[0].name.text == "unwritten"
}

test "a mistake is located" {
  (text, expected) = each(
    ("A = B", "3: expected `+` or `->`"),
    ("A B -> C", "3: expected `+` or `->`"),
    ("A → B", "3: expected `+` or `->`"),
    ("->", "3: expected a species"),
    ("R1:", "4: expected a species"),
    ("A -> B +", "9: expected a species"),
    ("A -> 0.5*B", "9: expected a species"),
    ("A -> 10*B", "8: expected a species"),
    ("A -> B - 0.11 C", "8: expected `+`, `;` or the end of the line"),
    ("A -> B -> C", "8: expected `+`, `;` or the end of the line"),
    ("A -> 1/0 B", "6: expected an amount such as 2, 0.35 or 1/3"),
    ("A -> 0.0 B", "6: an amount can't be 0"),
    ("A -> 1e+3 B", "7: an amount can't have an exponent, so put a space here if this is a name"),
    ("A -> 2E1", "7: an amount can't have an exponent, so put a space here if this is a name"),
    ("A -> 1E-3 B", "7: an amount can't have an exponent, so put a space here if this is a name"),
    ("A -> 0.5 (B + C)", "10: the parentheses in a name have to pair up"),
    ("A -> B ;", "9: expected a rate parameter, such as `k = 1.8e-12`"),
    ("A -> B ; 1e-12", "10: expected a rate parameter, such as `k = 1.8e-12`"),
    ("A -> B ; k 1", "12: expected `=`"),
    ("A -> B ; k = nan", "14: expected a number such as 1.8e-12"),
    ("A -> B ; k = 1e999", "14: this number is outside the range of a 64-bit float"),
    ("A -> B ; k = 1e-999", "14: this number is outside the range of a 64-bit float"),
    ("A -> B ; k = -1.8e308", "14: this number is outside the range of a 64-bit float"),
    ("A -> B ; k = 2e-324", "14: this number is outside the range of a 64-bit float"),
    ("A -> B ; k = 1.8d-12", "14: expected a number such as 1.8e-12"),
    ("A -> B ; k = 1, k = 2", "17: k is given twice"),
    ("A -> B ; E = 1, e = 2, E = 1", "24: E is given twice"),
    ("A -> B ; k = 2*T", "15: expected `,` or the end of the line"),
    ("species", "8: expected a species"),
    ("species O3 NO", "12: expected `,` or the end of the line"),
    ("species X =", "12: expected a formula"),
    ("species X = C02", "14: a count can't begin with 0"),
    ("species PAN", "10: A isn't an element: write `PAN = FORMULA` or `PAN = ?`"),
    ("unwritten", "10: expected a species"),
    ("unwritten O2 H2O", "14: expected `,` or the end of the line"),
    ("unwritten 2 O2", "11: expected a species"),
    ("unwritten O2,", "14: expected a species"),
    ("unwritten +-O2", "12: expected a species"),
    ("unwritten O2 = O2", "14: expected `,` or the end of the line"),
    ("unwritten -> O2", "12: expected a species"),
  )

  expect mistakes_in(text) == ["1:{expected}"]
}
