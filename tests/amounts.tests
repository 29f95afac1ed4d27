// Digits that look like an amount but may not be one, such as a list's number or an isotope's.

import /mechanism
import ./drafts { Equation, Gap, Line, Substance, Term }
import ./helpers { mistakes_in, side_text, with_species }

test "a numbered list is refused, and I'm told how to write a label or an amount" {
  (equation, number) = each(("3. O3 + NO -> NO2", 3), ("12.RO2 -> ROOH", 12), ("4. -> NO", 4))
  indent = each("", "  ")
  advice = "write `{number}:` for a label, or `{number}` for an amount"
  expect mistakes_in(with_species("{indent}{equation} ; k = 1\n"))
    == ["2:{indent.size + 1}: this may be a list's number: {advice}"]
}

test "a label may end in a point, and so may an amount that doesn't begin its line" {
  (equation, label, ingredients) = each(
    ("3.: O3 + NO -> NO2 + O2", "3.", "1 O3 + 1 NO"),
    ("R3: 2. O3 -> 3. O2", "R3", "2 O3"),
    ("2.0 O3 -> 3. O2", "", "2 O3"),
    ("O2 + 2. O -> 2. O2", "", "1 O2 + 2 O"),
  )

  found = mechanism.read(with_species("{equation} ; k = 1\n"))
  expect found.reactions.map(one => (one.label, side_text(found, one.ingredients), one.balance))
    == [(label, ingredients, :balanced)]
}

test "an emission's first amount may end in a point, since the arrow begins its line" {
  found = mechanism.read(with_species("-> 3. NO ; k = 1\n"))
  expect found.reactions.map(one => (one.balance, side_text(found, one.products)))
    == [(:open, "3 NO")]
  expect found.warnings.is_empty()
}

test "numbering a line never changes what a solver gets" (
  equation: Equation,
  first: Substance,
  gap: Gap,
  number: u16,
) {
  // Most of a paper's reactions begin with a name alone, and few generated ones do.
  usual = Equation {
    ..equation,
    label: none,
    left: [Term { amount: :implied, substance: first }] + equation.left,
  }

  for one in [equation, usual] {
    expect_numbered_harmlessly(
      Line { statement: :reaction(one), comment: none, gap, has_cr: false },
      number,
    )
  }
}

fn expect_numbered_harmlessly(line: Line, number: Int) {
  // With no blank, `3.` and `2 O3` would be the amount 3.2, which README.md gives as the limit.
  text = if line.text().bytes is ['0'..='9', ..] { " {line.text()}" } else { line.text() }
  plain = mechanism.read(text)
  for style in ["N.", "\t0N.", "\u{feff}N.", "N.N.", "N)", "N.)", "[N]", "N:", "N.:", "N. :"] {
    numbered = mechanism.read(style.replace("N", "{number}") + text) catch _ { continue }
    expect numbered.changes == plain.changes
    expect numbered.reactions.map(one => one.ingredients)
      == plain.reactions.map(one => one.ingredients)
  }
}

test "the number of an isotope or an excited state is refused, and I'm told what to write" {
  (equation, column) = each(
    ("13CO + OH -> 13CO2 + HO2", 1),
    ("1O2 + M -> O2 + M", 1),
    ("10O -> 5O2", 1),
    ("02O -> O2", 1),
    ("O3 + hv -> O + 1O2", 16),
  )

  advice = "put a space after an amount, or begin a name with a letter"
  expect mistakes_in(with_species("{equation} ; k = 1\n"))
    == ["2:{column}: this may be an isotope or an excited state: {advice}"]
}

test "a digit from 2 to 9, a decimal or a fraction may touch its name" {
  equation =
    each("2O3 -> 3O2", "10 O -> 5O2", "9O -> 3O3", "O3 -> 1.5O2", "O -> 1/2O2", "13CO: 1 O2 -> 2O")
  found = mechanism.read(with_species("{equation} ; k = 1\n"))
  expect found.reactions.map(one => one.balance) == [:balanced]
  expect found.warnings.is_empty()
}

// A line is read again for each of its names, so it's kept short.
fn first_names(terms: [Term]) -> List<Term> {
  terms.first_items(3).map(term => Term { ..term, amount: :implied })
}

test "a mass number is refused wherever it stands, unless it's from 2 to 9" (
  equation: Equation,
  gap: Gap,
  mass: u16,
) {
  bare = Equation {
    ..equation,
    left: first_names(equation.left),
    right: first_names(equation.right),
  }

  line = Line { statement: :reaction(bare), comment: none, gap, has_cr: false }
  text = line.text()
  for mention in drafts.mentions_in([line]) {
    (before, name_onward) = (text[..mention.column - 1], text[mention.column - 1..])
    for number in ["1", "{Int(mass) + 1}", "0{Int(mass) + 1}"] {
      is_amount = number.size == 1 and number != "1"
      expect mistakes_in("{before}{number}{name_onward}").map(bad => "{bad.cut(' ').0}")
        == if is_amount { [] } else { ["1:{mention.column}:"] }

      // A blank makes any of them an amount.
      for blank in [" ", "\t"] {
        expect mistakes_in("{before}{number}{blank}{name_onward}").is_empty()
      }
    }
  }
}

test "an amount that's wrong in itself isn't taken for a list's number or an isotope's" {
  exponent = "an amount can't have an exponent, so put a space here if this is a name"
  (equation, expected) = each(
    ("0. O3 -> O2", "1: an amount can't be 0"),
    ("00O3 -> O2", "1: an amount can't be 0"),
    ("1.2. O3 -> O2", "1: expected an amount such as 2, 0.35 or 1/3"),
    ("13E1 -> O2", "3: {exponent}"),
    ("3.E1 -> O2", "3: {exponent}"),
  )

  expect mistakes_in(with_species("{equation}\n")) == ["2:{expected}"]
}

test "what README.md gives as the limits on amounts is read as it says" {
  (typed, ingredients) = each(
    ("3 O3", "3 O3"),
    ("3.1 O3", "3.1 O3"),
    ("3O2", "3 O2"),
    ("7Be", "7 Be"),
    ("0.2D+01 O", "0.2 D + 1 O"),
  )

  found = mechanism.read("{typed} -> X\n")
  expect side_text(found, found.reactions[0].ingredients) == ingredients
}
