// Puts mistakes into generated mechanisms, and expects each to be located, and nothing else.

import /mechanism
import ./drafts { Equation, Gap, Line, Substance, Term }
import ./helpers { mistakes_in }

// Each goes at the end of a reaction that has products and no rate. `offset` is where it shows.
table Slip   | ending: Str | offset: Int | message: Str {
  no_term    | "+"         | 1           | "expected a species"
  no_plus    | " NO"       | 1           | "expected `+`, `;` or the end of the line"
  negative   | "-0.1 NO"   | 0           | "expected `+`, `;` or the end of the line"
  zero       | "+0 NO"     | 1           | "an amount can't be 0"
  expression | ";k=2*T"    | 4           | "expected `,` or the end of the line"
  too_small  | ";k=1e-400" | 3           | "this number is outside the range of a 64-bit float"
  lone_cr    | "#\rNO->"   | 1           | "a line has to end in LF or CR LF, and not in CR alone"
}

test "each bad line is located among good ones" (drafted: List<(Line, Slip?, Bool)>) {
  var source = "", expected = List<Text>()
  for at, (line, slip, has_mark) in drafted {
    if has_mark { source.add("\u{feff}") }
    if slip is some(one)
        and line.statement is :reaction(equation)
        and not equation.right.is_empty() {
      start = Line { ..line, statement: :reaction(Equation { ..equation, rate: [none; 3] }) }.code()

      source.add("{start}{one.ending}\n")
      expected.push("{at + 1}:{start.size + one.offset + 1}: {one.message}")
    } else {
      source.add(line.text())
    }
  }

  expect mistakes_in(source) == expected
}

test "numbering a line never changes what a solver gets" (
  equation: Equation,
  first: Substance,
  gap: Gap,
  number: u16,
) {
  // Most of a paper's reactions begin with a name alone, and few generated ones do.
  usual = Equation {
    ..equation,
    label: none,
    left: [Term { amount: :implied, substance: first }] + equation.left,
  }

  for one in [equation, usual] {
    expect_numbered_harmlessly(
      Line { statement: :reaction(one), comment: none, gap, has_cr: false },
      number,
    )
  }
}

fn expect_numbered_harmlessly(line: Line, number: Int) {
  // With no blank, `3.` and `2 O3` would be the amount 3.2, which README.md gives as the limit.
  text = if line.text().bytes is ['0'..='9', ..] { " {line.text()}" } else { line.text() }
  plain = mechanism.read(text)
  for style in ["N.", "\t0N.", "\u{feff}N.", "N.N.", "N)", "N.)", "[N]", "N:", "N.:", "N. :"] {
    numbered = mechanism.read(style.replace("N", "{number}") + text) catch _ { continue }
    expect numbered.changes == plain.changes
    expect numbered.reactions.map(one => one.ingredients)
      == plain.reactions.map(one => one.ingredients)
  }
}

// A line is read again for each of its names, so it's kept short.
fn first_names(terms: [Term]) -> List<Term> {
  terms.first_items(3).map(term => Term { ..term, amount: :implied })
}

test "a mass number is refused wherever it stands, unless it's from 2 to 9" (
  equation: Equation,
  gap: Gap,
  mass: u16,
) {
  bare = Equation {
    ..equation,
    left: first_names(equation.left),
    right: first_names(equation.right),
  }

  line = Line { statement: :reaction(bare), comment: none, gap, has_cr: false }
  text = line.text()
  for mention in drafts.mentions_in([line]) {
    (before, name_onward) = (text[..mention.column - 1], text[mention.column - 1..])
    for number in ["1", "{Int(mass) + 1}", "0{Int(mass) + 1}"] {
      is_amount = number.size == 1 and number != "1"
      expect mistakes_in("{before}{number}{name_onward}").map(bad => "{bad.cut(' ').0}")
        == if is_amount { [] } else { ["1:{mention.column}:"] }

      // A blank makes any of them an amount.
      for blank in [" ", "\t"] {
        expect mistakes_in("{before}{number}{blank}{name_onward}").is_empty()
      }
    }
  }
}

test "each declaration that clashes with the first is located" (lines: List<Line>) {
  var expected = List<Text>()
  for mention in drafts.mentions_in(lines) {
    if mention.is_declaration and mention.substance is :oxygen | :excited | :lumped {
      message =
        "{mention.substance.spelling} is already declared on line 1, with a different formula"
      expected.push("{mention.line + 1}:{mention.column}: {message}")
    }
  }

  expect mistakes_in("species O2 = O3, O(1D) = ?, RO2 = O2\n{drafts.text_of(lines)}") == expected
}

test "a declaration that clashes is only reported once every line parses" {
  expect mistakes_in("species M = N2\nA -> B +") == ["2:9: expected a species"]
}

test "a name of one or two letters is only advised to get a formula if it can have one" {
  letters = "ABCDEFGHIJKLMNOPQRSTUVWXYZabcdefghijklmnopqrstuvwxyz".char_list()
  first = each(letters)
  for name in letters.map(second => "{first}{second}") + ["{first}"] {
    [mistake] = mistakes_in("species {name}") else continue
    advice = "write `{name} = FORMULA` or `{name} = ?`"
    for formula in ["C5H8", "?"] {
      expect (name, mistake.ends_with(advice))
        == (name, mistakes_in("species {name} = {formula}").is_empty())
    }
  }
}

// The parts of a formula. Those that mark a nickname stand beside others that look like them.
table Symbol | spelling: Str | marks_nickname: Bool {
  carbon     | "C"           | false
  deuterium  | "D"           | true
  dysprosium | "Dy"          | false
  phosphorus | "P"           | true
  palladium  | "Pd"          | false
  neptunium  | "Np"          | false
}

table Count | spelling: Str | marks_nickname: Bool {
  implied   | ""            | false
  one       | "1"           | true
  two       | "2"           | false
  ten       | "10"          | false
  eleven    | "11"          | false
  two_one   | "21"          | false
}

test "a formula can be a name alone exactly when it has no D, no P and no count of 1" {
  first = each(Symbol.all)
  second = each(Symbol.all)
  for inner in Count.all {
    for outer in Count.all {
      is_nickname = first.marks_nickname
        or second.marks_nickname
        or inner.marks_nickname
        or outer.marks_nickname
      start = "{first.spelling}{inner.spelling}"
      for name in [
        "{start}{second.spelling}{outer.spelling}",
        "({start}){outer.spelling}{second.spelling}",
        "{second.spelling}(({start})H){outer.spelling}",
      ] {
        expect_declared(name, is_nickname)
      }
    }
  }
}

fn expect_declared(name: Str, is_nickname: Bool) {
  written_out = mechanism.read("species {name} = {name}")
  if not is_nickname {
    expect mechanism.read("species {name}").species == written_out.species
    return
  }

  advice = "write `{name} = FORMULA` or `{name} = ?`"
  mistakes = mistakes_in("species {name}")
  expect (name, mistakes.map(bad => bad.starts_with("1:9: ") and bad.ends_with(advice)))
    == (name, [true])
}
