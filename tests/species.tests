// How species get their formulas: undeclared names, nicknames, and declarations that clash.

import /mechanism
import /src/catalog { Species }
import ./drafts { Line }
import ./helpers { mistakes_in, warnings_in, with_species }

test "an undeclared name is never taken for a formula, and is reported once" {
  found = mechanism.read("species X = ?\nX -> ISOP ; k = 1\nISOP + M -> X + M ; k = 1\n")
  expect found.species[1] == Species { name: "ISOP", kind: :chemical, formula: none }
  expect warnings_in(found) == ["2:6: ISOP isn't declared, so its reactions are unchecked"]
}

test "a name only needs as many `(` as `)`" {
  found = mechanism.read(with_species("A)(B + () -> 2(OH) ; k = 1\n"))
  undeclared = "isn't declared, so its reactions are unchecked"
  expect found.reactions.map(one => one.balance) == [:unchecked]
  expect warnings_in(found)
    == ["2:1: A)(B {undeclared}", "2:8: () {undeclared}", "2:15: (OH) {undeclared}"]
  expect found.tidy == with_species("A)(B + () -> 2 (OH) ; k = 1\n")
}

test "a nickname that stands alone is refused, and I'm asked for its formula" {
  (name, sign) = each(
    ("O1D", "deuterium (D)"),
    ("O3P", "phosphorus (P)"),
    ("ISOP", "phosphorus (P)"),
    ("O1S", "a count of 1"),
    ("HDO", "deuterium (D)"),
    ("(CH3)1OH", "a count of 1"),
  )

  why = "this may be a nickname, since as a formula it has {sign}"
  expect mistakes_in("species O2, {name}")
    == ["1:13: {why}: write `{name} = FORMULA` or `{name} = ?`"]
}

test "a nickname has the formula that it's given" {
  found = mechanism.read("""
    species O1D = O, O3P = O, O2, O3
    O3 + hv -> O1D + O2 ; j = 3e-5
    O1D + M -> O3P + M ; k = 1

    """)

  expect found.reactions.map(one => one.balance) == [:balanced, :balanced]
  expect found.warnings.is_empty()
}

test "a formula after `=` may have D, P or a count of 1, and a name alone may have Pb or 11" {
  found = mechanism.read("species HDO = HDO, PH3 = PH3, X = C1H4, C10H16, C11H24, Pb, HONO\n")
  expect found.warnings.is_empty()
  expect found.species[0].formula == Map.of_pairs([("H", 1), ("D", 1), ("O", 1)])
  expect found.species[1].formula == Map.of_pairs([("P", 1), ("H", 3)])
  expect found.species[2].formula == Map.of_pairs([("C", 1), ("H", 4)])
  expect found.species[4].formula == Map.of_pairs([("C", 11), ("H", 24)])
}

// The parts of a formula. Those that mark a nickname stand beside others that look like them.
table Symbol | spelling: Str | marks_nickname: Bool {
  carbon     | "C"           | false
  deuterium  | "D"           | true
  dysprosium | "Dy"          | false
  phosphorus | "P"           | true
  palladium  | "Pd"          | false
  neptunium  | "Np"          | false
}

table Count | spelling: Str | marks_nickname: Bool {
  implied   | ""            | false
  one       | "1"           | true
  two       | "2"           | false
  ten       | "10"          | false
  eleven    | "11"          | false
  two_one   | "21"          | false
}

test "a formula can be a name alone exactly when it has no D, no P and no count of 1" {
  first = each(Symbol.all)
  second = each(Symbol.all)
  for inner in Count.all {
    for outer in Count.all {
      is_nickname = first.marks_nickname
        or second.marks_nickname
        or inner.marks_nickname
        or outer.marks_nickname
      start = "{first.spelling}{inner.spelling}"
      for name in [
        "{start}{second.spelling}{outer.spelling}",
        "({start}){outer.spelling}{second.spelling}",
        "{second.spelling}(({start})H){outer.spelling}",
      ] {
        expect_declared(name, is_nickname)
      }
    }
  }
}

fn expect_declared(name: Str, is_nickname: Bool) {
  written_out = mechanism.read("species {name} = {name}")
  if not is_nickname {
    expect mechanism.read("species {name}").species == written_out.species
    return
  }

  advice = "write `{name} = FORMULA` or `{name} = ?`"
  mistakes = mistakes_in("species {name}")
  expect (name, mistakes.map(bad => bad.starts_with("1:9: ") and bad.ends_with(advice)))
    == (name, [true])
}

test "a name of one or two letters is only advised to get a formula if it can have one" {
  letters = "ABCDEFGHIJKLMNOPQRSTUVWXYZabcdefghijklmnopqrstuvwxyz".char_list()
  first = each(letters)
  for name in letters.map(second => "{first}{second}") + ["{first}"] {
    [mistake] = mistakes_in("species {name}") else continue
    advice = "write `{name} = FORMULA` or `{name} = ?`"
    for formula in ["C5H8", "?"] {
      expect (name, mistake.ends_with(advice))
        == (name, mistakes_in("species {name} = {formula}").is_empty())
    }
  }
}

test "a species can't have two formulas, and a built-in one can't have any" {
  expect mistakes_in("species A = CO, B = ?\nspecies A = CO2, B = C, M = N2, hv = ?") == [
    "2:9: A is already declared on line 1, with a different formula",
    "2:18: B is already declared on line 1, with a different formula",
    "2:25: M is built in, and can't be declared",
    "2:33: hv is built in, and can't be declared",
  ]
}

test "M in a list of species is said to be built in" {
  expect mistakes_in("species O2, N2, M") == ["1:17: M is built in, and can't be declared"]
}

test "each declaration that clashes with the first is located" (lines: List<Line>) {
  var expected = List<Text>()
  for mention in drafts.mentions_in(lines) {
    if mention.is_declaration and mention.substance is :oxygen | :excited | :lumped {
      message =
        "{mention.substance.spelling} is already declared on line 1, with a different formula"
      expected.push("{mention.line + 1}:{mention.column}: {message}")
    }
  }

  expect mistakes_in("species O2 = O3, O(1D) = ?, RO2 = O2\n{drafts.text_of(lines)}") == expected
}

test "a declaration that clashes is only reported once every line parses" {
  expect mistakes_in("species M = N2\nA -> B +") == ["2:9: expected a species"]
}
