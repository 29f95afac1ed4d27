fn spelled(text: Str) -> Text {
  parse(text).map((element, count) => "{element}{count}").join(" ")
}

fn mistake_in(text: Str) -> BadFormula? {
  _ = parse(text) catch bad { return bad }
  none
}

expect symbols.size == 118 + 1

test "atoms are added up across a formula" {
  expect spelled("O3") == "O3"
  expect spelled("CH3C(O)OONO2") == "C2 H3 O5 N1"
  expect spelled("(NH4)2SO4") == "N2 H8 S1 O4"
  expect spelled("((CH3)3C)2O") == "C8 H18 O1"
  expect spelled("HDO") == "H1 D1 O1"
}

test "case tells elements apart" {
  expect spelled("CO") == "C1 O1"
  expect spelled("Co") == "Co1"
  expect parse("HCL") fails BadFormula { offset: 2, message: "L isn't an element" }
}

test "a mistake is located" {
  (text, offset, message) = each(
    ("", 0, "expected a formula"),
    ("PAN", 1, "A isn't an element"),
    ("h2o", 0, "expected an element"),
    ("2O", 0, "expected an element"),
    ("C02", 1, "a count can't begin with 0"),
    ("C(O", 1, "this `(` is never closed"),
    ("CO)", 2, "this `)` closes nothing"),
    ("C()", 2, "expected an element"),
    ("O(1D)", 2, "expected an element"),
    ("HNO3.3H2O", 4, "expected an element"),
    ("Cé", 1, "expected an element"),
  )

  expect mistake_in(text) == BadFormula { offset, message }
}

test "a count that overflows is refused" {
  expect spelled("H9223372036854775807") == "H9223372036854775807"
  text = each("H9223372036854775808", "H9223372036854775807H", "(H4294967296)4294967296")
  expect parse(text) fails BadFormula {
    message: "this is more atoms than a 64-bit count can hold",
    ..,
  }
}

test "groups may nest to any depth" {
  expect spelled("(".repeat(20_000) + "OH" + ")".repeat(20_000) + "2") == "O2 H2"
}

type Repeats = Int where 1 <= it <= 3
type Step = carbon(Repeats) | chlorine(Repeats) | group_all(Repeats)

test "a formula has the atoms that it was built from" (steps: [Step; 8]) {
  var text = "CCl", carbons = 1, chlorines = 1
  for step in steps {
    match step {
      :carbon(n) => {
        text = "C{n}{text}"
        carbons += n
      }
      :chlorine(n) => {
        text = "{text}Cl{n}"
        chlorines += n
      }
      :group_all(n) => {
        text = "({text}){n}"
        carbons *= n
        chlorines *= n
      }
    }
  }

  expect parse(text) == Map.of_pairs([("C", carbons), ("Cl", chlorines)])
}
