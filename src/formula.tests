fn spelled(text: Str) -> Text {
  parse(text).map((element, count) => "{element}{count}").join(" ")
}

fn mistake_in(text: Str) -> BadFormula? {
  _ = parse(text) catch bad { return bad }
  none
}

expect symbols.size == 118 + 1

// Written out by the alphabet, and not copied from `symbols`, so that a slip in either one shows.
const alphabetical = """
  Ac Ag Al Am Ar As At Au  B Ba Be Bh Bi Bk Br  C Ca Cd Ce Cf Cl Cm Cn Co Cr Cs Cu  D Db Ds Dy
  Er Es Eu  F Fe Fl Fm Fr  Ga Gd Ge  H He Hf Hg Ho Hs  I In Ir  K Kr  La Li Lr Lu Lv
  Mc Md Mg Mn Mo Mt  N Na Nb Nd Ne Nh Ni No Np  O Og Os  P Pa Pb Pd Pm Po Pr Pt Pu
  Ra Rb Re Rf Rg Rh Rn Ru  S Sb Sc Se Sg Si Sm Sn Sr  Ta Tb Tc Te Th Ti Tl Tm Ts
  U  V  W  Xe  Y Yb  Zn Zr
  """

test "every element is accepted, and no other symbol of one or two letters is" {
  capital = each("ABCDEFGHIJKLMNOPQRSTUVWXYZ".char_list())
  endings = "abcdefghijklmnopqrstuvwxyz".char_list().map(letter => "{letter}") + [""]
  for ending in endings {
    symbol = "{capital}{ending}"
    if alphabetical.words().has(symbol) {
      expect spelled("{symbol}2") == "{symbol}2"
    } else {
      expect mistake_in(symbol) == BadFormula { offset: 0, message: "{symbol} isn't an element" }
    }
  }
}

test "atoms are added up across a formula" {
  expect spelled("O3") == "O3"
  expect spelled("CH3C(O)OONO2") == "C2 H3 O5 N1"
  expect spelled("(NH4)2SO4") == "N2 H8 S1 O4"
  expect spelled("((CH3)3C)2O") == "C8 H18 O1"
  expect spelled("HDO") == "H1 D1 O1"
}

test "case tells elements apart" {
  expect spelled("CO") == "C1 O1"
  expect spelled("Co") == "Co1"
  expect parse("HCL") fails BadFormula { offset: 2, message: "L isn't an element" }
}

test "a mistake is located" {
  (text, offset, message) = each(
    ("", 0, "expected a formula"),
    ("PAN", 1, "A isn't an element"),
    ("h2o", 0, "expected an element"),
    ("2O", 0, "expected an element"),
    ("C02", 1, "a count can't begin with 0"),
    ("C(O", 1, "this `(` is never closed"),
    ("CO)", 2, "this `)` closes nothing"),
    ("C()", 2, "expected an element"),
    ("O(1D)", 2, "expected an element"),
    ("HNO3.3H2O", 4, "expected an element"),
    ("Cé", 1, "expected an element"),
  )

  expect mistake_in(text) == BadFormula { offset, message }
}

test "a count that overflows is refused" {
  expect spelled("H9223372036854775807") == "H9223372036854775807"
  text = each("H9223372036854775808", "H9223372036854775807H", "(H4294967296)4294967296")
  expect parse(text) fails BadFormula {
    message: "this is more atoms than a 64-bit count can hold",
    ..,
  }
}

test "groups may nest to any depth" {
  expect spelled("(".repeat(20_000) + "OH" + ")".repeat(20_000) + "2") == "O2 H2"
}

type Repeats = Int where 1 <= it <= 3
type Step = carbon(Repeats) | chlorine(Repeats) | group_all(Repeats)

test "a formula has the atoms that it was built from" (steps: [Step; 8]) {
  var text = "CCl", carbons = 1, chlorines = 1
  for step in steps {
    match step {
      :carbon(n) => {
        text = "C{n}{text}"
        carbons += n
      }
      :chlorine(n) => {
        text = "{text}Cl{n}"
        chlorines += n
      }
      :group_all(n) => {
        text = "({text}){n}"
        carbons *= n
        chlorines *= n
      }
    }
  }

  expect parse(text) == Map.of_pairs([("C", carbons), ("Cl", chlorines)])
}
