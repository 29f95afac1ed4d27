// Chemical formulas, such as CH3C(O)OONO2.

import scan

// How many atoms of each element a molecule has, by the element's symbol.
pub type Formula = Map<Text, Int>

// Why a text isn't a formula, and the byte at which that shows.
pub data BadFormula { offset: Size, message: Text }

// The periodic table, and D for deuterium, which is counted apart from H.
const symbols: Set<Text> = Set.of(
  """
    H D He
    Li Be B C N O F Ne
    Na Mg Al Si P S Cl Ar
    K Ca Sc Ti V Cr Mn Fe Co Ni Cu Zn Ga Ge As Se Br Kr
    Rb Sr Y Zr Nb Mo Tc Ru Rh Pd Ag Cd In Sn Sb Te I Xe
    Cs Ba La Ce Pr Nd Pm Sm Eu Gd Tb Dy Ho Er Tm Yb Lu Hf Ta W Re Os Ir Pt Au Hg Tl Pb Bi Po At Rn
    Fr Ra Ac Th Pa U Np Pu Am Cm Bk Cf Es Fm Md No Lr Rf Db Sg Bh Hs Mt Ds Rg Cn Nh Fl Mc Lv Ts Og
    """.words()
    .map(symbol => "{symbol}")
)

const digits = ascii_set("0123456789")
const non_digits = ascii_set_where(c => not c.is_digit())
const lowercase = ascii_set_where(c => c is 'a'..='z')

pub spec fn has_d_or_p(formula: Formula?) -> Bool {
  formula is some(atoms) and (atoms.has("D") or atoms.has("P"))
}

// A group whose `(` has been read, with the atoms that came before it.
type OpenGroup { offset: Size, before: Formula }

pub fn parse(text: Str) -> Formula fails BadFormula {
  var scanner = scan.new(text), atoms = Formula(), open = List<OpenGroup>()
  while not scanner.is_at_end() {
    offset = scanner.offset()
    if scanner.eat("(") {
      open.push(OpenGroup { offset, before: replace(edit atoms, Formula()) })
    } else if scanner.eat(")") {
      group = open.pop() else fail BadFormula { offset, message: "this `)` closes nothing" }
      if atoms.is_empty() { fail BadFormula { offset, message: "expected an element" } }
      inside = replace(edit atoms, group.before)
      repeats = parse_count(edit scanner)
      for element, count in inside {
        add_atoms(
          edit atoms,
          element,
          count.checked_mul(repeats) else fail too_many(offset),
          offset,
        )
      }
    } else {
      element = parse_element(edit scanner)
      add_atoms(edit atoms, element, parse_count(edit scanner), offset)
    }
  }

  if open.last() is some(group) {
    fail BadFormula { offset: group.offset, message: "this `(` is never closed" }
  }

  if atoms.is_empty() { fail BadFormula { offset: 0, message: "expected a formula" } }
  atoms
}

// Reads a species' name as its own formula. A nickname such as O1D or ISOP would pass for one, and
// have its reactions judged on atoms that nobody gave it, so a name with a sign of that is refused.
pub fn parse_name(name: Str) -> Formula fails BadFormula {
  atoms = parse(name)
  if atoms.has("D") { fail may_be_nickname("deuterium (D)") }
  if atoms.has("P") { fail may_be_nickname("phosphorus (P)") }
  if name.split_in(non_digits).has("1") { fail may_be_nickname("a count of 1") }
  atoms
}

fn may_be_nickname(sign: Str) -> BadFormula {
  BadFormula { offset: 0, message: "this may be a nickname, since as a formula it has {sign}" }
}

fn parse_element(edit scanner: scan.Scanner) -> Text {
  offset = scanner.offset()
  if scanner.next() is not some('A'..='Z') {
    fail BadFormula { offset, message: "expected an element" }
  }

  scanner.skip_while(lowercase)
  symbol = scanner.text_since(offset)
  if not symbols.has(symbol) {
    fail BadFormula { offset, message: "{symbol} isn't an element" }
  }

  symbol
}

fn parse_count(edit scanner: scan.Scanner) -> Int {
  offset = scanner.offset()
  count = scanner.eat_while(digits)
  if count.is_empty() { return 1 }

  // C02 is a slip for CO2, and would otherwise be read as two carbons.
  if count.starts_with("0") {
    fail BadFormula { offset, message: "a count can't begin with 0" }
  }

  count.to_int() else fail too_many(offset)
}

fn add_atoms(edit atoms: Formula, element: Str, count: Int, offset: Size) {
  edit total = atoms.get_or_insert(element, 0)
  total = total.checked_add(count) else fail too_many(offset)
}

fn too_many(offset: Size) -> BadFormula {
  BadFormula { offset, message: "this is more atoms than a 64-bit count can hold" }
}
