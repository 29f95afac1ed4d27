// Writes out generated mechanisms, and compares what's read with a plain model of the spec. The
// proofs start after the text is parsed, so this is what checks the way from text to numbers.

import /mechanism
import /src/fraction { Fraction }

table Substance | spelling: Str | nitrogens: Int | oxygens: Int {
  oxygen        | "O2"          | 0              | 2
  nitric_oxide  | "NO"          | 1              | 1
  dimer         | "(NO)2"       | 2              | 2
  excited       | "O(1D)"       | 0              | 1
  lumped        | "RO2"         | 0              | 0
  undeclared    | "ONO"         | 0              | 0
  third_body    | "M"           | 0              | 0
  photon        | "hv"          | 0              | 0
}

const declarations = "species O2, NO, (NO)2, O(1D) = O, RO2 = ?"

// The model counts in twelfths, so it needs no fractions.
table Amount | spelling: Str | twelfths: Int {
  implied    | ""            | 12
  one        | "1.0"         | 12
  two        | "2"           | 24
  half       | ".5"          | 6
  quarters   | "2/4"         | 6
  third      | "1/3"         | 4
}

data Term { amount: Amount, substance: Substance }
data Equation { left: List<Term>, right: List<Term> } where left.size + right.size > 0

fn Equation.text(self, gap: Str) -> Text {
  "{side_text(@left, gap)}{gap}->{gap}{side_text(@right, gap)}{gap};{gap}k{gap}={gap}1.0"
}

fn side_text(terms: [Term], gap: Str) -> Text {
  terms.map(term => "{term.amount.spelling}{gap}{term.substance.spelling}").join("{gap}+{gap}")
}

fn twelfths(terms: [Term], substance: Substance) -> Int {
  terms.filter(term => term.substance == substance).sum(term => term.amount.twelfths)
}

fn Equation.balance(self) -> Str {
  if (@left + @right).any(term => term.substance is :lumped | :undeclared) { return "unchecked" }
  if atoms(@left) == atoms(@right) { "balanced" } else { "unbalanced" }
}

fn atoms(terms: [Term]) -> (Int, Int) {
  (
    terms.sum(term => term.amount.twelfths * term.substance.nitrogens),
    terms.sum(term => term.amount.twelfths * term.substance.oxygens),
  )
}

fn Equation.is_like(self, other: Equation) -> Bool {
  Substance.all.all(
    substance => twelfths(@left, substance) == twelfths(other.left, substance)
      and twelfths(@right, substance) == twelfths(other.right, substance)
  )
}

fn in_twelfths(amount: Fraction) -> Int {
  "{amount.times(12)}".to_int() else panic("{amount} isn't a whole number of twelfths")
}

fn expect_agreement(equations: [Equation], gap: Str) {
  source = "{equations.map(one => one.text(gap)).join("\n")}\n{declarations}"
  found = mechanism.read(source)
  expect found.reactions.size == equations.size

  for at, equation in equations {
    reaction = found.reactions[at]
    expect reaction.position.line == at + 1
    expect reaction.balance.name == equation.balance()

    original = equations[..at].find_where(earlier => earlier.is_like(equation))
    expect found.duplicates.first_where(one => one.reaction == at)?.original == original

    warnings = found.warnings.filter(one => one.position.line == at + 1).map(one => one.kind)
    expect warnings.has(:duplicate) == (original is not none)
    expect warnings.has(:unbalanced) == (equation.balance() == "unbalanced")

    for substance in Substance.all {
      loss = twelfths(equation.left, substance)
      gain = twelfths(equation.right, substance)
      index = found.species.find_where(species => species.name == substance.spelling) else {
        expect loss + gain == 0
        continue
      }

      assists = loss + gain > 0 and (loss == gain or substance is :third_body | :photon)
      expect reaction.assistants.has(index) == assists
      expect reaction.ingredients.has(index) == (loss > 0)

      entries = found.changes
        .filter(change => change.reaction == at and change.species == index)
        .map(
          change => (in_twelfths(change.loss), in_twelfths(change.gain), in_twelfths(change.net))
        )
      expect entries == if assists or loss == gain { [] } else { [(loss, gain, gain - loss)] }
    }
  }

  expect_faithful_tidy(source)
}

fn expect_faithful_tidy(source: Str) {
  found = mechanism.read(source) catch _ { return }
  again = mechanism.read(found.tidy)
  expect without_blanks(found.tidy) == without_blanks(source)
  expect again.tidy == found.tidy
  expect (again.species, again.changes, again.duplicates)
    == (found.species, found.changes, found.duplicates)
  expect again.reactions.map(
    one => (one.position.line, one.label, one.ingredients, one.products, one.rate)
  )
    == found.reactions.map(
      one => (one.position.line, one.label, one.ingredients, one.products, one.rate)
    )
}

fn without_blanks(text: Str) -> List<Text> {
  text.lines().map(line => line.words().list().join(""))
}

test "the reader agrees with the model" (equations: List<Equation>, is_spaced: Bool) {
  // Generated equations are seldom alike or balanced, so some that are get added.
  reordered =
    equations.map(one => Equation { left: one.left.reversed(), right: one.right.reversed() })
  even = equations.map(one => Equation { left: one.left + one.right, right: one.right + one.left })
  expect_agreement(equations + reordered + even, if is_spaced { " \t" } else { "" })
}

test "the reader agrees with the model on every reaction of one species to one" {
  terms = Substance.all.flat_map(substance => Amount.all.map(amount => Term { amount, substance }))
  left = each(terms)
  expect_agreement(terms.map(right => Equation { left: [left], right: [right] }), " ")
}

const pieces: List<Text> = [
  "", " ", "\n", "#", "species ", ",", "=", "?", ":", "2", ".", "/", "E", "e1", "O", "(", ")", "+",
  "-", "->", ";", "k=1",
]

test "any text near a good one that can be read is tidied faithfully" {
  source = "species X=O2,Y=?,NO #a\nR1:2X+M->.5Y+1/3E+NO;k=1e-3,n=2#b\n->X\n"
  at = each(0..source.size)
  for piece in pieces {
    expect_faithful_tidy(source[..at] + piece + source[at..])
    expect_faithful_tidy(source[..at] + piece + source[at + 1..])
  }
}
