// A plain model of all that `unwritten` lines decide: which listings are refused, each reaction's
// verdict, and which reactions are likely duplicates. It uses Cramer's rule, so it shares no method
// with the reader. unwritten.tests, verdicts.tests and duplicates.tests compare the two.

import /mechanism { Mechanism }

// In the order of their declarations. Many can be made from others, as O3 and H2 can.
pub table Gas | spelling: Str | c: Int | h: Int | n: Int | o: Int {
  hydroxyl    | "OH"          | 0      | 1      | 0      | 1
  oxygen      | "O2"          | 0      | 0      | 0      | 2
  methane     | "CH4"         | 1      | 4      | 0      | 0
  water       | "H2O"         | 0      | 2      | 0      | 1
  ozone       | "O3"          | 0      | 0      | 0      | 3
  dioxide     | "CO2"         | 1      | 0      | 0      | 2
  hydrogen    | "H2"          | 0      | 2      | 0      | 0
  nitric_acid | "HNO3"        | 0      | 1      | 1      | 3
}

fn Gas.atoms(self) -> List<Int> { [@c, @h, @n, @o] }

pub table Sign | spelling: Str | may_be_made: Bool | may_be_used_up: Bool {
  either       | ""            | true              | true
  plus         | "+"           | true              | false
  minus        | "-"           | false             | true
}

pub data Listing { gas: Gas, sign: Sign }

pub table Amount | sixths: Int {
  one            | 6
  two            | 12
  half           | 3
  third          | 2
}

pub data Term { amount: Amount, gas: Gas }
pub type Terms = List<Term> where it.size <= 3
pub data Equation { left: Terms, right: Terms } where left.size + right.size > 0

fn sixths(terms: [Term], gas: Gas) -> Int {
  terms.filter(term => term.gas == gas).sum(term => term.amount.sixths)
}

fn dot(a: [Int], b: [Int]) -> Int { List.filled_by(a.size, at => a[at] * b[at]).sum() }

fn determinant(rows: [List<Int>]) -> Int {
  if rows.is_empty() { return 1 }

  var total = 0
  for at, number in rows[0] {
    minor = determinant(rows[1..].map(row => row[..at] + row[at + 1..]))
    total += if at % 2 == 0 { number * minor } else { -number * minor }
  }

  total
}

// Its determinant is 0 exactly when one of the gases can be made from the others.
fn gram_matrix(listed: [Listing]) -> List<List<Int>> {
  listed.map(a => listed.map(b => dot(a.gas.atoms(), b.gas.atoms())))
}

fn quotient(top: Int, bottom: Int) -> Text { "{top / top.gcd(bottom)}/{bottom / top.gcd(bottom)}" }

// Returns the verdict and the unwritten amounts.
fn judge(equation: Equation, listed: [Listing]) -> (Text, List<Text>) {
  Equation { left, right } = equation
  lost = List.filled_by(4, element => {
    Gas.all.sum(gas => (sixths(left, gas) - sixths(right, gas)) * gas.atoms()[element])
  })

  if lost.all(count => count == 0) { return ("balanced", []) }
  if left.is_empty() { return ("open", []) }
  if right.is_empty()
      and left.all(term => term.gas == left[0].gas)
      and sixths(left, left[0].gas) == 6 {
    return ("open", [])
  }

  // These amounts, in sixths and times `scale`, come nearest to what's lost.
  gram = gram_matrix(listed)
  scale = determinant(gram)
  tops = List.filled_by(listed.size, at => {
    determinant(gram[..at] + [listed.map(one => dot(one.gas.atoms(), lost))] + gram[at + 1..])
  })

  for element, count in lost {
    if dot(tops, listed.map(one => one.gas.atoms()[element])) != count * scale {
      return ("unbalanced", [])
    }
  }

  is_whole = Gas.all.all(gas => sixths(left, gas) % 6 == 0 and sixths(right, gas) % 6 == 0)
  var amounts = List<Text>()
  for gas in Gas.all {
    at = listed.find_where(one => one.gas == gas) else continue
    if (tops[at] > 0 and not listed[at].sign.may_be_made)
        or (tops[at] < 0 and not listed[at].sign.may_be_used_up)
        or (is_whole and tops[at] % (6 * scale) != 0) {
      return ("unbalanced", [])
    }

    if tops[at] != 0 {
      amounts.push("{quotient(tops[at], 6 * scale)} {gas.spelling}")
    }
  }

  ("completed", amounts)
}

// The line and message of each warning of a duplicate or a likely one.
fn repeats_among(equations: [Equation], listed: [Listing]) -> List<(Int, Text)> {
  unlisted = Gas.all.filter(gas => listed.all(one => one.gas != gas))
  exact = equations.map(one => totals(one, Gas.all))
  loose = equations.map(one => totals(one, unlisted))
  compared =
    List.filled_by(equations.size, at => at).filter(at => judge(equations[at], listed).0 != "open")

  var warnings = List<(Int, Text)>()
  for at in 0..equations.size {
    if exact[..at].find(exact[at]) is some(first) {
      warnings.push((at + 1, "this is a duplicate of the reaction on line {first + 1}"))
    } else if compared.has(at)
        and compared.first_where(other => other < at and loose[other] == loose[at]) is some(first) {
      warnings.push((at + 1, "this is a likely duplicate of the reaction on line {first + 1}"))
    }
  }

  warnings
}

// The total of each gas on the left, and then of each of `products` on the right.
fn totals(equation: Equation, products: [Gas]) -> List<Int> {
  Gas.all.map(gas => sixths(equation.left, gas)) + products.map(gas => sixths(equation.right, gas))
}

// Sorts listings into those that count, and the places of the repeats and of the mistakes.
pub fn sort_out(listings: [Listing]) -> (List<Listing>, List<Size>, List<Size>) {
  var listed = List<Listing>(), repeats = List<Size>(), mistakes = List<Size>()
  for at, listing in listings {
    if listings[..at].first_where(one => one.gas == listing.gas) is some(first) {
      if first.sign == listing.sign { repeats.push(at) } else { mistakes.push(at) }
    } else if determinant(gram_matrix(listed + [listing])) == 0 {
      mistakes.push(at)
    } else {
      listed.push(listing)
    }
  }

  (listed, repeats, mistakes)
}

pub fn declarations() -> Text { "species {Gas.all.map(gas => gas.spelling).join(", ")}\n" }

pub fn listing_lines(listings: [Listing]) -> Text {
  listings.map(one => "unwritten {one.sign.spelling}{one.gas.spelling}\n").join("")
}

fn spelled(terms: [Term]) -> List<Text> {
  terms.map(term => "{term.amount.sixths}/6 {term.gas.spelling}")
}

fn reaction_line(left: [Text], right: [Text]) -> Text {
  "{left.join(" + ")} -> {right.join(" + ")} ; k = 1\n"
}

// Compares the verdicts, and the warnings of both kinds of duplicate, with the model's.
pub fn expect_agreement(equations: [Equation], listed: [Listing]) {
  reactions = equations.map(one => reaction_line(spelled(one.left), spelled(one.right))).join("")
  found = mechanism.read(reactions + listing_lines(listed) + declarations())

  var unbalanced_lines = List<Int>()
  for at, equation in equations {
    expected = judge(equation, listed)
    amounts = found.reactions[at].unwritten.map(
      (index, amount) => "{amount.numerator}/{amount.denominator} {found.species[index].name}"
    )
    expect (equation, ("{found.reactions[at].balance.name}", amounts)) == (equation, expected)
    if expected.0 == "unbalanced" { unbalanced_lines.push(at + 1) }
  }

  expect found.warnings.filter(one => one.kind == :unbalanced).map(one => one.position.line)
    == unbalanced_lines
  expect found.warnings
      .filter(one => one.kind is :duplicate | :likely_duplicate)
      .map(one => (one.position.line, one.message))
    == repeats_among(equations, listed)
  expect_balanced_when_written_in(found, equations)
  expect_same_for_solver(found, mechanism.read(reactions + declarations()))
}

fn expect_balanced_when_written_in(found: Mechanism, equations: [Equation]) {
  var source = declarations()
  for at, equation in equations {
    if found.reactions[at].balance != :completed { continue }

    var left = spelled(equation.left), right = spelled(equation.right)
    for index, amount in found.reactions[at].unwritten {
      term = "{amount.numerator.magnitude}/{amount.denominator} {found.species[index].name}"
      if amount.numerator.negative { left.push(term) } else { right.push(term) }
    }

    source.add(reaction_line(left, right))
  }

  expect mechanism.read(source).reactions.all(one => one.balance == :balanced)
}

fn expect_same_for_solver(a: Mechanism, b: Mechanism) {
  expect (a.species, a.changes, a.duplicates) == (b.species, b.changes, b.duplicates)
  expect a.reactions.map(
    one => (one.ingredients.entry_list(), one.products.entry_list(), one.assistants, one.atoms)
  )
    == b.reactions.map(
      one => (one.ingredients.entry_list(), one.products.entry_list(), one.assistants, one.atoms)
    )
}
