// Writes out generated mechanisms, and compares all that's read with a plain model of the spec. No
// proof says how a line is split into its parts, so this is what checks the way from text to
// numbers.

import /mechanism { Mechanism }
import /src/side { Side }
import ./drafts { Amount, Declaration, Equation, Line, Mention, Substance, Term }
import ./tidy { expect_faithful_tidy }

const elements: List<Text> = ["Br", "C", "Cl", "D", "H", "N", "O", "S"]

fn twelfths(terms: [Term], substance: Substance) -> Int {
  terms.filter(term => term.substance == substance).sum(term => term.amount.twelfths)
}

fn atoms_in(substance: Substance, element: Str) -> Int {
  substance.atoms.words().list().count(atom => atom == element)
}

// Writes twelfths as the reader writes a fraction. A float is exact for quarters.
fn spelled(count: Int) -> Text {
  if count % 3 == 0 { return "{F64(count) / 12.0}" }
  "{count / count.gcd(12)}/{12 / count.gcd(12)}"
}

fn without_repeats(substances: [Substance]) -> List<Substance> {
  var firsts = List<Substance>()
  for substance in substances { firsts.push_unique(substance) }
  firsts
}

// A reaction, with its place in the text and the total of each substance on each side.
data Entry { equation: Equation, line: Int, column: Int, totals: List<(Int, Int)> }

data Model { mentions: List<Mention>, species: List<Substance>, entries: List<Entry> }

fn Model.of(lines: [Line]) -> Model {
  mentions = drafts.mentions_in(lines)
  declared_first = mentions.filter(one => one.is_declaration) + mentions
  species = without_repeats(declared_first.map(one => one.substance))

  var entries = List<Entry>()
  for at, line in lines {
    :reaction(equation) = line.statement else continue
    totals = species.map(one => (twelfths(equation.left, one), twelfths(equation.right, one)))
    entries.push(Entry { equation, line: at + 1, column: line.gap.spelling.size + 1, totals })
  }

  Model { mentions, species, entries }
}

fn Model.declaration_of(self, substance: Substance) -> Mention? {
  @mentions.first_where(one => one.is_declaration and one.substance == substance)
}

fn Model.has_formula(self, substance: Substance) -> Bool {
  substance.is_built_in() or (substance != :lumped and @declaration_of(substance) is not none)
}

// Each element's atoms on the left and on the right, or none if the reaction is unchecked.
fn Model.atoms(self, equation: Equation) -> List<(Text, Text, Text)>? {
  if (equation.left + equation.right).any(term => not @has_formula(term.substance)) { return none }

  var counts = List<(Text, Text, Text)>()
  for element in elements {
    left = equation.left.sum(term => term.amount.twelfths * atoms_in(term.substance, element))
    right = equation.right.sum(term => term.amount.twelfths * atoms_in(term.substance, element))
    if left + right > 0 { counts.push((element, spelled(left), spelled(right))) }
  }

  counts
}

fn Model.balance(self, equation: Equation) -> Text {
  counts = @atoms(equation) else return "unchecked"
  if counts.all(((_, left, right)) => left == right) { return "balanced" }

  is_deposition = equation.right.is_empty()
    and without_repeats(equation.left.map(term => term.substance)) is [only]
    and twelfths(equation.left, only) == 12
  if equation.left.is_empty() or is_deposition { "open" } else { "unbalanced" }
}

fn Model.original_of(self, at: Size) -> Size? {
  @entries[..at].find_where(earlier => @are_duplicates(earlier, @entries[at]))
}

fn Model.are_duplicates(self, a: Entry, b: Entry) -> Bool {
  for index, substance in @species {
    if a.totals[index].0 != b.totals[index].0 { return false }
    if a.totals[index].1 != b.totals[index].1 and not substance.is_built_in() { return false }
  }

  true
}

// Each warning's line, column, kind and message.
fn Model.warnings(self) -> List<(Int, Int, Text, Text)> {
  var warnings = List<(Int, Int, Text, Text)>()
  for at, mention in @mentions {
    Mention { substance, line, column, .. } = mention
    if @declaration_of(substance) is some(first) {
      if mention.is_declaration and mention != first {
        message = "{substance.spelling} is already declared on line {first.line}"
        warnings.push((line, column, "repeated_species", message))
      }
    } else if not substance.is_built_in()
        and @mentions[..at].all(one => one.substance != substance) {
      message = "{substance.spelling} isn't declared, so its reactions are unchecked"
      warnings.push((line, column, "undeclared_species", message))
    }
  }

  for at, entry in @entries {
    for (kind, message) in @warnings_about(at) {
      warnings.push((entry.line, entry.column, kind, message))
    }
  }

  warnings
}

fn Model.warnings_about(self, at: Size) -> List<(Text, Text)> {
  equation = @entries[at].equation
  var warnings = List<(Text, Text)>()
  if equation.label is some(label)
      and @entries[..at].first_where(one => one.equation.label == label) is some(first) {
    warnings.push(
      ("repeated_label", "the label {label.spelling} is already used on line {first.line}")
    )
  }

  if equation.parameters().is_empty() {
    warnings.push(("missing_rate", "this reaction has no rate"))
  }

  if @balance(equation) == "unbalanced" {
    uneven = (@atoms(equation) else []).filter(((_, left, right)) => left != right)
    details = uneven.map(((element, left, right)) => "{element} {left} -> {right}").join(", ")
    warnings.push(("unbalanced", "atoms don't balance: {details}"))
  }

  if @original_of(at) is some(original) {
    warnings.push(
      ("duplicate", "this is a duplicate of the reaction on line {@entries[original].line}")
    )
  }

  warnings
}

fn expect_agreement(lines: [Line]) {
  source = drafts.text_of(lines)
  found = mechanism.read(source)
  model = Model.of(lines)

  expect_species(found, model)
  expect found.reactions.size == model.entries.size
  for at in 0..model.entries.size {
    expect_reaction(found, model, at)
    expect_row(found, model, at)
  }

  expect_nothing_counted_twice(found)

  warnings = found.warnings.map(
    one => (one.position.line, one.position.column, "{one.kind.name}", one.message)
  )
  expect warnings.sorted() == model.warnings().sorted()
  expect warnings.map(((line, column, _, _)) => (line, column)).is_sorted()

  expect found.tidy.lines().map(line => single_spaced(line.cut('#').0)) == lines.map(evenly_spaced)
  expect_faithful_tidy(source)
}

fn expect_species(found: Mechanism, model: Model) {
  expect found.species.map(one => one.name) == model.species.map(one => "{one.spelling}")
  for at, substance in model.species {
    expect found.species[at].kind.name
      == if substance.is_built_in() { substance.name } else { "chemical" }

    var atoms = Map<Text, Int>()
    for atom in substance.atoms.words() { atoms.increment(atom) }
    expect found.species[at].formula
      == if model.has_formula(substance) { some(atoms) } else { none }
  }
}

fn expect_reaction(found: Mechanism, model: Model, at: Size) {
  Entry { equation, line, column, .. } = model.entries[at]
  reaction = found.reactions[at]
  expect (reaction.position.line, reaction.position.column) == (line, column)
  expect reaction.label == (equation.label?.spelling else "")
  expect reaction.rate.map(one => (one.name, one.text, one.value))
    == equation.parameters().map(((name, number)) => (name, "{number.spelling}", number.value))

  expect_side(found, reaction.ingredients, equation.left)
  expect_side(found, reaction.products, equation.right)

  expect reaction.balance.name == model.balance(equation)
  expect reaction.atoms.map(count => (count.element, "{count.left}", "{count.right}"))
    == (model.atoms(equation) else [])

  originals = found.duplicates.filter(one => one.reaction == at).map(one => one.original)
  expect originals == if model.original_of(at) is some(original) { [original] } else { [] }
}

fn expect_side(found: Mechanism, amounts: Side, terms: [Term]) {
  expect amounts.map((index, amount) => "{amount} {found.species[index].name}")
    == without_repeats(terms.map(term => term.substance))
      .map(one => "{spelled(twelfths(terms, one))} {one.spelling}")
}

fn expect_row(found: Mechanism, model: Model, at: Size) {
  var assistants = List<Size>(), row = List<Text>()
  for index, (loss, gain) in model.entries[at].totals {
    if loss + gain == 0 { continue }
    if loss == gain or model.species[index].is_built_in() {
      assistants.push(index)
    } else {
      row.push("{index}: {spelled(gain)} - {spelled(loss)} = {spelled(gain - loss)}")
    }
  }

  expect found.reactions[at].assistants == assistants
  expect found.changes
      .filter(one => one.reaction == at)
      .map(one => "{one.species}: {one.gain} - {one.loss} = {one.net}")
    == row
}

// A solver sees only a reaction's ingredients and its net changes. Whatever the rule for duplicates
// is, the chemist has to be warned of just the reactions that look to it like an earlier one.
fn expect_nothing_counted_twice(found: Mechanism) {
  var seen = List<(Side, List<(Size, Text)>)>(), repeats = List<Int>()
  for at, reaction in found.reactions {
    row = found.changes.filter(one => one.reaction == at).map(one => (one.species, "{one.net}"))
    if seen.has((reaction.ingredients, row)) { repeats.push(reaction.position.line) }
    seen.push((reaction.ingredients, row))
  }

  expect found.warnings.filter(one => one.kind == :duplicate).map(one => one.position.line)
    == repeats
}

fn single_spaced(text: Str) -> Text { text.words().list().join(" ") }

// The line as it's tidied, apart from its comment and its padding.
fn evenly_spaced(line: Line) -> Text {
  var code = Line { ..line, gap: :space }.code()
  for amount in Amount.all.filter(one => one != :implied) {
    tidy = if amount.twelfths == 12 { "" } else { spelled(amount.twelfths) }

    // An amount is followed by a name, and a rate parameter that's spelled alike isn't.
    for name in Substance.all.map(one => one.spelling) {
      code = code.replace(" {amount.spelling} {name} ", " {tidy} {name} ")
    }
  }

  single_spaced(code).replace(" :", ":").replace(" ,", ",")
}

fn line_of(statement: drafts.Statement) -> Line {
  Line { statement, comment: none, gap: :space, has_cr: false }
}

// Declares every substance but one.
fn usual_declarations() -> Line {
  substances = Substance.all.filter(one => not one.is_built_in() and one != :nitrite)
  line_of(:species(substances.map(substance => Declaration { substance, is_bare: true })))
}

test "the reader agrees with the model" (drafted: List<Line>, extra: Term, is_declared: Bool) {
  // Generated reactions are seldom duplicates, balanced or even checked, so some that are get
  // added.
  var lines = copy drafted
  for line in drafted {
    :reaction(one) = line.statement else continue
    reordered = Equation { ..one, left: one.left.reversed(), right: one.right.reversed() }
    even = Equation { ..one, label: none, left: one.left + one.right, right: one.right + one.left }
    more_used = Equation { ..one, left: one.left + [extra] }
    more_made = Equation { ..one, right: [extra] + one.right }
    for equation in [reordered, even, more_used, more_made] {
      lines.push(Line { ..line, statement: :reaction(equation) })
    }
  }

  if is_declared { lines.push(usual_declarations()) }
  expect_agreement(lines)
}

test "the reader agrees with the model on every reaction of one species to one" {
  terms = Substance.all.flat_map(substance => Amount.all.map(amount => Term { amount, substance }))
  left = each(terms)
  equations = terms.map(right => Equation {
    label: none,
    left: [left],
    right: [right],
    rate: [:one, none, none],
  })

  expect_agreement(equations.map(one => line_of(:reaction(one))) + [usual_declarations()])
}
