// A reaction as it was written, and what's worked out from that.

import ./balance { AtomCount, Balance }
import ./catalog { Catalog, Species }
import ./changes
import ./raw_text { Position }
import ./side { Side, Term }
import ./syntax { Equation, Line, Parameter }
import ./unwritten { Listed, UnwrittenList }
import ./warning { Warning }

// An equation whose names have been looked up. `label` is empty if it has none.
pub data IndexedEquation {
  position: Position,
  label: Text,
  left: List<Term>,
  right: List<Term>,
  rate: List<Parameter>,
}

pub data Reaction {
  position: Position,
  label: Text,
  // All that's on the left, even what comes out again on the right.
  ingredients: Side,
  products: Side,
  // The species that take part without being gained or lost, in order.
  assistants: List<Size>,
  rate: List<Parameter>,
  balance: Balance,
  // In order of symbol, and empty if the reaction is unchecked.
  atoms: List<AtomCount>,
  // What a completed reaction makes without saying so, in order of species. An amount is negative
  // if it's used up, and is never 0. Other reactions have none.
  unwritten: Side,
}

pub spec fn equations_in(lines: [Line]) -> [Equation] {
  lines.flat_map(line => if line.statement is :reaction(equation) { [equation] } else { [] })
}

// The terms are the text's, with an index in place of each name.
pub spec fn stand_for(terms: [Term], named: [syntax.Term], species: [Species]) -> Bool {
  terms.size == named.size and every at, term in terms {
    term.species < species.size
      and species[term.species].name == named[at].name.text
      and term.amount == named[at].amount
  }
}

pub spec fn IndexedEquation.stands_for(self, equation: Equation, species: [Species]) -> Bool {
  @position == equation.position
    and @label == (equation.label else "")
    and stand_for(@left, equation.left, species)
    and stand_for(@right, equation.right, species)
    and identical(@rate, equation.rate)
}

// Looks up the names in every reaction, and adds those that are new to the catalog.
pub fn index_equations(
  lines: [Line],
  edit known: Catalog,
  edit warnings: List<Warning>,
) -> List<IndexedEquation> {
  claim known.extends(old known)
  claim result.size == equations_in(lines).size
  claim every at, one in result { one.stands_for(equations_in(lines)[at], known.species) }

  var indexed = List<IndexedEquation>()
  for line in lines {
    if line.statement is :reaction(equation) {
      indexed.push(IndexedEquation.of(equation, edit known, edit warnings))
    }
  }

  indexed
}

fn IndexedEquation.of(
  equation: Equation,
  edit known: Catalog,
  edit warnings: List<Warning>,
) -> IndexedEquation {
  claim known.extends(old known)
  claim result.stands_for(equation, known.species)

  IndexedEquation {
    position: equation.position,
    label: equation.label else "",
    left: look_up(equation.left, edit known, edit warnings),
    right: look_up(equation.right, edit known, edit warnings),
    rate: equation.rate,
  }
}

fn look_up(terms: [syntax.Term], edit known: Catalog, edit warnings: List<Warning>) -> List<Term> {
  claim known.extends(old known)
  claim stand_for(result, terms, known.species)

  var found = List<Term>()
  for term in terms {
    found.push(Term { species: known.index_of(term.name, edit warnings), amount: term.amount })
  }

  found
}

pub spec fn Reaction.has_sides_of(self, indexed: IndexedEquation) -> Bool {
  side.is_sum_of(@ingredients, indexed.left)
    and side.is_reduced(@ingredients)
    and side.is_sum_of(@products, indexed.right)
    and side.is_reduced(@products)
}

pub spec fn Reaction.is_made_from(self, indexed: IndexedEquation) -> Bool {
  @has_sides_of(indexed)
    and @position == indexed.position
    and @label == indexed.label
    and identical(@rate, indexed.rate)
}

pub spec fn Reaction.is_reading_of(self, equation: Equation, species: [Species]) -> Bool {
  any indexed: IndexedEquation {
    indexed.stands_for(equation, species) and @is_made_from(indexed)
  }
}

pub spec fn are_readings_of(
  reactions: [Reaction],
  equations: [Equation],
  species: [Species],
) -> Bool {
  reactions.size == equations.size
    and every at, one in reactions { one.is_reading_of(equations[at], species) }
}

pub spec fn Reaction.keeps_ingredients_of(self, equation: Equation, species: [Species]) -> Bool {
  every term in equation.left {
    any index, one in species { one.name == term.name.text and @ingredients.has(index) }
  }
}

pub spec fn Reaction.is_judged_rightly(self, listed: [Listed], species: [Species]) -> Bool {
  balance.is_right(@balance, listed, species, @ingredients, @products)
    and balance.are_the_unwritten(@unwritten, @balance, listed, species, @ingredients, @products)
    and balance.are_the_counts(@atoms, species, @ingredients, @products)
    and changes.are_the_assistants(@assistants, species, @ingredients, @products)
}

pub fn Reaction.of(
  indexed: IndexedEquation,
  species: [Species],
  unwritten_list: UnwrittenList,
) -> Reaction {
  proved require unwritten_list.has_formulas_of(species)

  // A species stays an ingredient whether or not it's on the right too.
  claim every index: Size {
    result.ingredients.has(index) == indexed.left.any(term => term.species == index)
  }

  claim result.is_made_from(indexed)
  claim result.is_judged_rightly(unwritten_list.listed, species)

  ingredients = side.add_up(indexed.left)
  products = side.add_up(indexed.right)
  (verdict, atoms, amounts) = balance.audit(species, unwritten_list, ingredients, products)
  Reaction {
    position: indexed.position,
    label: indexed.label,
    ingredients,
    products,
    assistants: changes.assistants(species, ingredients, products),
    rate: indexed.rate,
    balance: verdict,
    atoms,
    unwritten: amounts,
  }
}

pub spec fn warns_of_each_unbalanced(warnings: [Warning], reactions: [Reaction]) -> Bool {
  every one in reactions {
    if one.balance is :unbalanced { warning.is_among(:unbalanced, one.position, warnings) }
  }
}

pub fn warnings_about(reactions: [Reaction]) -> List<Warning> {
  claim warns_of_each_unbalanced(result, reactions)

  var warnings = List<Warning>(), label_lines = Map<Text, Int>()
  for Reaction { position, label, rate, balance: verdict, atoms, .. } in reactions {
    if label_lines.get(label) is some(first) {
      message = "the label {label} is already used on line {first}"
      warnings.push(Warning { position, kind: :repeated_label, message })
    } else if not label.is_empty() {
      label_lines[label] = position.line
    }

    if rate.is_empty() {
      warnings.push(Warning { position, kind: :missing_rate, message: "this reaction has no rate" })
    }

    if verdict is :unbalanced {
      uneven = atoms.filter(count => not count.is_even())
      details = uneven.map(count => "{count.element} {count.left} -> {count.right}").join(", ")
      warnings.push(Warning {
        position,
        kind: :unbalanced,
        message: "atoms don't balance: {details}",
      })
    }
  }

  warnings
}
