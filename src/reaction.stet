// A reaction as it was written, and what's worked out from that.

import ./balance { AtomCount, Balance }
import ./catalog { Catalog, Species }
import ./changes
import ./side { Side, Term }
import ./syntax { Equation, Parameter, Position }
import ./warning { Warning }

// An equation whose names have been looked up. `label` is empty if it has none.
pub data Written {
  position: Position,
  label: Text,
  left: List<Term>,
  right: List<Term>,
  rate: List<Parameter>,
}

pub data Reaction {
  position: Position,
  label: Text,
  // All that's on the left, even what comes out again on the right.
  ingredients: Side,
  products: Side,
  // The species that take part without being gained or lost, in order.
  assistants: List<Size>,
  rate: List<Parameter>,
  balance: Balance,
  // In order of symbol, and empty if the reaction is unchecked.
  atoms: List<AtomCount>,
}

pub fn Written.of(
  equation: Equation,
  edit known: Catalog,
  edit warnings: List<Warning>,
) -> Written {
  claim known.extends(old known)

  Written {
    position: equation.position,
    label: equation.label else "",
    left: look_up(equation.left, edit known, edit warnings),
    right: look_up(equation.right, edit known, edit warnings),
    rate: equation.rate,
  }
}

fn look_up(terms: [syntax.Term], edit known: Catalog, edit warnings: List<Warning>) -> List<Term> {
  claim known.extends(old known)

  terms.map(term => {
    invariant known.extends(old known)

    Term { species: known.index_of(term.name, edit warnings), amount: term.amount }
  })
}

pub spec fn Reaction.has_sides_of(self, written: Written) -> Bool {
  side.is_sum_of(@ingredients, written.left)
    and side.is_reduced(@ingredients)
    and side.is_sum_of(@products, written.right)
    and side.is_reduced(@products)
}

pub spec fn Reaction.is_judged_rightly(self, species: [Species]) -> Bool {
  balance.is_right(@balance, species, @ingredients, @products)
    and balance.are_the_counts(@atoms, species, @ingredients, @products)
    and changes.are_the_assistants(@assistants, species, @ingredients, @products)
}

pub fn Reaction.of(written: Written, species: [Species]) -> Reaction {
  // A species stays an ingredient whether or not it's on the right too.
  claim every index: Size {
    result.ingredients.has(index) == written.left.any(term => term.species == index)
  }

  claim result.has_sides_of(written)
  claim result.is_judged_rightly(species)

  ingredients = side.add_up(written.left)
  products = side.add_up(written.right)
  (verdict, atoms) = balance.audit(species, ingredients, products)
  Reaction {
    position: written.position,
    label: written.label,
    ingredients,
    products,
    assistants: changes.assistants(species, ingredients, products),
    rate: written.rate,
    balance: verdict,
    atoms,
  }
}

pub fn warnings_about(reactions: [Reaction]) -> List<Warning> {
  var warnings = List<Warning>(), label_lines = Map<Text, Int>()
  for Reaction { position, label, rate, balance: verdict, atoms, .. } in reactions {
    if label_lines.get(label) is some(first) {
      message = "the label {label} is already used on line {first}"
      warnings.push(Warning { position, kind: :repeated_label, message })
    } else if not label.is_empty() {
      label_lines[label] = position.line
    }

    if rate.is_empty() {
      warnings.push(Warning { position, kind: :missing_rate, message: "this reaction has no rate" })
    }

    if verdict is :unbalanced {
      uneven = atoms.filter(count => not count.is_even())
      details = uneven.map(count => "{count.element} {count.left} -> {count.right}").join(", ")
      warnings.push(Warning {
        position,
        kind: :unbalanced,
        message: "atoms don't balance: {details}",
      })
    }
  }

  warnings
}
