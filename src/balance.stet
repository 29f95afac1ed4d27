// Counts the atoms on each side of a reaction.

import ./catalog { Species }
import ./completion
import ./fraction { Fraction, Ratio }
import ./side { Side }
import ./unwritten { Listed, UnwrittenList }

pub type Balance = balanced | unbalanced | unchecked | open | completed

pub data AtomCount { element: Text, left: Fraction, right: Fraction }

pub spec fn atoms_per_molecule(species: [Species], index: Size, element: Str) -> Int {
  one = species.get(index) else return 0
  atoms = one.formula else return 0
  atoms.get(element) else 0
}

// The sum, over a side's terms, of each amount times the atoms in one molecule.
pub spec fn atoms_in(terms: [MapEntry<Size, Fraction>], species: [Species], element: Str) -> Ratio {
  claim result.bottom > 0

  last = terms.last() else return Ratio { top: 0, bottom: 1 }
  before = atoms_in(terms[..terms.size - 1], species, element)
  before.plus(last.value.ratio().times(atoms_per_molecule(species, last.key, element)))
}

pub spec fn is_conserved(element: Str, species: [Species], left: Side, right: Side) -> Bool {
  atoms_in(left.entry_list(), species, element)
    .equals(atoms_in(right.entry_list(), species, element))
}

pub spec fn has_unspecified(amounts: Side, species: [Species]) -> Bool {
  any index, _ in amounts { index >= species.size or species[index].formula is none }
}

spec fn is_emission_or_deposition(left: Side, right: Side) -> Bool {
  left.size == 0
    or (right.size == 0
      and left.size == 1
      and every _, amount in left { amount.ratio().top == amount.ratio().bottom })
}

pub spec fn is_right(
  balance: Balance,
  listed: [Listed],
  species: [Species],
  left: Side,
  right: Side,
) -> Bool {
  if has_unspecified(left, species) or has_unspecified(right, species) {
    return balance is :unchecked
  }

  if every element: Text { is_conserved(element, species, left, right) } {
    balance is :balanced
  } else if is_emission_or_deposition(left, right) {
    balance is :open
  } else if any amounts: Side { completion.completes(amounts, listed, species, left, right) } {
    balance is :completed
  } else {
    balance is :unbalanced
  }
}

// Only a completed reaction has unwritten amounts, and they're the ones that complete it.
pub spec fn are_the_unwritten(
  amounts: Side,
  balance: Balance,
  listed: [Listed],
  species: [Species],
  left: Side,
  right: Side,
) -> Bool {
  if balance is not :completed { return amounts.is_empty() }
  completion.completes(amounts, listed, species, left, right)
    and completion.are_sorted_and_nonzero(amounts)
}

spec fn AtomCount.is_exact(self, species: [Species], left: Side, right: Side) -> Bool {
  @left.is_exactly(atoms_in(left.entry_list(), species, @element))
    and @right.is_exactly(atoms_in(right.entry_list(), species, @element))
}

spec fn has_element(species: [Species], index: Size, element: Str) -> Bool {
  species.get(index) is some(one) and one.formula is some(atoms) and atoms.has(element)
}

spec fn appears_in(element: Str, amounts: Side, species: [Species]) -> Bool {
  amounts.entry_list().any(term => has_element(species, term.key, element))
}

// A checked reaction has one count for each of its elements, and an unchecked one has none.
pub spec fn are_the_counts(
  counts: [AtomCount],
  species: [Species],
  left: Side,
  right: Side,
) -> Bool {
  if has_unspecified(left, species) or has_unspecified(right, species) { return counts.is_empty() }

  every count in counts { count.is_exact(species, left, right) }
    and every element: Text {
      counts.any(count => count.element == element)
        == (appears_in(element, left, species) or appears_in(element, right, species))
    }
    and counts.strictly_sorted((a, b) => a.element < b.element)
}

// The counts are exact, and an element that has none is conserved.
pub spec fn cover_every_element(
  counts: [AtomCount],
  species: [Species],
  left: Side,
  right: Side,
) -> Bool {
  every count in counts { count.is_exact(species, left, right) }
    and every element: Text {
      counts.any(count => count.element == element) or is_conserved(element, species, left, right)
    }
    and counts.strictly_sorted((a, b) => a.element < b.element)
}

// Returns the verdict, a count for each element in order of its symbol, and the unwritten amounts.
// An unchecked reaction has no counts, since those of its known species alone would mislead.
pub fn audit(
  species: [Species],
  unwritten_list: UnwrittenList,
  left: Side,
  right: Side,
) -> (Balance, List<AtomCount>, Side) {
  proved require unwritten_list.has_formulas_of(species)
  claim is_right(result.0, unwritten_list.listed, species, left, right)
  claim are_the_unwritten(result.2, result.0, unwritten_list.listed, species, left, right)
  claim are_the_counts(result.1, species, left, right)

  counts = count_all(species, left, right) else return (:unchecked, [], Side())
  if counts.all(count => count.is_even()) { return (:balanced, counts, Side()) }
  if is_open(left, right) { return (:open, counts, Side()) }

  amounts = completion.find(unwritten_list, counts, species, left, right)
    else return (:unbalanced, counts, Side())
  (:completed, counts, amounts)
}

// Returns none if a formula is unspecified.
fn count_all(species: [Species], left: Side, right: Side) -> List<AtomCount>? {
  claim (result is none) == (has_unspecified(left, species) or has_unspecified(right, species))
  claim if result is some(counts) {
    are_the_counts(counts, species, left, right)
      and cover_every_element(counts, species, left, right)
  }

  var elements = try elements_in(left, species)
  elements.append(try elements_in(right, species))
  elements.sort()
  elements.dedup()

  counts = elements.map(element => AtomCount.of(element, species, left, right))
  prove elements.strictly_sorted((a, b) => a < b)
  prove every element: Text {
    counts.any(count => count.element == element) == elements.has(element)
  }

  counts
}

// Any other reaction with no products, such as `OH + NO2 ->`, may have had them forgotten.
fn is_open(left: Side, right: Side) -> Bool {
  claim result == is_emission_or_deposition(left, right)

  left.is_empty()
    or (right.is_empty()
      and left.size == 1
      and left.all((_, amount) => amount.has_same_value(Fraction.of(1))))
}

fn AtomCount.of(element: Str, species: [Species], left: Side, right: Side) -> AtomCount {
  claim result.element == element and result.is_exact(species, left, right)
  claim result.is_even() == is_conserved(element, species, left, right)

  AtomCount {
    element,
    left: count_atoms(left, species, element),
    right: count_atoms(right, species, element),
  }
}

pub fn AtomCount.is_even(self) -> Bool { @left.has_same_value(@right) }

// Returns none if a formula is unspecified.
fn elements_in(amounts: Side, species: [Species]) -> List<Text>? {
  claim (result is none) == has_unspecified(amounts, species)
  claim if result is some(elements) {
    every element: Text {
      elements.has(element) or atoms_in(amounts.entry_list(), species, element).top == 0
    }
  }

  claim if result is some(elements) {
    every element: Text {
      elements.has(element) == appears_in(element, amounts, species)
    }
  }

  var elements = List<Text>()
  for at, term in amounts.entry_list() {
    // This invariant only makes the proof quicker.
    invariant every element: Text {
      elements.has(element)
        == amounts.entry_list()[..at].any(done => has_element(species, done.key, element))
    }

    elements.append((try species[term.key].formula).keys())
  }

  elements
}

fn count_atoms(amounts: Side, species: [Species], element: Str) -> Fraction {
  claim result.is_exactly(atoms_in(amounts.entry_list(), species, element))

  var total = Fraction.of(0)
  for at, term in amounts.entry_list() {
    formula = species[term.key].formula else panic("only a checked reaction's atoms are counted")
    atoms = term.value.times(formula.get(element) else 0)
    sum = total.plus(atoms)
    proof fraction.sum_is_exact(
      total,
      atoms,
      sum,
      atoms_in(amounts.entry_list()[..at], species, element),
      term.value.ratio().times(atoms_per_molecule(species, term.key, element)),
    )
    total = sum
  }

  total
}
