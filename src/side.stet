// One side of a reaction, with the terms for each species added up.

import ./fraction { Fraction, Ratio }

// A term as it was written. `species` is an index into the mechanism's species.
pub data Term { species: Size, amount: Fraction }

// The amount of each species, in the order that they were first written.
pub type Side = Map<Size, Fraction>

pub spec fn written_amount(terms: [Term], species: Int) -> Ratio {
  claim result.bottom > 0

  last = terms.last() else return Ratio { top: 0, bottom: 1 }
  with_term(written_amount(terms[..terms.size - 1], species), last, species)
}

pub spec fn with_term(amount: Ratio, term: Term, species: Int) -> Ratio {
  if term.species == species { amount.plus(term.amount.ratio()) } else { amount }
}

pub spec fn ratio_in(side: Side, species: Size) -> Ratio {
  claim result.bottom > 0

  if side.get(species) is some(amount) { amount.ratio() } else { Ratio { top: 0, bottom: 1 } }
}

// No species is lost or made up, and no amount is rounded.
pub spec fn is_sum_of(side: Side, terms: [Term]) -> Bool {
  every species: Size {
    side.has(species) == terms.any(term => term.species == species)
      and ratio_in(side, species).equals(written_amount(terms, species))
  }
}

pub spec fn is_reduced(side: Side) -> Bool {
  every _, amount in side { amount.is_reduced() }
}

pub fn add_up(terms: [Term]) -> Side {
  claim is_sum_of(result, terms) and is_reduced(result)

  var side = Side()
  for at, term in terms {
    invariant every species: Size {
      side.has(species) == terms[..at].any(done => done.species == species)
    }

    invariant every species: Size {
      amount_in(side, species).is_exactly(written_amount(terms[..at], species))
    }

    before = amount_in(side, term.species)
    total = before.plus(term.amount)
    proof fraction.sum_is_exact(
      before,
      term.amount,
      total,
      written_amount(terms[..at], term.species),
      term.amount.ratio(),
    )
    side[term.species] = total
  }

  side
}

pub fn amount_in(side: Side, species: Size) -> Fraction {
  claim result.ratio() == ratio_in(side, species)

  side.get(species) else Fraction.of(0)
}

// Returns the same amounts, in the order of the species.
pub fn in_order(side: Side) -> Side {
  claim every species: Size { result.get(species) == side.get(species) }
  claim result.keys().strictly_sorted((a, b) => a < b)

  order = side.keys().sorted()
  var sorted = Side()
  for at, species in order {
    invariant sorted.keys() == order[..at]
    invariant every index, amount in sorted { side.get(index) == amount }

    sorted[species] = side[species]
  }

  sorted
}

pub spec fn lists_in_order(terms: [Term], side: Side) -> Bool {
  terms.strictly_sorted((a, b) => a.species < b.species)
    and every term in terms { side.get(term.species) == term.amount }
    and every species, _ in side { terms.any(term => term.species == species) }
}

// Returns a form of the side that can be a key in a Map.
pub fn sorted_terms(side: Side) -> List<Term> {
  claim lists_in_order(result, side)

  side.keys().sorted().map(species => Term { species, amount: side[species] })
}

pub proof fn sorted_terms_identify(a: Side, b: Side, a_terms: [Term], b_terms: [Term]) {
  require lists_in_order(a_terms, a), lists_in_order(b_terms, b)
  claim (a_terms == b_terms) == (a == b)

  if a == b {
    same_members_sorted(a_terms, b_terms, (x, y) => x.species < y.species)
  }
}

// Terms in a different order add up to the same side.
pub proof fn order_is_ignored(a: Side, b: Side, a_terms: [Term], b_terms: [Term]) {
  require is_sum_of(a, a_terms), is_reduced(a), is_sum_of(b, b_terms), is_reduced(b)
  require is_permutation(a_terms, b_terms)
  claim a == b

  prove every species: Size { a.has(species) == b.has(species) }
  prove every species: Size {
    if a.has(species) { a[species] == b[species] }
  } by {
    amount_ignores_order(a_terms, b_terms, species)
    fraction.comparison_is_exact(
      a[species],
      b[species],
      written_amount(a_terms, species),
      written_amount(b_terms, species),
    )
    fraction.reduced_form_is_unique(a[species], b[species])
  }
}

// The last term of `a` is somewhere in `b`. Taking it out of both leaves a shorter case of the
// same.
proof fn amount_ignores_order(a: [Term], b: [Term], species: Int) {
  require is_permutation(a, b)
  claim written_amount(a, species) == written_amount(b, species)
  decreases a.size

  if a.last() is some(last) and b.find(last) is some(at) {
    others = b[..at] + b[at + 1..]
    term_can_go_last(b, at, species)
    amount_ignores_order(a[..a.size - 1], others, species)
  }
}

proof fn term_can_go_last(terms: [Term], at: Int, species: Int) {
  require 0 <= at < terms.size
  claim written_amount(terms, species)
    == with_term(written_amount(terms[..at] + terms[at + 1..], species), terms[at], species)
  decreases terms.size

  if at < terms.size - 1 {
    front = terms[..terms.size - 1]
    others = terms[..at] + terms[at + 1..]
    term_can_go_last(front, at, species)
    prove others[..others.size - 1] == front[..at] + front[at + 1..]
  }
}
