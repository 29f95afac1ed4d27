// One side of a reaction, with the terms for each species added up.

part proofs/side

import ./fraction { Fraction, Ratio }

// A term as it was written. `species` is an index into the mechanism's species.
pub data Term { species: Size, amount: Fraction }

// The amount of each species, in the order that they were first written.
pub type Side = Map<Size, Fraction>

pub spec fn written_amount(terms: [Term], species: Int) -> Ratio {
  claim result.bottom > 0

  last = terms.last() else return Ratio { top: 0, bottom: 1 }
  with_term(written_amount(terms[..terms.size - 1], species), last, species)
}

pub spec fn with_term(amount: Ratio, term: Term, species: Int) -> Ratio {
  if term.species == species { amount.plus(term.amount.ratio()) } else { amount }
}

pub spec fn ratio_in(side: Side, species: Size) -> Ratio {
  claim result.bottom > 0

  if side.get(species) is some(amount) { amount.ratio() } else { Ratio { top: 0, bottom: 1 } }
}

// No species is lost or made up, and no amount is rounded.
pub spec fn is_sum_of(side: Side, terms: [Term]) -> Bool {
  every species: Size {
    side.has(species) == terms.any(term => term.species == species)
      and ratio_in(side, species).equals(written_amount(terms, species))
  }
}

pub spec fn is_reduced(side: Side) -> Bool {
  every _, amount in side { amount.is_reduced() }
}

pub fn add_up(terms: [Term]) -> Side {
  claim is_sum_of(result, terms) and is_reduced(result)

  var side = Side()
  for at, term in terms {
    before = amount_in(side, term.species)
    total = before.plus(term.amount)
    proof fraction.sum_is_exact(
      before,
      term.amount,
      total,
      written_amount(terms[..at], term.species),
      term.amount.ratio(),
    )
    side[term.species] = total
  }

  side
}

pub fn amount_in(side: Side, species: Size) -> Fraction {
  claim result.ratio() == ratio_in(side, species)

  side.get(species) else Fraction.of(0)
}

// Returns the same amounts, in the order of the species.
pub fn in_order(side: Side) -> Side {
  claim every species: Size { result.get(species) == side.get(species) }
  claim result.keys().strictly_sorted((a, b) => a < b)

  order = side.keys().sorted()
  var sorted = Side()
  for at, species in order {
    invariant sorted.keys() == order[..at]

    // This invariant only makes the proof quicker.
    invariant every index, amount in sorted { side.get(index) == amount }

    sorted[species] = side[species]
  }

  sorted
}

pub spec fn lists_in_order(terms: [Term], side: Side) -> Bool {
  terms.strictly_sorted((a, b) => a.species < b.species)
    and every term in terms { side.get(term.species) == term.amount }
    and every species, _ in side { terms.any(term => term.species == species) }
}

// Returns a form of the side that can be a key in a Map.
pub fn sorted_terms(side: Side) -> List<Term> {
  claim lists_in_order(result, side)

  side.keys().sorted().map(species => Term { species, amount: side[species] })
}
