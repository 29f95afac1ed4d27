// Why a side is told apart by its sorted terms, and never by the order that they were written in.

part of side

pub proof fn sorted_terms_identify(a: Side, b: Side, a_terms: [Term], b_terms: [Term]) {
  require lists_in_order(a_terms, a), lists_in_order(b_terms, b)
  claim (a_terms == b_terms) == (a == b)

  if a == b {
    same_members_sorted(a_terms, b_terms, (x, y) => x.species < y.species)
  }
}

// Terms in a different order add up to the same side.
pub proof fn order_is_ignored(a: Side, b: Side, a_terms: [Term], b_terms: [Term]) {
  require is_sum_of(a, a_terms), is_reduced(a), is_sum_of(b, b_terms), is_reduced(b)
  require is_permutation(a_terms, b_terms)
  claim a == b

  prove every species: Size {
    if a.has(species) { a[species] == b[species] }
  } by {
    amount_ignores_order(a_terms, b_terms, species)
    fraction.comparison_is_exact(
      a[species],
      b[species],
      written_amount(a_terms, species),
      written_amount(b_terms, species),
    )
    fraction.reduced_form_is_unique(a[species], b[species])
  }
}

// The last term of `a` is somewhere in `b`. Taking it out of both leaves a shorter case of the
// same.
proof fn amount_ignores_order(a: [Term], b: [Term], species: Int) {
  require is_permutation(a, b)
  claim written_amount(a, species) == written_amount(b, species)
  decreases a.size

  if a.last() is some(last) and b.find(last) is some(at) {
    others = b[..at] + b[at + 1..]
    term_can_go_last(b, at, species)
    amount_ignores_order(a[..a.size - 1], others, species)
  }
}

proof fn term_can_go_last(terms: [Term], at: Int, species: Int) {
  require 0 <= at < terms.size
  claim written_amount(terms, species)
    == with_term(written_amount(terms[..at] + terms[at + 1..], species), terms[at], species)
  decreases terms.size
}
