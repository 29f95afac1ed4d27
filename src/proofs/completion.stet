// Why unwritten amounts balance a reaction just when, in whole numbers, they make what it loses.

part of completion

spec fn is_difference(top: Int, bottom: Int, a: Ratio, b: Ratio) -> Bool {
  Ratio { top, bottom }.equals(a.plus(b.times(-1)))
}

spec fn are_differences(lost: Vector, denominator: Int, counts: [AtomCount]) -> Bool {
  denominator > 0
    and every count in counts {
      is_difference(
        span.number_in(lost, count.element),
        denominator,
        count.left.ratio(),
        count.right.ratio(),
      )
    }
    and every element: Text {
      counts.any(count => count.element == element) or span.number_in(lost, element) == 0
    }
}

proof fn one_more_difference(
  before: Vector,
  denominator: Int,
  counts: [AtomCount],
  difference: Fraction,
  after: Vector,
) {
  require counts.size > 0, counts.strictly_sorted((a, b) => a.element < b.element)
  require are_differences(before, denominator, counts[..counts.size - 1])
  require difference.is_exactly(
    counts[counts.size - 1].left.ratio().plus(counts[counts.size - 1].right.ratio().times(-1))
  )
  require every element: Text {
    span.number_in(after, element)
      == if element == counts[counts.size - 1].element {
        difference.ratio().top * denominator
      } else {
        span.number_in(before, element) * difference.ratio().bottom
      }
  }

  claim are_differences(after, denominator * difference.ratio().bottom, counts)

  factor = difference.ratio().bottom

  // This step only makes the proof quicker.
  prove every at, count in counts {
    is_difference(
      span.number_in(after, count.element),
      denominator * factor,
      count.left.ratio(),
      count.right.ratio(),
    )
  } by {
    if at < counts.size - 1 {
      difference_expands(
        span.number_in(before, count.element),
        denominator,
        factor,
        count.left.ratio(),
        count.right.ratio(),
      )
    } else {
      difference_expands(
        difference.ratio().top,
        factor,
        denominator,
        count.left.ratio(),
        count.right.ratio(),
      )
    }
  }
}

proof fn difference_expands(top: Int, bottom: Int, factor: Int, a: Ratio, b: Ratio) {
  require is_difference(top, bottom, a, b)
  claim is_difference(top * factor, bottom * factor, a, b)
}

// Over the denominator, the vector has each element's atoms on the left minus those on the right.
spec fn is_loss(
  lost: Vector,
  denominator: Int,
  species: [Species],
  left: Side,
  right: Side,
) -> Bool {
  denominator > 0 and every element: Text {
    is_difference(
      span.number_in(lost, element),
      denominator,
      balance.atoms_in(left.entry_list(), species, element),
      balance.atoms_in(right.entry_list(), species, element),
    )
  }
}

proof fn counts_give_loss(
  counts: [AtomCount],
  lost: Vector,
  denominator: Int,
  species: [Species],
  left: Side,
  right: Side,
) {
  require balance.cover_every_element(counts, species, left, right),
    are_differences(lost, denominator, counts)
  claim is_loss(lost, denominator, species, left, right)

  prove every element: Text {
    is_difference(
      span.number_in(lost, element),
      denominator,
      balance.atoms_in(left.entry_list(), species, element),
      balance.atoms_in(right.entry_list(), species, element),
    )
  } by {
    if counts.first_where(one => one.element == element) is some(count) {
      difference_is_exact(
        span.number_in(lost, element),
        denominator,
        count.left,
        count.right,
        balance.atoms_in(left.entry_list(), species, element),
        balance.atoms_in(right.entry_list(), species, element),
      )
    }
  }
}

proof fn difference_is_exact(top: Int, bottom: Int, a: Fraction, b: Fraction, x: Ratio, y: Ratio) {
  require a.is_exactly(x), b.is_exactly(y), is_difference(top, bottom, a.ratio(), b.ratio())
  claim is_difference(top, bottom, x, y)
}

// The denominator that `atoms_in` gives to every element.
spec fn bottom_of(terms: [MapEntry<Size, Fraction>]) -> Int {
  claim result > 0

  last = terms.last() else return 1
  bottom_of(terms[..terms.size - 1]) * last.value.ratio().bottom
}

// The amount of one species, over that denominator.
spec fn share_of(terms: [MapEntry<Size, Fraction>], index: Size) -> Int {
  last = terms.last() else return 0
  front = terms[..terms.size - 1]
  share_of(front, index) * last.value.ratio().bottom
    + if last.key == index { last.value.ratio().top * bottom_of(front) } else { 0 }
}

spec fn shares_of(terms: [MapEntry<Size, Fraction>], listed: [Listed]) -> [Int] {
  listed.map(one => share_of(terms, one.species))
}

proof fn share_is_term(terms: [MapEntry<Size, Fraction>], index: Size, amount: Ratio) {
  require every later in 0..terms.size {
    every earlier in 0..later { terms[earlier].key != terms[later].key }
  }

  require every term in terms {
    if term.key == index { term.value.ratio() == amount }
  }

  claim if terms.any(term => term.key == index) {
    share_of(terms, index) * amount.bottom == amount.top * bottom_of(terms)
  } else {
    share_of(terms, index) == 0
  }

  decreases terms.size
}

proof fn share_is_amount(amounts: Side, index: Size) {
  claim Ratio {
    top: share_of(amounts.entry_list(), index),
    bottom: bottom_of(amounts.entry_list()),
  }.equals(side.ratio_in(amounts, index))

  share_is_term(amounts.entry_list(), index, side.ratio_in(amounts, index))
}

proof fn total_after_term(
  before: [Int],
  after: [Int],
  factor: Int,
  own: Int,
  extra: Int,
  formulas: [Formula],
  element: Str,
) {
  require formulas.size <= before.size, formulas.size <= after.size, own >= 0
  require every at in 0..formulas.size {
    after[at] == before[at] * factor + if at == own { extra } else { 0 }
  }

  claim span.total_in(after, formulas, element)
    == span.total_in(before, formulas, element) * factor
      + if own < formulas.size { extra * span.count_in(formulas[own], element) } else { 0 }
  decreases formulas.size
}

// Adding up by term gives the same as adding up by listed species.
proof fn atoms_are_total(
  terms: [MapEntry<Size, Fraction>],
  unwritten_list: UnwrittenList,
  species: [Species],
  element: Str,
) {
  require unwritten_list.has_formulas_of(species)
  require every term in terms { unwritten_list.listed.any(one => one.species == term.key) }
  claim balance.atoms_in(terms, species, element) == Ratio {
    top: span.total_in(
      shares_of(terms, unwritten_list.listed),
      unwritten_list.span.formulas,
      element,
    ),
    bottom: bottom_of(terms),
  }

  decreases terms.size

  shares = shares_of(terms, unwritten_list.listed)
  if terms.last() is some(last)
      and unwritten_list.listed.find_where(one => one.species == last.key) is some(own) {
    front = terms[..terms.size - 1]

    // It holds of the earlier terms, and the last adds to just its own species' share.
    atoms_are_total(front, unwritten_list, species, element)
    total_after_term(
      shares_of(front, unwritten_list.listed),
      shares,
      last.value.ratio().bottom,
      own,
      last.value.ratio().top * bottom_of(front),
      unwritten_list.span.formulas,
      element,
    )
  } else {
    // This step only makes the proof quicker.
    span.totals_keep_ratio(shares, 1, shares, 0, unwritten_list.span.formulas, element)
  }
}

// The amounts times the denominator, as a blend of the listed species.
spec fn blend_of(amounts: Side, listed: [Listed], denominator: Int) -> Blend {
  terms = amounts.entry_list()
  Blend {
    amounts: shares_of(terms, listed).map(share => share * denominator),
    scale: bottom_of(terms),
  }
}

proof fn difference_balances(top: Int, bottom: Int, left: Ratio, right: Ratio, more: Ratio) {
  require bottom > 0, left.bottom > 0, right.bottom > 0, is_difference(top, bottom, left, right)
  claim left.equals(right.plus(more)) == (more.top * bottom == more.bottom * top)
}

proof fn element_balances(
  amounts: Side,
  unwritten_list: UnwrittenList,
  lost: Vector,
  denominator: Integer,
  species: [Species],
  left: Side,
  right: Side,
  element: Str,
) {
  require unwritten_list.has_formulas_of(species), are_listed(amounts, unwritten_list.listed)
  require is_loss(lost, denominator.value(), species, left, right)
  claim is_conserved_with(amounts, element, species, left, right)
    == (span.total_in(
      blend_of(amounts, unwritten_list.listed, denominator.value()).amounts,
      unwritten_list.span.formulas,
      element,
    ) == bottom_of(amounts.entry_list()) * span.number_in(lost, element))

  atoms_are_total(amounts.entry_list(), unwritten_list, species, element)
  span.totals_keep_ratio(
    shares_of(amounts.entry_list(), unwritten_list.listed),
    denominator.value(),
    blend_of(amounts, unwritten_list.listed, denominator.value()).amounts,
    1,
    unwritten_list.span.formulas,
    element,
  )
  difference_balances(
    span.number_in(lost, element),
    denominator.value(),
    balance.atoms_in(left.entry_list(), species, element),
    balance.atoms_in(right.entry_list(), species, element),
    balance.atoms_in(amounts.entry_list(), species, element),
  )
}

proof fn balancing_makes_loss(
  amounts: Side,
  unwritten_list: UnwrittenList,
  lost: Vector,
  denominator: Integer,
  species: [Species],
  left: Side,
  right: Side,
) {
  require unwritten_list.has_formulas_of(species), are_listed(amounts, unwritten_list.listed)
  require is_loss(lost, denominator.value(), species, left, right),
    balances_with(amounts, species, left, right)
  claim blend_of(amounts, unwritten_list.listed, denominator.value())
    .makes(lost, unwritten_list.span.formulas)

  blend = blend_of(amounts, unwritten_list.listed, denominator.value())
  prove every element: Text {
    span.total_in(blend.amounts, unwritten_list.span.formulas, element)
      == blend.scale * span.number_in(lost, element)
  } by {
    element_balances(amounts, unwritten_list, lost, denominator, species, left, right, element)
  }
}

spec fn are_quotients(amounts: Side, listed: [Listed], tops: [Int], bottom: Int) -> Bool {
  listed.size <= tops.size and every at, one in listed {
    side.ratio_in(amounts, one.species).equals(Ratio { top: tops[at], bottom })
  }
}

proof fn making_loss_balances(
  amounts: Side,
  found: Blend,
  unwritten_list: UnwrittenList,
  lost: Vector,
  denominator: Integer,
  species: [Species],
  left: Side,
  right: Side,
) {
  require unwritten_list.has_formulas_of(species), are_listed(amounts, unwritten_list.listed)
  require is_loss(lost, denominator.value(), species, left, right),
    found.makes(lost, unwritten_list.span.formulas)
  require are_quotients(
    amounts,
    unwritten_list.listed,
    found.amounts,
    denominator.value() * found.scale,
  )
  claim balances_with(amounts, species, left, right)

  blend = blend_of(amounts, unwritten_list.listed, denominator.value())
  prove every at, one in unwritten_list.listed {
    blend.amounts[at] * found.scale == found.amounts[at] * blend.scale
  } by {
    share_is_amount(amounts, one.species)
  }

  prove every element: Text { is_conserved_with(amounts, element, species, left, right) } by {
    span.totals_keep_ratio(
      blend.amounts, found.scale, found.amounts, blend.scale, unwritten_list.span.formulas, element,
    )

    // This step only makes the proof quicker.
    prove span.total_in(blend.amounts, unwritten_list.span.formulas, element)
      == blend.scale * span.number_in(lost, element)
    element_balances(amounts, unwritten_list, lost, denominator, species, left, right, element)
  }
}

proof fn same_blend_is_allowed_alike(
  amounts: Side,
  found: Blend,
  other: Side,
  listed: [Listed],
  denominator: Integer,
) {
  require denominator.value() > 0,
    found.scale != 0,
    are_listed(amounts, listed),
    side.is_reduced(amounts)
  require are_quotients(amounts, listed, found.amounts, denominator.value() * found.scale)
  require keep_to_signs(other, listed)
  require every at in 0..listed.size {
    found.amounts[at] * blend_of(other, listed, denominator.value()).scale
      == blend_of(other, listed, denominator.value()).amounts[at] * found.scale
  }

  claim keep_to_signs(amounts, listed)
  claim if are_whole(other) { are_whole(amounts) }

  prove every at, one in listed {
    side.ratio_in(amounts, one.species).equals(side.ratio_in(other, one.species))
  } by {
    share = Ratio {
      top: share_of(other.entry_list(), one.species),
      bottom: bottom_of(other.entry_list()),
    }

    quotient = Ratio { top: found.amounts[at], bottom: denominator.value() * found.scale }
    share_is_amount(other, one.species)
    fraction.equality_is_transitive(quotient, share, side.ratio_in(other, one.species))
  }

  prove every index, amount in amounts {
    if are_whole(other) { amount.ratio().bottom == 1 }
  } by {
    fraction.denominator_is_smallest(amount, side.amount_in(other, index))
  }
}
