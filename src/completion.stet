// Works out which unwritten species would balance a reaction.

part proofs/completion

import big { Integer }
import ./balance { AtomCount }
import ./catalog { Species }
import ./formula { Formula }
import ./fraction { Fraction, Ratio }
import ./side { Side }
import ./span { Blend, Vector }
import ./syntax { Sign }
import ./unwritten { Listed, UnwrittenList }

// The element balances once the amounts are written in, as more products.
spec fn is_conserved_with(
  amounts: Side,
  element: Str,
  species: [Species],
  left: Side,
  right: Side,
) -> Bool {
  written = balance.atoms_in(right.entry_list(), species, element)
  more = balance.atoms_in(amounts.entry_list(), species, element)
  balance.atoms_in(left.entry_list(), species, element).equals(written.plus(more))
}

pub spec fn balances_with(amounts: Side, species: [Species], left: Side, right: Side) -> Bool {
  opaque
  every element: Text { is_conserved_with(amounts, element, species, left, right) }
}

spec fn are_listed(amounts: Side, listed: [Listed]) -> Bool {
  every index, _ in amounts { listed.any(one => one.species == index) }
}

spec fn keep_to_signs(amounts: Side, listed: [Listed]) -> Bool {
  every one in listed {
    (if one.sign is :made { side.ratio_in(amounts, one.species).top >= 0 })
      and (if one.sign is :used_up { side.ratio_in(amounts, one.species).top <= 0 })
  }
}

spec fn are_whole(amounts: Side) -> Bool {
  every _, amount in amounts { amount.ratio().bottom == 1 }
}

pub spec fn completes(
  amounts: Side,
  listed: [Listed],
  species: [Species],
  left: Side,
  right: Side,
) -> Bool {
  are_listed(amounts, listed)
    and keep_to_signs(amounts, listed)
    and (if are_whole(left) and are_whole(right) { are_whole(amounts) })
    and balances_with(amounts, species, left, right)
}

pub spec fn are_sorted_and_nonzero(amounts: Side) -> Bool {
  amounts.keys().strictly_sorted((a, b) => a < b)
    and every _, amount in amounts { amount.ratio().top != 0 }
}

// Returns how much of each listed species a reaction makes, or none if it can't be completed.
// `counts` are the atoms on its sides, which don't balance.
pub fn find(
  unwritten_list: UnwrittenList,
  counts: [AtomCount],
  species: [Species],
  left: Side,
  right: Side,
) -> Side? {
  proved require unwritten_list.has_formulas_of(species)
  proved require balance.cover_every_element(counts, species, left, right)
  proved require not every element: Text { balance.is_conserved(element, species, left, right) }
  claim if result is some(amounts) {
    completes(amounts, unwritten_list.listed, species, left, right)
      and are_sorted_and_nonzero(amounts)
  }

  claim if result is none {
    every amounts: Side {
      not completes(amounts, unwritten_list.listed, species, left, right)
    }
  }

  if unwritten_list.listed.is_empty() { return none }

  (lost, denominator) = atoms_lost(counts)
  proof counts_give_loss(counts, lost, denominator.value(), species, left, right)
  prove every other: Side {
    if completes(other, unwritten_list.listed, species, left, right) {
      blend_of(other, unwritten_list.listed, denominator.value())
        .makes(lost, unwritten_list.span.formulas)
    }
  } by {
    balancing_makes_loss(other, unwritten_list, lost, denominator, species, left, right)
  }

  numerators = try unwritten_list.span.amounts_for(lost)
  amounts = quotients(unwritten_list.listed, numerators, denominator.mul(unwritten_list.span.scale))
  spec found = Blend {
    amounts: span.values_of(numerators),
    scale: unwritten_list.span.scale.value(),
  }

  proof making_loss_balances(
    amounts, found, unwritten_list, lost, denominator, species, left, right,
  )

  // No other amounts balance, so if these aren't allowed, none are.
  prove every other: Side {
    if completes(other, unwritten_list.listed, species, left, right) {
      keep_to_signs(amounts, unwritten_list.listed) and (if are_whole(other) { are_whole(amounts) })
    }
  } by {
    same_blend_is_allowed_alike(amounts, found, other, unwritten_list.listed, denominator)
  }

  if not has_right_signs(amounts, unwritten_list.listed) { return none }
  if is_whole(left) and is_whole(right) and not is_whole(amounts) { return none }
  amounts
}

// Returns each element's atoms on the left minus those on the right, over one denominator.
fn atoms_lost(counts: [AtomCount]) -> (Vector, Integer) {
  proved require counts.strictly_sorted((a, b) => a.element < b.element)
  claim are_differences(result.0, result.1.value(), counts)

  var lost = Vector(), denominator = Integer.from_int(1)
  for at, count in counts {
    difference = count.left.minus(count.right)
    spec exact = difference
    factor = difference.denominator.to_integer()
    spec before = lost
    lost = span.times(lost, factor)
    lost[count.element] = difference.numerator.mul(denominator)
    proof one_more_difference(before, denominator.value(), counts[..at + 1], exact, lost)
    denominator = denominator.mul(factor)
  }

  (lost, denominator)
}

// Gives each listed species its numerator over the denominator, unless that's 0.
fn quotients(listed: [Listed], numerators: [Integer], denominator: Integer) -> Side {
  proved require unwritten.are_distinct(listed),
    listed.size == numerators.size,
    denominator.value() != 0
  claim are_listed(result, listed) and side.is_reduced(result)
  claim are_sorted_and_nonzero(result)
  claim are_quotients(result, listed, span.values_of(numerators), denominator.value())

  var amounts = Side()
  for at, one in listed {
    invariant are_listed(amounts, listed[..at])

    // This invariant only makes the proof quicker.
    invariant are_quotients(amounts, listed[..at], span.values_of(numerators), denominator.value())

    if not numerators[at].is_zero() {
      amounts[one.species] = Fraction.quotient(numerators[at], denominator)
    }
  }

  side.in_order(amounts)
}

fn has_right_signs(amounts: Side, listed: [Listed]) -> Bool {
  claim result == keep_to_signs(amounts, listed)

  listed.all(one => allows(one.sign, side.amount_in(amounts, one.species)))
}

fn allows(sign: Sign, amount: Fraction) -> Bool {
  match sign {
    :either => true
    :made => amount.numerator.sign() >= 0
    :used_up => amount.numerator.sign() <= 0
  }
}

fn is_whole(amounts: Side) -> Bool {
  claim result == are_whole(amounts)

  amounts.all((_, amount) => amount.is_whole())
}
