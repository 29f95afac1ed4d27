// Works out which unwritten species would balance a reaction.

import big { Integer }
import ./balance { AtomCount }
import ./fraction { Fraction }
import ./side { Side }
import ./span { Vector }
import ./syntax { Sign }
import ./unwritten { Unwritten }

// Returns the amount of each listed species that a reaction makes, or none if it can't be
// completed. `counts` are the atoms on its sides, which don't balance.
pub fn find(left_out: Unwritten, counts: [AtomCount], left: Side, right: Side) -> Side? {
  if left_out.listed.is_empty() { return none }

  // No other amounts balance, so if these aren't allowed, none are.
  (lost, denominator) = atoms_lost(counts)
  numerators = try left_out.span.amounts_for(lost)
  has_to_be_whole = is_whole(left) and is_whole(right)

  var amounts = Side()
  for at, one in left_out.listed {
    if numerators[at].is_zero() { continue }

    amount = Fraction.quotient(numerators[at], denominator.mul(left_out.span.scale))
    if not allows(one.sign, amount) or (has_to_be_whole and not amount.is_whole()) { return none }
    amounts[one.species] = amount
  }

  side.in_order(amounts)
}

// Returns each element's atoms on the left minus those on the right, over one denominator.
fn atoms_lost(counts: [AtomCount]) -> (Vector, Integer) {
  var lost = Vector(), denominator = Integer.from_int(1)
  for count in counts {
    difference = count.left.minus(count.right)
    factor = difference.denominator.to_integer()
    lost = span.times(lost, factor)
    lost[count.element] = difference.numerator.mul(denominator)
    denominator = denominator.mul(factor)
  }

  (lost, denominator)
}

fn is_whole(amounts: Side) -> Bool { amounts.all((_, amount) => amount.is_whole()) }

fn allows(sign: Sign, amount: Fraction) -> Bool {
  match sign {
    :either => true
    :made => not amount.numerator.negative
    :used_up => amount.numerator.negative
  }
}
