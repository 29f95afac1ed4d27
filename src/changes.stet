// The sparse table of what each reaction gains and loses, and the assistants that it leaves out.

import ./catalog { Species }
import ./fraction { Fraction }
import ./reaction { Reaction }
import ./side { Side, amount_in }

// A species that a reaction uses up or makes. `net` is `gain` minus `loss`, and is never 0.
pub data Change { reaction: Size, species: Size, loss: Fraction, gain: Fraction, net: Fraction }

// M and hv only ever assist, even on one side, as in `O + O2 + M -> O3`.
fn is_changed(index: Size, species: [Species], left: Side, right: Side) -> Bool {
  species[index].kind == :chemical
    and not amount_in(left, index).has_same_value(amount_in(right, index))
}

fn taking_part(left: Side, right: Side) -> List<Size> {
  claim every index: Size { result.has(index) == (left.has(index) or right.has(index)) }
  claim result.strictly_sorted((a, b) => a < b)

  var indexes = left.keys() + right.keys()
  indexes.sort()
  indexes.dedup()
  indexes
}

// Returns the species that take part without being gained or lost, in order.
pub fn assistants(species: [Species], left: Side, right: Side) -> List<Size> {
  claim are_the_assistants(result, species, left, right)

  taking_part(left, right).filter(index => not is_changed(index, species, left, right))
}

spec fn belongs_in_table(index: Size, species: [Species], left: Side, right: Side) -> Bool {
  species.get(index)?.kind == :chemical
    and not side.ratio_in(left, index).equals(side.ratio_in(right, index))
}

pub spec fn are_the_assistants(
  indexes: [Size],
  species: [Species],
  left: Side,
  right: Side,
) -> Bool {
  every index: Size {
    indexes.has(index)
      == ((left.has(index) or right.has(index))
        and not belongs_in_table(index, species, left, right))
  } and indexes.strictly_sorted((a, b) => a < b)
}

spec fn Change.is_exact(self, left: Side, right: Side) -> Bool {
  @loss.ratio() == side.ratio_in(left, @species)
    and @gain.ratio() == side.ratio_in(right, @species)
    and @net.is_exactly(@gain.ratio().plus(@loss.ratio().times(-1)))
}

// Every entry is exact and belongs there, none is missing, and none is repeated.
pub spec fn is_table_of(entries: [Change], species: [Species], reactions: [Reaction]) -> Bool {
  every entry in entries {
    reactions.get(entry.reaction) is some(one)
      and entry.is_exact(one.ingredients, one.products)
      and belongs_in_table(entry.species, species, one.ingredients, one.products)
  }
    and every at, one in reactions {
      every index: Size {
        if belongs_in_table(index, species, one.ingredients, one.products) {
          entries.any(entry => entry.reaction == at and entry.species == index)
        }
      }
    }
    and entries.strictly_sorted(
      (a, b) => a.reaction < b.reaction or (a.reaction == b.reaction and a.species < b.species)
    )
}

pub fn tabulate(species: [Species], reactions: [Reaction]) -> List<Change> {
  claim is_table_of(result, species, reactions)

  var entries = List<Change>()
  for index, one in reactions {
    // This invariant only makes the proof quicker.
    invariant is_table_of(entries, species, reactions[..index])

    entries.append(row(index, species, one.ingredients, one.products))
  }

  entries
}

// Returns the entries of the reaction whose index is `at`, in order of species.
fn row(at: Size, species: [Species], left: Side, right: Side) -> List<Change> {
  claim every change in result { change.reaction == at and change.is_exact(left, right) }

  // A solver would miss a change that's left out, and double one that's repeated.
  claim every index: Size {
    result.any(change => change.species == index) == belongs_in_table(index, species, left, right)
  }

  claim result.strictly_sorted((a, b) => a.species < b.species)

  taking_part(left, right).filter(index => is_changed(index, species, left, right)).map(index => {
    loss = amount_in(left, index)
    gain = amount_in(right, index)
    Change { reaction: at, species: index, loss, gain, net: gain.minus(loss) }
  })
}
