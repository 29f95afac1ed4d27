// The species that any reaction may leave out.

import big { Integer }
import ./catalog { Catalog, Species }
import ./formula { Formula }
import ./span { Span }
import ./syntax { Line, Listing, Mistake, Sign }
import ./warning { Warning }

// `species` is an index into the mechanism's species.
pub data Listed { species: Size, sign: Sign }

// `span` has the formula of each listed species, in the same order.
pub type Unwritten { pub readonly listed: List<Listed>, pub readonly span: Span }

// Collects the listings, which apply to the whole text. The catalog has just what's declared.
pub fn Unwritten.listed_in(
  lines: [Line],
  declared: Catalog,
  edit warnings: List<Warning>,
) -> (Unwritten, List<Mistake>) {
  listings = lines.flat_map(line => if line.statement is :unwritten(found) { found } else { [] })
  var unwritten = Unwritten { listed: [], span: Span.new() }, firsts = Map<Text, Size>()
  var mistakes = List<Mistake>()
  for at, listing in listings {
    name = listing.name.text
    position = listing.name.position
    (index, atoms) = look_up(listing, declared) catch mistake {
      mistakes.push(mistake)
      continue
    }

    if firsts.get(name) is some(first) {
      message = "{name} is already listed as unwritten on line {listings[first].name.position.line}"
      if listings[first].sign == listing.sign {
        warnings.push(Warning { position, kind: :repeated_species, message })
      } else {
        mistakes.push(Mistake { position, message: "{message}, with a different sign" })
      }

      continue
    }

    firsts[name] = at
    if unwritten.span.amounts_for(span.vector_of(atoms)) is some(amounts) {
      parts = unwritten.names_in(amounts, declared.species).join(" and ")
      message = "{name} can be made from {parts}, so nobody could say which was left out"
      mistakes.push(Mistake { position, message })
    } else {
      unwritten.span.add(atoms)
      unwritten.listed.push(Listed { species: index, sign: listing.sign })
    }
  }

  (unwritten, mistakes)
}

// Returns the index and the formula of a listed name.
fn look_up(listing: Listing, declared: Catalog) -> (Size, Formula) fails Mistake {
  if catalog.is_built_in(listing.name.text) { fail refusal(listing, "is built in") }
  index = declared.find(listing.name.text) else fail refusal(listing, "isn't declared")
  atoms = declared.species[index].formula else fail refusal(listing, "is declared with `?`")
  (index, atoms)
}

fn refusal(listing: Listing, reason: Str) -> Mistake {
  message = "{listing.name.text} {reason}, so it can't be listed as unwritten"
  Mistake { position: listing.name.position, message }
}

// Returns the names of the listed species whose amounts aren't 0.
fn Unwritten.names_in(self, amounts: [Integer], species: [Species]) -> List<Text> {
  var names = List<Text>()
  for at, one in @listed {
    if not amounts[at].is_zero() { names.push(species[one.species].name) }
  }

  names
}
