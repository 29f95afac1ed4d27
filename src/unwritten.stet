// The species that any reaction may leave out.

part proofs/unwritten

import ./catalog { Catalog, Species }
import ./formula { Formula }
import ./span { Span }
import ./syntax { Declaration, Line, Listing, Mistake, Sign }
import ./warning { Warning }

// `species` is an index into the mechanism's species.
pub data Listed { species: Size, sign: Sign }

// The species on all of a text's `unwritten` lines. `span` has their formulas, in the same order.
pub type UnwrittenList { pub readonly listed: List<Listed>, pub readonly span: Span }
  claim @listed.size == @span.formulas.size and are_distinct(@listed)

pub spec fn are_distinct(listed: [Listed]) -> Bool {
  every later in 0..listed.size {
    every earlier in 0..later { listed[earlier].species != listed[later].species }
  }
}

pub spec fn UnwrittenList.has_formulas_of(self, species: [Species]) -> Bool {
  @listed.size == @span.formulas.size and every at, one in @listed {
    one.species < species.size and species[one.species].formula == @span.formulas[at]
  }
}

pub spec fn listings_in(lines: [Line]) -> [Listing] {
  lines.flat_map(line => if line.statement is :unwritten(listings) { listings } else { [] })
}

// This is none for a name that's undeclared, as M and hv are, or is declared with `?`.
spec fn formula_of(name: Str, declarations: [Declaration]) -> Formula? {
  declared = declarations.first_where(one => one.name.text == name) else return none
  declared.formula
}

// The formula of each name that's listed, once.
spec fn formulas_of(listings: [Listing], declarations: [Declaration]) -> [Formula] {
  last = listings.last() else return []
  earlier = listings[..listings.size - 1]
  before = formulas_of(earlier, declarations)
  if earlier.any(one => one.name.text == last.name.text) { return before }
  if formula_of(last.name.text, declarations) is some(atoms) { before + [atoms] } else { before }
}

spec fn may_follow(listing: Listing, earlier: [Listing], declarations: [Declaration]) -> Bool {
  atoms = formula_of(listing.name.text, declarations) else return false
  if earlier.any(one => one.name.text == listing.name.text) {
    every one in earlier {
      if one.name.text == listing.name.text { one.sign == listing.sign }
    }
  } else {
    not span.can_be_made(atoms, formulas_of(earlier, declarations))
  }
}

// Each name has a formula and one sign, and can't be made from those that were listed before it.
pub spec fn are_valid(listings: [Listing], declarations: [Declaration]) -> Bool {
  last = listings.last() else return true
  earlier = listings[..listings.size - 1]
  are_valid(earlier, declarations) and may_follow(last, earlier, declarations)
}

spec fn Listed.stands_for(self, listing: Listing, species: [Species]) -> Bool {
  @species < species.size and species[@species].name == listing.name.text and @sign == listing.sign
}

// The species and signs are the text's, with an index in place of each name.
pub spec fn stand_for(listed: [Listed], listings: [Listing], species: [Species]) -> Bool {
  every one in listed { listings.any(listing => one.stands_for(listing, species)) }
    and every listing in listings { listed.any(one => one.stands_for(listing, species)) }
}

pub spec fn is_catalog_of(declared: Catalog, declarations: [Declaration]) -> Bool {
  opaque
  catalog.are_consistent(declarations) and catalog.are_as_declared(declared.species, declarations)
}

// Collects the listings, which apply to the whole text. The catalog has just what's declared.
pub fn UnwrittenList.listed_in(
  lines: [Line],
  declared: Catalog,
  edit warnings: List<Warning>,
) -> (UnwrittenList, List<Mistake>) {
  spec declarations = catalog.declarations_in(lines)
  claim result.0.has_formulas_of(declared.species)
  claim if result.1.is_empty() {
    stand_for(result.0.listed, listings_in(lines), declared.species)
  }

  claim if is_catalog_of(declared, declarations) {
    result.1.is_empty() == are_valid(listings_in(lines), declarations)
  }

  listings = lines.flat_map(line => if line.statement is :unwritten(found) { found } else { [] })
  var list = UnwrittenList { listed: [], span: Span.new() }, firsts = Map<Text, Size>()
  var mistakes = List<Mistake>()
  for at, listing in listings {
    invariant every one in list.listed { firsts.has(declared.species[one.species].name) }
    invariant every key, first in firsts { first < at and listings[first].name.text == key }
    invariant if mistakes.is_empty() { stand_for(list.listed, listings[..at], declared.species) }
    invariant if is_catalog_of(declared, declarations) {
      mistakes.is_empty() == are_valid(listings[..at], declarations)
    }

    invariant if is_catalog_of(declared, declarations) and mistakes.is_empty() {
      list.span.formulas == formulas_of(listings[..at], declarations)
    }

    proof catalog_has_formula(declared, declarations, listing.name.text)
    name = listing.name.text
    position = listing.name.position
    (index, atoms) = look_up(listing, declared) catch mistake {
      mistakes.push(mistake)
      continue
    }

    if firsts.get(name) is some(first) {
      message = "{name} is already listed as unwritten on line {listings[first].name.position.line}"
      if listings[first].sign == listing.sign {
        warnings.push(Warning { position, kind: :repeated_species, message })
      } else {
        mistakes.push(Mistake { position, message: "{message}, with a different sign" })
      }

      continue
    }

    prove if is_catalog_of(declared, declarations) and mistakes.is_empty() {
      may_follow(listing, listings[..at], declarations)
        == not span.can_be_made(atoms, list.span.formulas)
    } by {
      if formula_of(name, declarations) is some(same) {
        span.equal_formulas_make_alike(
          atoms,
          list.span.formulas,
          same,
          formulas_of(listings[..at], declarations),
        )
      }
    }

    firsts[name] = at
    if list.span.parts_of(atoms) is some(parts) {
      names = parts.map(part => declared.species[list.listed[part].species].name).join(" and ")
      message = "{name} can be made from {names}, so nobody could say which was left out"
      mistakes.push(Mistake { position, message })
    } else {
      list.add(Listed { species: index, sign: listing.sign }, atoms)
    }
  }

  (list, mistakes)
}

fn UnwrittenList.add(edit self, one: Listed, atoms: Formula) {
  proved require every other in @listed { other.species != one.species }
  claim @listed == old @listed + [one] and identical(@span.formulas, old @span.formulas + [atoms])

  @span.add(atoms)
  @listed.push(one)
}

spec fn formula_in(declared: Catalog, name: Str) -> Formula? {
  if catalog.is_built_in(name) { return none }
  found = declared.species.first_where(one => one.name == name) else return none
  found.formula
}

// Returns the index and the formula of a listed name.
fn look_up(listing: Listing, declared: Catalog) -> (Size, Formula) fails Mistake {
  claim succeeds == (formula_in(declared, listing.name.text) is not none)
  claim if succeeds {
    result.0 < declared.species.size
      and declared.species[result.0].name == listing.name.text
      and declared.species[result.0].formula == result.1
      and formula_in(declared, listing.name.text) == result.1
  }

  if catalog.is_built_in(listing.name.text) { fail refusal(listing, "is built in") }
  index = declared.find(listing.name.text) else fail refusal(listing, "isn't declared")
  atoms = declared.species[index].formula else fail refusal(listing, "is declared with `?`")
  (index, atoms)
}

fn refusal(listing: Listing, reason: Str) -> Mistake {
  message = "{listing.name.text} {reason}, so it can't be listed as unwritten"
  Mistake { position: listing.name.position, message }
}
