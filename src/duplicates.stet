// Finds the reactions that were written more than once.

part proofs/duplicates

import ./catalog { Species }
import ./fraction { Fraction }
import ./reaction { Reaction, IndexedEquation }
import ./side { Side, Term }
import ./syntax { Equation }
import ./unwritten { Listed }
import ./warning { Warning, WarningKind }

// `original` is the first reaction with the same ingredients, and products apart from M and hv.
pub data Duplicate { reaction: Size, original: Size }

// It isn't a duplicate, but its products differ from `original`'s only in M, hv and the species
// that are listed as unwritten. `original` is the first such reaction, and neither is open.
pub data LikelyDuplicate { reaction: Size, original: Size }

// A reaction's ingredients and the products that are compared, in a form that a Map can look up.
type SortedSides = (List<Term>, List<Term>)

// The key at index `later` is equal to the one at `first`, and to none before that.
data Repeat { later: Size, first: Size }

// Sides are `==` whatever their order. Labels, rates, and M and hv on the right play no part.
pub spec fn are_same(a: Reaction, b: Reaction, species: [Species]) -> Bool {
  a.ingredients == b.ingredients and every index: Size {
    a.products.get(index) == b.products.get(index)
      or species.get(index)?.kind is some(:third_body | :photon)
  }
}

spec fn Duplicate.is_right(self, reactions: [Reaction], species: [Species]) -> Bool {
  @original < @reaction < reactions.size
    and are_same(reactions[@original], reactions[@reaction], species)
    and every earlier in 0..@original {
      not are_same(reactions[earlier], reactions[@reaction], species)
    }
}

spec fn has_every_repeat(found: [Duplicate], reactions: [Reaction], species: [Species]) -> Bool {
  every later in 0..reactions.size {
    every earlier in 0..later {
      if are_same(reactions[earlier], reactions[later], species) {
        found.any(one => one.reaction == later)
      }
    }
  }
}

// Each repeat is listed once, in order, and nothing else is.
pub spec fn are_the_duplicates(
  found: [Duplicate],
  reactions: [Reaction],
  species: [Species],
) -> Bool {
  every one in found { one.is_right(reactions, species) }
    and has_every_repeat(found, reactions, species)
    and found.strictly_sorted((a, b) => a.reaction < b.reaction)
}

spec fn names_and_amounts(terms: [syntax.Term]) -> [(Str, Fraction)] {
  terms.map(term => (term.name.text, term.amount))
}

spec fn differ_only_in_order(a: Equation, b: Equation) -> Bool {
  is_permutation(names_and_amounts(a.left), names_and_amounts(b.left))
    and is_permutation(names_and_amounts(a.right), names_and_amounts(b.right))
}

pub spec fn has_every_reordering(found: [Duplicate], equations: [Equation]) -> Bool {
  every later in 0..equations.size {
    every earlier in 0..later {
      if differ_only_in_order(equations[earlier], equations[later]) {
        found.any(one => one.reaction == later)
      }
    }
  }
}

// Like `are_same`, but listed products play no part either, and an open reaction matches no other.
spec fn are_likely_same(a: Reaction, b: Reaction, listed: [Listed], species: [Species]) -> Bool {
  a.balance is not :open
    and b.balance is not :open
    and a.ingredients == b.ingredients
    and every index: Size {
      a.products.get(index) == b.products.get(index)
        or species.get(index)?.kind is some(:third_body | :photon)
        or listed.any(one => one.species == index)
    }
}

spec fn is_called_a_repeat(one: Reaction, warnings: [Warning]) -> Bool {
  warning.is_among(:duplicate, one.position, warnings)
    or warning.is_among(:likely_duplicate, one.position, warnings)
}

pub spec fn warns_of_each_likely_duplicate(
  warnings: [Warning],
  reactions: [Reaction],
  listed: [Listed],
  species: [Species],
) -> Bool {
  every later in 0..reactions.size {
    every earlier in 0..later {
      if are_likely_same(reactions[earlier], reactions[later], listed, species) {
        is_called_a_repeat(reactions[later], warnings)
      }
    }
  }
}

// Each product that one of them shows and the other doesn't is among their unwritten amounts.
spec fn differ_only_in_style(a: Reaction, b: Reaction) -> Bool {
  a.ingredients == b.ingredients and every index: Size {
    a.products.get(index) == b.products.get(index)
      or a.unwritten.has(index)
      or b.unwritten.has(index)
  }
}

pub spec fn warns_of_each_restyling(warnings: [Warning], reactions: [Reaction]) -> Bool {
  every later, b in reactions {
    every a in reactions[..later] {
      if a.balance is not :open and b.balance is not :open and differ_only_in_style(a, b) {
        is_called_a_repeat(b, warnings)
      }
    }
  }
}

pub fn find(reactions: [Reaction], species: [Species]) -> List<Duplicate> {
  claim are_the_duplicates(result, reactions, species)

  repeats_in(keys_of(reactions, [], species), _ => true)
    .map(one => Duplicate { reaction: one.later, original: one.first })
}

// `found` are the duplicates, which aren't reported again.
pub fn find_likely(
  found: [Duplicate],
  reactions: [Reaction],
  listed: [Listed],
  species: [Species],
) -> List<LikelyDuplicate> {
  proved require are_the_duplicates(found, reactions, species)
  claim every one in result { one.original < one.reaction < reactions.size }
  claim every later in 0..reactions.size {
    every earlier in 0..later {
      if are_likely_same(reactions[earlier], reactions[later], listed, species) {
        found.any(one => one.reaction == later) or result.any(one => one.reaction == later)
      }
    }
  }

  // With nothing listed, the search would only find duplicates again.
  if listed.is_empty() { return [] }

  reported = Set.of(found.map(one => one.reaction))
  repeats_in(keys_of(reactions, listed, species), at => reactions[at].balance is not :open)
    .filter(one => not reported.has(one.later))
    .map(one => LikelyDuplicate { reaction: one.later, original: one.first })
}

pub fn warnings_about(
  found: [Duplicate],
  likely: [LikelyDuplicate],
  reactions: [Reaction],
) -> List<Warning> {
  claim every one in found {
    warning.is_among(:duplicate, reactions[one.reaction].position, result)
  }

  claim every one in likely {
    warning.is_among(:likely_duplicate, reactions[one.reaction].position, result)
  }

  of_duplicates = found.map(
    one => warning_of(:duplicate, "a duplicate", reactions[one.reaction], reactions[one.original])
  )

  of_likely = likely.map(
    one => warning_of(
      :likely_duplicate,
      "a likely duplicate",
      reactions[one.reaction],
      reactions[one.original],
    )
  )

  of_duplicates + of_likely
}

fn warning_of(kind: WarningKind, what: Str, repeat: Reaction, original: Reaction) -> Warning {
  message = "this is {what} of the reaction on line {original.position.line}"
  Warning { position: repeat.position, kind, message }
}

spec fn plays_no_part(product: Size, ignored: [Listed], species: [Species]) -> Bool {
  species.get(product)?.kind is some(:third_body | :photon)
    or ignored.any(one => one.species == product)
}

spec fn match_apart_from(ignored: [Listed], a: Reaction, b: Reaction, species: [Species]) -> Bool {
  a.ingredients == b.ingredients and every index: Size {
    a.products.get(index) == b.products.get(index) or plays_no_part(index, ignored, species)
  }
}

// Returns a key for each reaction. Two are equal just when their reactions match.
fn keys_of(reactions: [Reaction], ignored: [Listed], species: [Species]) -> List<SortedSides> {
  claim result.size == reactions.size
  claim every i in 0..result.size {
    every j in 0..result.size {
      (result[i] == result[j]) == match_apart_from(ignored, reactions[i], reactions[j], species)
    }
  }

  keys = reactions.map(
    one => (
      side.sorted_terms(one.ingredients),
      side.sorted_terms(compared_products(one, ignored, species)),
    )
  )
  prove every i in 0..keys.size {
    every j in 0..keys.size {
      (keys[i] == keys[j]) == match_apart_from(ignored, reactions[i], reactions[j], species)
    }
  } by {
    side.sorted_terms_identify(
      reactions[i].ingredients,
      reactions[j].ingredients,
      keys[i].0,
      keys[j].0,
    )
    side.sorted_terms_identify(
      compared_products(reactions[i], ignored, species),
      compared_products(reactions[j], ignored, species),
      keys[i].1,
      keys[j].1,
    )
  }

  keys
}

// M and hv are never gained, so a solver does the same whether or not they're written as products.
fn compared_products(one: Reaction, ignored: [Listed], species: [Species]) -> Side {
  claim every index: Size {
    result.get(index)
      == if plays_no_part(index, ignored, species) { none } else { one.products.get(index) }
  }

  one.products.filter(
    (index, _) => species[index].kind == :chemical and ignored.all(other => other.species != index)
  )
}

// Searches just the keys at whose indexes `is_compared` is true.
fn repeats_in(keys: [SortedSides], is_compared: pure fn(Size) -> Bool) -> List<Repeat> {
  claim every one in result {
    one.first < one.later < keys.size
      and keys[one.first] == keys[one.later]
      and every earlier in 0..one.first {
        not is_compared(earlier) or keys[earlier] != keys[one.later]
      }
  }

  claim every later in 0..keys.size {
    every earlier in 0..later {
      if is_compared(earlier) and is_compared(later) and keys[earlier] == keys[later] {
        result.any(one => one.later == later)
      }
    }
  }

  claim result.strictly_sorted((a, b) => a.later < b.later)

  var firsts = Map<SortedSides, Size>(), found = List<Repeat>()
  for index, key in keys {
    invariant every done in 0..index {
      if is_compared(done) { firsts.has(keys[done]) }
    }

    invariant every seen, first in firsts {
      first < index
        and keys[first] == seen
        and every earlier in 0..first { not is_compared(earlier) or keys[earlier] != seen }
    }

    if not is_compared(index) { continue }
    if firsts.get(key) is some(first) {
      found.push(Repeat { later: index, first })
    } else {
      firsts[key] = index
    }
  }

  found
}
