// Finds the reactions that were written more than once.

part proofs/duplicates

import ./catalog { Species }
import ./fraction { Fraction }
import ./reaction { Reaction, Written }
import ./side { Side, Term }
import ./syntax { Equation }
import ./unwritten { Listed }
import ./warning { Warning, WarningKind }

// `original` is the first reaction with the same ingredients, and products apart from M and hv.
pub data Duplicate { reaction: Size, original: Size }

// Sides are `==` whatever their order. Labels, rates, and M and hv on the right play no part.
pub spec fn are_same(a: Reaction, b: Reaction, species: [Species]) -> Bool {
  a.ingredients == b.ingredients and every index: Size {
    a.products.get(index) == b.products.get(index)
      or species.get(index)?.kind is some(:third_body | :photon)
  }
}

spec fn Duplicate.is_right(self, reactions: [Reaction], species: [Species]) -> Bool {
  @original < @reaction < reactions.size
    and are_same(reactions[@original], reactions[@reaction], species)
    and every earlier in 0..@original {
      not are_same(reactions[earlier], reactions[@reaction], species)
    }
}

spec fn has_every_repeat(found: [Duplicate], reactions: [Reaction], species: [Species]) -> Bool {
  every later in 0..reactions.size {
    every earlier in 0..later {
      if are_same(reactions[earlier], reactions[later], species) {
        found.any(one => one.reaction == later)
      }
    }
  }
}

// Each repeat is listed once, in order, and nothing else is.
pub spec fn are_the_duplicates(
  found: [Duplicate],
  reactions: [Reaction],
  species: [Species],
) -> Bool {
  every one in found { one.is_right(reactions, species) }
    and has_every_repeat(found, reactions, species)
    and found.strictly_sorted((a, b) => a.reaction < b.reaction)
}

spec fn names_and_amounts(terms: [syntax.Term]) -> [(Str, Fraction)] {
  terms.map(term => (term.name.text, term.amount))
}

spec fn differ_only_in_order(a: Equation, b: Equation) -> Bool {
  is_permutation(names_and_amounts(a.left), names_and_amounts(b.left))
    and is_permutation(names_and_amounts(a.right), names_and_amounts(b.right))
}

pub spec fn has_every_reordering(found: [Duplicate], equations: [Equation]) -> Bool {
  every later in 0..equations.size {
    every earlier in 0..later {
      if differ_only_in_order(equations[earlier], equations[later]) {
        found.any(one => one.reaction == later)
      }
    }
  }
}

// Like `are_same`, but listed products play no part either, and an open reaction is like no other.
spec fn are_alike(a: Reaction, b: Reaction, listed: [Listed], species: [Species]) -> Bool {
  a.balance is not :open
    and b.balance is not :open
    and a.ingredients == b.ingredients
    and every index: Size {
      a.products.get(index) == b.products.get(index)
        or species.get(index)?.kind is some(:third_body | :photon)
        or listed.any(one => one.species == index)
    }
}

spec fn is_called_a_repeat(one: Reaction, warnings: [Warning]) -> Bool {
  warning.is_among(:duplicate, one.position, warnings)
    or warning.is_among(:likely_duplicate, one.position, warnings)
}

pub spec fn warns_of_each_likeness(
  warnings: [Warning],
  reactions: [Reaction],
  listed: [Listed],
  species: [Species],
) -> Bool {
  every later in 0..reactions.size {
    every earlier in 0..later {
      if are_alike(reactions[earlier], reactions[later], listed, species) {
        is_called_a_repeat(reactions[later], warnings)
      }
    }
  }
}

// Each product that one of them shows and the other doesn't is among their unwritten amounts.
spec fn differ_only_in_style(a: Reaction, b: Reaction) -> Bool {
  a.ingredients == b.ingredients and every index: Size {
    a.products.get(index) == b.products.get(index)
      or a.unwritten.has(index)
      or b.unwritten.has(index)
  }
}

pub spec fn warns_of_each_restyling(warnings: [Warning], reactions: [Reaction]) -> Bool {
  every later, b in reactions {
    every a in reactions[..later] {
      if a.balance is not :open and b.balance is not :open and differ_only_in_style(a, b) {
        is_called_a_repeat(b, warnings)
      }
    }
  }
}

pub fn find(reactions: [Reaction], species: [Species]) -> List<Duplicate> {
  claim are_the_duplicates(result, reactions, species)

  keys = reactions.map(
    one => (
      side.sorted_terms(one.ingredients),
      side.sorted_terms(chemicals_in(one.products, species)),
    )
  )
  prove every i in 0..keys.size {
    every j in 0..keys.size {
      (keys[i] == keys[j]) == are_same(reactions[i], reactions[j], species)
    }
  } by {
    side.sorted_terms_identify(
      reactions[i].ingredients,
      reactions[j].ingredients,
      keys[i].0,
      keys[j].0,
    )

    // The same goes for the products.
    side.sorted_terms_identify(
      chemicals_in(reactions[i].products, species),
      chemicals_in(reactions[j].products, species),
      keys[i].1,
      keys[j].1,
    )
  }

  repeats_in(keys)
}

// M and hv are never gained, so a solver does the same whether or not they're written as products.
fn chemicals_in(products: Side, species: [Species]) -> Side {
  claim every index: Size {
    result.get(index)
      == if species.get(index)?.kind is some(:third_body | :photon) {
        none
      } else {
        products.get(index)
      }
  }

  products.filter((index, _) => species[index].kind == :chemical)
}

// Warns of each duplicate, and of each other reaction that's like an earlier one.
pub fn warnings_about(
  found: [Duplicate],
  reactions: [Reaction],
  listed: [Listed],
  species: [Species],
) -> List<Warning> {
  proved require are_the_duplicates(found, reactions, species)
  claim every one in found {
    warning.is_among(:duplicate, reactions[one.reaction].position, result)
  }

  claim warns_of_each_likeness(result, reactions, listed, species)

  certain = found.map(one => one.warning(:duplicate, "a duplicate", reactions))

  // With nothing listed, only duplicates are alike.
  if listed.is_empty() { return certain }

  reported = Set.of(found.map(one => one.reaction))
  likely = find_alike(reactions, listed, species).filter(one => not reported.has(one.reaction))
  certain + likely.map(one => one.warning(:likely_duplicate, "a likely duplicate", reactions))
}

fn Duplicate.warning(self, kind: WarningKind, what: Str, reactions: [Reaction]) -> Warning {
  message = "this is {what} of the reaction on line {reactions[@original].position.line}"
  Warning { position: reactions[@reaction].position, kind, message }
}

// Pairs each reaction that's like an earlier one with the first of those.
fn find_alike(reactions: [Reaction], listed: [Listed], species: [Species]) -> List<Duplicate> {
  claim every one in result { one.original < one.reaction < reactions.size }
  claim every later in 0..reactions.size {
    every earlier in 0..later {
      if are_alike(reactions[earlier], reactions[later], listed, species) {
        result.any(one => one.reaction == later)
      }
    }
  }

  products = reactions.map(one => unlisted_in(chemicals_in(one.products, species), listed))
  keys = List.filled_by(
    reactions.size,
    at => (
      side.sorted_terms(reactions[at].ingredients),
      side.sorted_terms(products[at]),
      reactions[at].balance is :open,
    ),
  )
  prove every i in 0..keys.size {
    every j in 0..keys.size {
      if are_alike(reactions[i], reactions[j], listed, species) { keys[i] == keys[j] }
    }
  } by {
    side.sorted_terms_identify(
      reactions[i].ingredients,
      reactions[j].ingredients,
      keys[i].0,
      keys[j].0,
    )
    side.sorted_terms_identify(products[i], products[j], keys[i].1, keys[j].1)
  }

  // An open reaction's key only matches another's, as those of `-> CO2` and `-> H2O` may.
  repeats_in(keys).filter(one => reactions[one.reaction].balance is not :open)
}

fn unlisted_in(products: Side, listed: [Listed]) -> Side {
  claim every index: Size {
    result.get(index)
      == if listed.any(one => one.species == index) { none } else { products.get(index) }
  }

  products.filter((index, _) => not listed.any(one => one.species == index))
}

fn repeats_in<K: Key + Copy>(keys: [K]) -> List<Duplicate> {
  claim every one in result {
    one.original < one.reaction < keys.size
      and keys[one.original] == keys[one.reaction]
      and every earlier in 0..one.original { keys[earlier] != keys[one.reaction] }
  }

  claim every later in 0..keys.size {
    every earlier in 0..later {
      if keys[earlier] == keys[later] { result.any(one => one.reaction == later) }
    }
  }

  claim result.strictly_sorted((a, b) => a.reaction < b.reaction)

  var originals = Map<K, Size>(), found = List<Duplicate>()
  for index, key in keys {
    invariant every seen, first in originals {
      first < index and keys[first] == seen and every earlier in 0..first { keys[earlier] != seen }
    }

    if originals.get(key) is some(original) {
      found.push(Duplicate { reaction: index, original })
    } else {
      originals[key] = index
    }
  }

  found
}
