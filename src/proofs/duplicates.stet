// Why reactions that differ only in the order of their terms, or in style, are found to be repeats.

part of duplicates

pub proof fn reorderings_are_found(
  found: [Duplicate],
  reactions: [Reaction],
  equations: [Equation],
  species: [Species],
) {
  require are_the_duplicates(found, reactions, species)
  require reaction.are_readings_of(reactions, equations, species)
  require catalog.has_distinct_names(species)
  claim has_every_reordering(found, equations)

  prove every later in 0..equations.size {
    every earlier in 0..later {
      if differ_only_in_order(equations[earlier], equations[later]) {
        are_same(reactions[earlier], reactions[later], species)
      }
    }
  } by {
    term_order_is_ignored(
      reactions[earlier],
      reactions[later],
      equations[earlier],
      equations[later],
      species,
    )
  }
}

proof fn term_order_is_ignored(
  first: Reaction,
  second: Reaction,
  a: Equation,
  b: Equation,
  species: [Species],
) {
  require first.is_reading_of(a, species), second.is_reading_of(b, species)
  require differ_only_in_order(a, b), catalog.has_distinct_names(species)
  claim are_same(first, second, species)

  prove every x: IndexedEquation {
    every y: IndexedEquation {
      if x.stands_for(a, species)
          and first.is_made_from(x)
          and y.stands_for(b, species)
          and second.is_made_from(y) {
        are_same(first, second, species)
      }
    }
  } by {
    // The ingredients are a reordering, so they add up to the same side.
    lookup_keeps_a_reordering(x.left, y.left, a.left, b.left, species)
    side.order_is_ignored(first.ingredients, second.ingredients, x.left, y.left)

    // The same goes for the products.
    lookup_keeps_a_reordering(x.right, y.right, a.right, b.right, species)

    // So they add up to the same side too.
    side.order_is_ignored(first.products, second.products, x.right, y.right)
  }
}

spec fn term_for(pair: (Str, Fraction), species: [Species]) -> Term {
  index = species.find_where(one => one.name == pair.0) else 0
  Term { species: Size.of(index) else 0, amount: pair.1 }
}

proof fn lookup_keeps_a_reordering(
  a: [Term],
  b: [Term],
  a_named: [syntax.Term],
  b_named: [syntax.Term],
  species: [Species],
) {
  require reaction.stand_for(a, a_named, species), reaction.stand_for(b, b_named, species)
  require is_permutation(names_and_amounts(a_named), names_and_amounts(b_named))
  require catalog.has_distinct_names(species)
  claim is_permutation(a, b)

  prove a == names_and_amounts(a_named).map(pair => term_for(pair, species))

  // The same goes for the other list.
  prove b == names_and_amounts(b_named).map(pair => term_for(pair, species))

  // Both lists come from their names by one function, so one is still a reordering of the other.
  permutation_map(
    names_and_amounts(a_named),
    names_and_amounts(b_named),
    pair => term_for(pair, species),
  )
}

// What holds of this module's `own` warnings holds of them all. That covers two styles of one
// reaction too, since only listed species have unwritten amounts.
pub proof fn repeats_stay_warned_of(
  own: [Warning],
  warnings: [Warning],
  reactions: [Reaction],
  listed: [Listed],
  species: [Species],
) {
  require warns_of_each_likely_duplicate(own, reactions, listed, species)
  require every one in own { warnings.has(one) }
  require every one in reactions { one.is_judged_rightly(listed, species) }
  claim warns_of_each_likely_duplicate(warnings, reactions, listed, species)
  claim warns_of_each_restyling(warnings, reactions)
}
