// Reads the text of an atmospheric reaction mechanism. README.md has the syntax.

import ./src/catalog { Catalog, Species }
import ./src/changes { Change }
import ./src/completion
import ./src/duplicates { Duplicate }
import ./src/formula
import ./src/raw_text
import ./src/reaction { Reaction }
import ./src/syntax { Unreadable }
import ./src/tidy
import ./src/unwritten { Listed, UnwrittenList }
import ./src/warning { Warning }

// Species and reactions refer to each other by their indexes in these lists.
pub data Mechanism {
  species: List<Species>,
  reactions: List<Reaction>,
  // The sparse table, in order of reaction and then of species.
  changes: List<Change>,
  // A duplicate is still in `reactions` and `changes`.
  duplicates: List<Duplicate>,
  // In the order of their positions.
  warnings: List<Warning>,
  // The text with even spacing and its amounts in one style, on the same lines.
  tidy: Text,
}

// Fails if any line can't be read, since a solver would run happily without that reaction.
export fn read(source: [u8]) -> Mechanism fails Unreadable {
  spec raw_lines = raw_text.split(source).lines

  // --- Refused and cut texts ---

  // A text is refused only for a line that doesn't parse, for declarations that clash, or for a
  // name that can't be listed as unwritten.
  claim succeeds
    == (syntax.parse(raw_lines) returns parsed
      and catalog.are_consistent(catalog.declarations_in(parsed))
      and unwritten.are_valid(unwritten.listings_in(parsed), catalog.declarations_in(parsed)))

  // The caller gets every mistake that the parser found.
  claim if syntax.parse(raw_lines) fails unreadable { fails unreadable }

  // A reaction was read up to its LF, or else there's a warning on its line.
  claim if succeeds {
    every one in result.reactions {
      raw_text.has_line_end(source, one.position.line)
        or result.warnings.any(
          found => found.kind == :missing_line_end and found.position.line == one.position.line
        )
    }
  }

  // --- Species ---

  // Each declared species is there, no name is there twice, and no formula is guessed.
  claim if succeeds and syntax.parse(raw_lines) returns parsed {
    catalog.are_as_declared(result.species, catalog.declarations_in(parsed))
  }

  // No species has deuterium or phosphorus unless its formula was written after an `=`.
  claim if succeeds and syntax.parse(raw_lines) returns parsed {
    every one in result.species {
      if formula.has_d_or_p(one.formula) {
        any declared in catalog.declarations_in(parsed) {
          declared.name.text == one.name and declared.is_written_out()
        }
      }
    }
  }

  // --- Reactions and their table ---

  // Every reaction of the text is returned as it was written, in order, and no other is.
  claim if succeeds and syntax.parse(raw_lines) returns parsed {
    reaction.are_readings_of(result.reactions, reaction.equations_in(parsed), result.species)
  }

  // No ingredient is missing from a rate law, even if it's on the right too.
  claim if succeeds and syntax.parse(raw_lines) returns parsed {
    every at, equation in reaction.equations_in(parsed) {
      result.reactions[at].keeps_ingredients_of(equation, result.species)
    }
  }

  // The table has one exact entry for each amount that a reaction changes, and no others.
  claim if succeeds {
    changes.is_table_of(result.changes, result.species, result.reactions)
  }

  // --- Verdicts ---

  // Each reaction has the right verdict, atom counts, unwritten amounts and assistants. So it's
  // completed whenever it can be, by just the species and signs that the text lists.
  claim if succeeds and syntax.parse(raw_lines) returns parsed {
    any listed: List<Listed> {
      unwritten.stand_for(listed, unwritten.listings_in(parsed), result.species)
        and every one in result.reactions { one.is_judged_rightly(listed, result.species) }
    }
  }

  // Whatever is listed, a completed reaction neither makes atoms nor loses them.
  claim if succeeds {
    every one in result.reactions {
      if one.balance is :completed {
        completion.balances_with(one.unwritten, result.species, one.ingredients, one.products)
      }
    }
  }

  // A chemist who only looks at the warnings misses no unbalanced reaction.
  claim if succeeds {
    reaction.warns_of_each_unbalanced(result.warnings, result.reactions)
  }

  // --- Duplicates and likely duplicates ---

  // Just the reactions that repeat an earlier one are duplicates, and each points to the first.
  claim if succeeds {
    duplicates.are_the_duplicates(result.duplicates, result.reactions, result.species)
  }

  // A reaction that's written again in another order never goes unreported.
  claim if succeeds and syntax.parse(raw_lines) returns parsed {
    duplicates.has_every_reordering(result.duplicates, reaction.equations_in(parsed))
  }

  // Each duplicate has a warning.
  claim if succeeds {
    every repeat in result.duplicates {
      warning.is_among(:duplicate, result.reactions[repeat.reaction].position, result.warnings)
    }
  }

  // Each likely duplicate has a warning, going by the species that the text lists as unwritten.
  claim if succeeds and syntax.parse(raw_lines) returns parsed {
    any listed: List<Listed> {
      unwritten.stand_for(listed, unwritten.listings_in(parsed), result.species)
        and duplicates.warns_of_each_likely_duplicate(
          result.warnings, result.reactions, listed, result.species,
        )
    }
  }

  // A reaction isn't counted twice in silence, whether or not it shows its unwritten products.
  claim if succeeds {
    duplicates.warns_of_each_restyling(result.warnings, result.reactions)
  }

  raw = raw_text.split(source)
  lines = syntax.parse(raw.lines)
  prove every one in catalog.declarations_in(lines) { one.guesses_no_d_or_p() }
  prove every one in reaction.equations_in(lines) {
    raw_text.has_line_end(source, one.position.line)
      or raw_text.stops_inside(source, one.position.line)
  }

  var warnings = List<Warning>()
  (declared, clashes) = Catalog.declared_in(lines, edit warnings)
  (unwritten_list, bad_listings) = UnwrittenList.listed_in(lines, declared, edit warnings)
  mistakes = (clashes + bad_listings).sorted_by(bad => (bad.position.line, bad.position.column))
  if not mistakes.is_empty() { fail Unreadable { mistakes } }

  var known = declared
  indexed = reaction.index_equations(lines, edit known, edit warnings)
  reactions = indexed.map(one => Reaction.of(one, known.species, unwritten_list))
  plain = duplicates.find(reactions, known.species)
  likely = duplicates.find_likely(plain, reactions, unwritten_list.listed, known.species)
  proof duplicates.reorderings_are_found(
    plain,
    reactions,
    reaction.equations_in(lines),
    known.species,
  )

  warnings.append(reaction.warnings_about(reactions))
  about_repeats = duplicates.warnings_about(plain, likely, reactions)
  warnings.extend(about_repeats)
  warnings.append(raw_text.warnings_about(raw))
  warnings.sort_by(found => (found.position.line, found.position.column))
  proof duplicates.repeats_stay_warned_of(
    about_repeats, warnings, reactions, unwritten_list.listed, known.species,
  )

  Mechanism {
    species: known.species,
    reactions,
    changes: changes.tabulate(known.species, reactions),
    duplicates: plain,
    warnings,
    tidy: tidy.write(lines),
  }
}
