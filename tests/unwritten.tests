// `unwritten` lines: what they may list, and that they change nothing for a solver.

import /mechanism
import ./helpers { mistakes_in, read_lines, text_of, verdicts, warnings_in }
import ./unwritten_model { Listing }

test "unwritten amounts stay out of the table and the duplicates" {
  found = read_lines([
    "O3 + NO -> NO2",
    "O3 + NO -> NO2 + O2",
    "NO + O3 -> NO2",
    "unwritten O2",
    "unwritten O2",
  ])

  expect verdicts(found) == ["completed, 1 O2", "balanced", "completed, 1 O2"]
  expect warnings_in(found) == [
    "3:1: this is a likely duplicate of the reaction on line 2",
    "4:1: this is a duplicate of the reaction on line 2",
    "6:11: O2 is already listed as unwritten on line 5",
  ]

  oxygen = found.changes.filter(change => found.species[change.species].name == "O2")
  expect oxygen.map(change => change.reaction) == [1]
}

test "a label named unwritten lists nothing" {
  found = read_lines(["unwritten: O + O -> O2", "O3 + NO -> NO2"])
  expect found.reactions[0].label == "unwritten"
  expect verdicts(found) == ["balanced", "unbalanced"]
}

test "a name that can't be listed is refused, and I'm told why" {
  ambiguous = "so nobody could say which was left out"
  (list, expected) = each(
    ("O2, O3", "15: O3 can be made from O2, {ambiguous}"),
    ("O2, H2O, H2", "20: H2 can be made from O2 and H2O, {ambiguous}"),
    ("+O2, NO, +H2O, +H2", "27: H2 can be made from O2 and H2O, {ambiguous}"),
    ("O2, +O2", "16: O2 is already listed as unwritten on line 2, with a different sign"),
    ("-O2, O2", "16: O2 is already listed as unwritten on line 2, with a different sign"),
    ("-O2, + O2", "18: O2 is already listed as unwritten on line 2, with a different sign"),
    ("RO2", "11: RO2 is declared with `?`, so it can't be listed as unwritten"),
    ("N2", "11: N2 isn't declared, so it can't be listed as unwritten"),
    ("M", "11: M is built in, so it can't be listed as unwritten"),
    ("-hv", "12: hv is built in, so it can't be listed as unwritten"),
  )

  expect mistakes_in(text_of(["unwritten {list}"])) == ["2:{expected}"]
}

test "a name that a reaction uses is still undeclared" {
  expect mistakes_in(text_of(["N2 + O -> N2", "unwritten N2"]))
    == ["3:11: N2 isn't declared, so it can't be listed as unwritten"]
}

test "bad listings and clashing declarations are reported together, in order" {
  expect mistakes_in(text_of([
    "unwritten O2, N2", "species O2 = N2", "unwritten X, N2, X", "species X = O",
  ]))
    == [
      "2:15: N2 isn't declared, so it can't be listed as unwritten",
      "3:9: O2 is already declared on line 1, with a different formula",
      "4:11: X can be made from O2, so nobody could say which was left out",
      "4:14: N2 isn't declared, so it can't be listed as unwritten",
    ]
}

test "a bad listing is only reported once every line parses" {
  expect mistakes_in(text_of(["unwritten M", "unwritten"])) == ["3:10: expected a species"]
}

test "listing a name again with the same sign only gets a warning" {
  found = read_lines(["unwritten O2, +CO2", "unwritten +CO2, O2"])
  expect warnings_in(found) == [
    "3:12: CO2 is already listed as unwritten on line 2",
    "3:17: O2 is already listed as unwritten on line 2",
  ]

  expect found.warnings.all(one => one.kind == :repeated_species)
}

test "a list may come before the declarations, and doesn't affect the order of the species" {
  found = mechanism.read("unwritten H2O, O2\nspecies O2, OH, H2O\n")
  expect found.species.map(one => one.name) == ["O2", "OH", "H2O"]
  expect found.warnings.is_empty()
}

test "just the listings that the model refuses are mistakes" (listings: List<Listing>) {
  (_, repeats, mistakes) = unwritten_model.sort_out(listings)
  found = mechanism.read(
    unwritten_model.listing_lines(listings) + unwritten_model.declarations()
  ) catch unreadable {
    expect unreadable.mistakes.map(bad => bad.position.line - 1) == mistakes
    return
  }

  expect mistakes.is_empty()
  expect found.warnings.map(one => one.position.line - 1) == repeats
  expect found.warnings.all(one => one.kind == :repeated_species)
}
