// The result as a whole. Each rule's tests are in tests/, in the file for its topic.

import ./tests/helpers { side_text, warnings_in, with_species }

test "a mechanism lists its species and reactions" {
  found = read("""
    species O3, O1D = O  # Declared before they're used.
    J1: O3 + hv -> O1D + O2 ; j = 3e-5

    HO2 + HO2 -> H2O2 + 0.25 O2 + 3/4 O2 ; A = 3e-13, E = -460
    species O2, HO2, H2O2

    """)

  expect found.species.map(species => species.name) == ["O3", "O1D", "O2", "HO2", "H2O2", "hv"]
  expect found.species[5].kind == :photon
  expect found.reactions.map(one => (one.label, one.position.line)) == [("J1", 2), ("", 4)]
  expect side_text(found, found.reactions[1].ingredients) == "2 HO2"
  expect side_text(found, found.reactions[1].products) == "1 H2O2 + 1 O2"
  expect found.reactions[1].rate.map(parameter => parameter.value) == [3e-13, -460.0]
  expect found.warnings.is_empty()
}

test "an empty text is an empty mechanism" {
  found = read(each("", "\n", "# nothing yet\n"))
  expect found.species.is_empty() and found.reactions.is_empty() and found.warnings.is_empty()
}

test "warnings come in the order of the text" {
  found = read("""
    R1: A -> B
    R1: B -> A ; k = 1
    species A = CH3OH, B = CH4O, A = CH4O

    """)

  expect warnings_in(found) == [
    "1:1: this reaction has no rate",
    "2:1: the label R1 is already used on line 1",
    "3:30: A is already declared on line 3",
  ]

  expect found.warnings.map(one => one.kind) == [:missing_rate, :repeated_label, :repeated_species]
}

test "warnings at one position always come in the same order" {
  found = read(with_species("""
    R1: O3 + NO -> NO2 ; k = 1
    R1: O3 + NO -> NO2 + CO2
    R1: NO + O3 -> CO2 + NO2
    X -> NO
    unwritten O2, H2O, +CO2

    """))

  expect warnings_in(found) == [
    "3:1: the label R1 is already used on line 2",
    "3:1: this reaction has no rate",
    "3:1: atoms don't balance: C 0 -> 1",
    "3:1: this is a likely duplicate of the reaction on line 2",
    "4:1: the label R1 is already used on line 2",
    "4:1: this reaction has no rate",
    "4:1: atoms don't balance: C 0 -> 1",
    "4:1: this is a duplicate of the reaction on line 3",
    "5:1: X isn't declared, so its reactions are unchecked",
    "5:1: this reaction has no rate",
  ]
}
