import ./tests/helpers { mistakes_in, side_text, warnings_in }

test "a mechanism lists its species and reactions" {
  found = read("""
    species O3, O1D = O  # Declared before they're used.
    J1: O3 + hv -> O1D + O2 ; j = 3e-5

    HO2 + HO2 -> H2O2 + 0.25 O2 + 3/4 O2 ; A = 3e-13, E = -460
    species O2, HO2, H2O2

    """)

  expect found.species.map(species => species.name) == ["O3", "O1D", "O2", "HO2", "H2O2", "hv"]
  expect found.species[5].kind == :photon
  expect found.reactions.map(one => (one.label, one.position.line)) == [("J1", 2), ("", 4)]
  expect side_text(found, found.reactions[1].ingredients) == "2 HO2"
  expect side_text(found, found.reactions[1].products) == "1 H2O2 + 1 O2"
  expect found.reactions[1].rate.map(parameter => parameter.value) == [3e-13, -460.0]
  expect found.warnings.is_empty()
}

test "an empty text is an empty mechanism" {
  found = read(each("", "\n", "# nothing yet\n"))
  expect found.species.is_empty() and found.reactions.is_empty() and found.warnings.is_empty()
}

test "warnings come in the order of the text" {
  found = read("""
    R1: A -> B
    R1: B -> A ; k = 1
    species A = CH3OH, B = CH4O, A = CH4O

    """)

  expect warnings_in(found) == [
    "1:1: this reaction has no rate",
    "2:1: the label R1 is already used on line 1",
    "3:30: A is already declared on line 3",
  ]

  expect found.warnings.map(one => one.kind) == [:missing_rate, :repeated_label, :repeated_species]
}

fn Mechanism.table_lines(self) -> List<Text> {
  @changes.map(
    change => "{change.reaction} {@species[change.species].name} -{change.loss} +{change.gain} = {change.net}"
  )
}

fn Mechanism.assistant_names(self, reaction: Size) -> List<Text> {
  @reactions[reaction].assistants.map(index => @species[index].name)
}

test "the table has each gain and loss, in order of reaction and species" {
  found = read("species OH, HO2, CO\nCO + OH -> 1/3 HO2 + 0.25 OH\nHO2 -> 2 OH")
  expect found.table_lines() == [
    "0 OH -1 +0.25 = -0.75",
    "0 HO2 -0 +1/3 = 1/3",
    "0 CO -1 +0 = -1",
    "1 OH -0 +2 = 2",
    "1 HO2 -1 +0 = -1",
  ]

  expect found.assistant_names(0).is_empty()
  expect side_text(found, found.reactions[0].ingredients) == "1 CO + 1 OH"
}

test "a catalyst is an assistant, and stays an ingredient" {
  found = read("O1D + N2 -> O + " + each("N2", "0.1 N2 + 0.2 N2 + 0.7 N2"))
  expect found.assistant_names(0) == ["N2"]
  expect side_text(found, found.reactions[0].ingredients) == "1 O1D + 1 N2"
  expect found.table_lines() == ["0 O1D -1 +0 = -1", "0 O -0 +1 = 1"]
}

test "M and hv are never gained or lost" {
  found = read(each("A + M + hv -> B", "A + M + hv -> B + M", "A + M -> B + 2 M + hv"))
  expect found.assistant_names(0) == ["M", "hv"]
  expect found.table_lines() == ["0 A -1 +0 = -1", "0 B -0 +1 = 1"]
}
