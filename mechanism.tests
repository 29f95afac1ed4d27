import ./tests/helpers { mistakes_in, side_text, warnings_in }

test "a mechanism lists its species and reactions" {
  found = read("""
    species O3, O1D = O  # Declared before they're used.
    J1: O3 + hv -> O1D + O2 ; j = 3e-5

    HO2 + HO2 -> H2O2 + 0.25 O2 + 3/4 O2 ; A = 3e-13, E = -460
    species O2, HO2, H2O2

    """)

  expect found.species.map(species => species.name) == ["O3", "O1D", "O2", "HO2", "H2O2", "hv"]
  expect found.species[5].kind == :photon
  expect found.reactions.map(one => (one.label, one.position.line)) == [("J1", 2), ("", 4)]
  expect side_text(found, found.reactions[1].ingredients) == "2 HO2"
  expect side_text(found, found.reactions[1].products) == "1 H2O2 + 1 O2"
  expect found.reactions[1].rate.map(parameter => parameter.value) == [3e-13, -460.0]
  expect found.warnings.is_empty()
}

test "an empty text is an empty mechanism" {
  found = read(each("", "\n", "# nothing yet\n"))
  expect found.species.is_empty() and found.reactions.is_empty() and found.warnings.is_empty()
}

test "warnings come in the order of the text" {
  found = read("""
    R1: A -> B
    R1: B -> A ; k = 1
    species A = CH3OH, B = CH4O, A = CH4O

    """)

  expect warnings_in(found) == [
    "1:1: this reaction has no rate",
    "2:1: the label R1 is already used on line 1",
    "3:30: A is already declared on line 3",
  ]

  expect found.warnings.map(one => one.kind) == [:missing_rate, :repeated_label, :repeated_species]
}

fn Mechanism.table_lines(self) -> List<Text> {
  @changes.map(
    change => "{change.reaction} {@species[change.species].name} -{change.loss} +{change.gain} = {change.net}"
  )
}

fn Mechanism.assistant_names(self, reaction: Size) -> List<Text> {
  @reactions[reaction].assistants.map(index => @species[index].name)
}

test "the table has each gain and loss, in order of reaction and species" {
  found = read("species OH, HO2, CO\nCO + OH -> 1/3 HO2 + 0.25 OH\nHO2 -> 2 OH")
  expect found.table_lines() == [
    "0 OH -1 +0.25 = -0.75",
    "0 HO2 -0 +1/3 = 1/3",
    "0 CO -1 +0 = -1",
    "1 OH -0 +2 = 2",
    "1 HO2 -1 +0 = -1",
  ]

  expect found.assistant_names(0).is_empty()
  expect side_text(found, found.reactions[0].ingredients) == "1 CO + 1 OH"
}

test "a catalyst is an assistant, and stays an ingredient" {
  found = read("O1D + N2 -> O + " + each("N2", "0.1 N2 + 0.2 N2 + 0.7 N2"))
  expect found.assistant_names(0) == ["N2"]
  expect side_text(found, found.reactions[0].ingredients) == "1 O1D + 1 N2"
  expect found.table_lines() == ["0 O1D -1 +0 = -1", "0 O -0 +1 = 1"]
}

test "M and hv are never gained or lost" {
  found = read(each("A + M + hv -> B", "A + M + hv -> B + M", "A + M -> B + 2 M + hv"))
  expect found.assistant_names(0) == ["M", "hv"]
  expect found.table_lines() == ["0 A -1 +0 = -1", "0 B -0 +1 = 1"]
}

test "atoms are counted on each side, in exact fractions" {
  found =
    read("species O3, O2, CH4\nCH4 + 1/3 O3 + hv + M -> 0.1 O2 + 0.2 O2 + 0.2 O2 + CH4 ; k = 1\n")
  expect found.reactions[0].balance == :balanced
  expect found.reactions[0].atoms.map(count => "{count.element} {count.left} {count.right}")
    == ["C 1 1", "H 4 4", "O 1 1"]
  expect found.warnings.is_empty()
}

test "the smallest difference is unbalanced" {
  found = read("species O, O3\nO -> 0.3333333333333333333333333 O3 ; k = 1\n")
  expect found.reactions[0].balance == :unbalanced
  expect warnings_in(found) == ["2:1: atoms don't balance: O 1 -> 0.9999999999999999999999999"]
}

test "an element on only one side is unbalanced, even if the atoms are as many" {
  found = read("species CO, NO\nCO -> NO ; k = 1\nhv -> NO ; k = 1\nCO + M -> ; k = 1\n")
  expect warnings_in(found) == [
    "2:1: atoms don't balance: C 1 -> 0, N 0 -> 1",
    "3:1: atoms don't balance: N 0 -> 1, O 0 -> 1",
    "4:1: atoms don't balance: C 1 -> 0, O 1 -> 0",
  ]
}

test "an unspecified formula makes a reaction unchecked, wherever it stands" {
  equation = each("X -> NO", "NO -> NO + X", "NO + X -> NO + X", "X -> X")
  found = read("species NO{each(", X = ?", "")}\n{equation} ; k = 1\nNO -> NO ; k = 1\n")
  expect found.reactions.map(one => one.balance) == [:unchecked, :balanced]
  expect found.reactions[0].atoms.is_empty()
  expect found.warnings.all(one => one.kind == :undeclared_species)
}

test "the same reaction is a duplicate however it's written" {
  again = each(
    "B + 2 A -> 1/3 D + 0.5 C ; k = 1",
    "A + B + A -> 2/6 D + .50 C ; k = 1",
    "other: 2A+B->0.2C+1/3D+0.3C ; j = 2",
  )

  found = read("2 A + B -> 0.5 C + 1/3 D ; k = 1\n{again}\nspecies A = ?, B = ?, C = ?, D = ?\n")
  expect found.duplicates == [Duplicate { reaction: 1, original: 0 }]
  expect warnings_in(found) == ["2:1: this is a duplicate of the reaction on line 1"]
  expect found.changes.count(change => change.reaction == 1) == 4
}

test "reactions with the same net effect or the same species aren't duplicates" {
  other = each(
    "C -> A + B",
    "A -> B + C",
    "2 A + 2 B -> 2 C",
    "A + B -> 1.00000000000000000000001 C",
    "A + B + M -> C + M",
    "A + B + hv -> C",
    "A + B + D -> C + D",
    "a + B -> C",
  )

  expect read("A + B -> C\n{other}").duplicates.is_empty()
}

test "every repeat points to the first" {
  expect read("X -> Y\nA + B ->\nB + A ->\nX -> Y\nA + B ->").duplicates == [
    Duplicate { reaction: 2, original: 1 },
    Duplicate { reaction: 3, original: 0 },
    Duplicate { reaction: 4, original: 1 },
  ]
}

test "a reaction is a duplicate whether or not its third body is written on the right" {
  found = read("""
    species O, O2, O3
    O + O2 + M -> O3 ; k = 1
    M + O2 + O -> M + O3 ; k = 2
    O + O2 -> O3 ; k = 3

    """)

  expect warnings_in(found) == ["3:1: this is a duplicate of the reaction on line 2"]
  expect side_text(found, found.reactions[1].products) == "1 M + 1 O3"
  expect found.changes.map(change => change.reaction) == [0, 0, 0, 1, 1, 1, 2, 2, 2]
}

test "M and hv on the right make no difference, in any amount" {
  expect read("A + hv -> B + hv\nA -> B\nA + hv -> B\nA -> B + 2 M\nA -> hv + B").duplicates == [
    Duplicate { reaction: 2, original: 0 },
    Duplicate { reaction: 3, original: 1 },
    Duplicate { reaction: 4, original: 1 },
  ]
}

test "another assistant on the right makes a difference, and so does M on the left" {
  found = read("A + N2 -> B\nA + N2 -> B + N2\nA + M -> B + M\nA + 2 M -> B + M")
  expect found.duplicates.is_empty()
}
