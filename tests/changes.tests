// The table of gains and losses, and the assistants that it leaves out.

import /mechanism { Mechanism }
import ./helpers { side_text }

fn table_lines(found: Mechanism) -> List<Text> {
  found.changes.map(
    one => "{one.reaction} {found.species[one.species].name} -{one.loss} +{one.gain} = {one.net}"
  )
}

fn assistant_names(found: Mechanism, reaction: Size) -> List<Text> {
  found.reactions[reaction].assistants.map(index => found.species[index].name)
}

test "the table has each gain and loss, in order of reaction and species" {
  found = mechanism.read("species OH, HO2, CO\nCO + OH -> 1/3 HO2 + 0.25 OH\nHO2 -> 2 OH")
  expect table_lines(found) == [
    "0 OH -1 +0.25 = -0.75",
    "0 HO2 -0 +1/3 = 1/3",
    "0 CO -1 +0 = -1",
    "1 OH -0 +2 = 2",
    "1 HO2 -1 +0 = -1",
  ]

  expect assistant_names(found, 0).is_empty()
  expect side_text(found, found.reactions[0].ingredients) == "1 CO + 1 OH"
}

test "a catalyst is an assistant, and stays an ingredient" {
  found = mechanism.read("O1D + N2 -> O + " + each("N2", "0.1 N2 + 0.2 N2 + 0.7 N2"))
  expect assistant_names(found, 0) == ["N2"]
  expect side_text(found, found.reactions[0].ingredients) == "1 O1D + 1 N2"
  expect table_lines(found) == ["0 O1D -1 +0 = -1", "0 O -0 +1 = 1"]
}

test "M and hv are never gained or lost" {
  found = mechanism.read(each("A + M + hv -> B", "A + M + hv -> B + M", "A + M -> B + 2 M + hv"))
  expect assistant_names(found, 0) == ["M", "hv"]
  expect table_lines(found) == ["0 A -1 +0 = -1", "0 B -0 +1 = 1"]
}
