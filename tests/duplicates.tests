// Duplicates, and likely duplicates.

import /mechanism
import /src/duplicates { Duplicate }
import ./helpers { air, read_lines, side_text, verdicts, warnings_in }
import ./unwritten_model { Equation, Listing, Terms }

test "the same reaction is a duplicate however it's written" {
  again = each(
    "B + 2 A -> 1/3 D + 0.5 C ; k = 1",
    "A + B + A -> 2/6 D + .50 C ; k = 1",
    "other: 2A+B->0.2C+1/3D+0.3C ; j = 2",
  )

  found = mechanism.read(
    "2 A + B -> 0.5 C + 1/3 D ; k = 1\n{again}\nspecies A = ?, B = ?, C = ?, D = ?\n"
  )
  expect found.duplicates == [Duplicate { reaction: 1, original: 0 }]
  expect warnings_in(found) == ["2:1: this is a duplicate of the reaction on line 1"]
  expect found.changes.count(change => change.reaction == 1) == 4
}

test "reactions with the same net effect or the same species aren't duplicates" {
  other = each(
    "C -> A + B",
    "A -> B + C",
    "2 A + 2 B -> 2 C",
    "A + B -> 1.00000000000000000000001 C",
    "A + B + M -> C + M",
    "A + B + hv -> C",
    "A + B + D -> C + D",
    "a + B -> C",
  )

  expect mechanism.read("A + B -> C\n{other}").duplicates.is_empty()
}

test "every repeat points to the first" {
  expect mechanism.read("X -> Y\nA + B ->\nB + A ->\nX -> Y\nA + B ->").duplicates == [
    Duplicate { reaction: 2, original: 1 },
    Duplicate { reaction: 3, original: 0 },
    Duplicate { reaction: 4, original: 1 },
  ]
}

test "a reaction is a duplicate whether or not its third body is written on the right" {
  found = mechanism.read("""
    species O, O2, O3
    O + O2 + M -> O3 ; k = 1
    M + O2 + O -> M + O3 ; k = 2
    O + O2 -> O3 ; k = 3

    """)

  expect warnings_in(found) == ["3:1: this is a duplicate of the reaction on line 2"]
  expect side_text(found, found.reactions[1].products) == "1 M + 1 O3"
  expect found.changes.map(change => change.reaction) == [0, 0, 0, 1, 1, 1, 2, 2, 2]
}

test "M and hv on the right make no difference, in any amount" {
  expect mechanism.read(
    "A + hv -> B + hv\nA -> B\nA + hv -> B\nA -> B + 2 M\nA -> hv + B"
  ).duplicates
    == [
      Duplicate { reaction: 2, original: 0 },
      Duplicate { reaction: 3, original: 1 },
      Duplicate { reaction: 4, original: 1 },
    ]
}

test "open reactions can be duplicates, even of one that isn't open" {
  expect read_lines(["HNO3 -> M", "HNO3 ->", "-> NO", "-> NO"]).duplicates
    == [Duplicate { reaction: 1, original: 0 }, Duplicate { reaction: 3, original: 2 }]
}

test "another assistant on the right makes a difference, and so does M on the left" {
  found = mechanism.read("A + N2 -> B\nA + N2 -> B + N2\nA + M -> B + M\nA + 2 M -> B + M")
  expect found.duplicates.is_empty()
}

test "a reaction that's repeated with other unwritten products is a likely duplicate" {
  reactions: List<Str> = [
    "O3 + NO -> NO2",
    "NO + O3 -> O2 + NO2",
    "O3 + NO -> NO2 + O2",
    "RO2 + HO2 -> ROOH + O2",
    "RO2 + HO2 -> ROOH + M",
    "RO2 + HO2 -> ROOH + 0.5 H2O",
  ]

  found = read_lines(reactions + [air])
  expect warnings_in(found) == [
    "3:1: this is a likely duplicate of the reaction on line 2",
    "4:1: this is a duplicate of the reaction on line 3",
    "6:1: this is a likely duplicate of the reaction on line 5",
    "7:1: this is a likely duplicate of the reaction on line 5",
  ]

  expect found.duplicates.map(one => (one.reaction, one.original)) == [(2, 1)]

  plain = read_lines(reactions)
  expect (plain.duplicates, plain.changes) == (found.duplicates, found.changes)
  expect plain.warnings.map(one => (one.position.line, one.kind))
    == [(2, :unbalanced), (4, :duplicate)]
}

test "a likely duplicate may differ in a species of any sign, and in its verdict" {
  found = read_lines([
    "O + M -> O3",
    "O + M -> O3 + O2 + hv",
    "O3 + NO -> NO2",
    "O3 + NO -> NO2 + O2",
    "unwritten -O2",
  ])

  expect verdicts(found) == ["completed, -1 O2", "completed, -2 O2", "unbalanced", "balanced"]
  expect warnings_in(found) == [
    "3:1: this is a likely duplicate of the reaction on line 2",
    "4:1: atoms don't balance: O 4 -> 2",
    "5:1: this is a likely duplicate of the reaction on line 4",
  ]
}

test "open reactions, and those whose ingredients differ, aren't likely duplicates" {
  found = read_lines([
    "OH + CO -> HO2",
    "OH + CO + O2 -> HO2 + CO2",
    "-> CO2",
    "-> H2O",
    "O3 ->",
    "O3 -> 1.5 O2",
    air,
  ])

  expect found.warnings.is_empty()
}

test "an unchecked emission isn't open, so it can be a likely duplicate" {
  expect read_lines(["-> RO2", "-> RO2 + CO2", air]).warnings.map(one => one.kind)
    == [:likely_duplicate]
}

// Generated reactions seldom repeat, so each is written again with more products.
test "likely duplicates agree with the model" (
  equations: [Equation; 3],
  extras: List<Terms>,
  listings: List<Listing>,
) {
  restyled = extras.flat_map(extra => equations.map(one => Equation {
    ..one,
    right: (one.right + extra).first_items(3),
  }))

  unwritten_model.expect_agreement(restyled + equations, unwritten_model.sort_out(listings).0)
}
