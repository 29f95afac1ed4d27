// Examples of reactions that leave species out, by custom or as emissions and depositions.

import /mechanism { Mechanism }
import ./helpers { mistakes_in, warnings_in }

const declarations = "species O, O2, O3, OH, HO2, H2O, H2, CO, CO2, CH4, CH3O2, HCHO, NO, NO2, NO3, N2O5, HNO3, RO2 = ?, ROOH = ?"

const air = "unwritten O2, H2O, +CO2"

// The lines come after the declarations, so the first is line 2. Each reaction is given a rate.
fn text_of(lines: [Str]) -> Text {
  rated = lines.map(line => if line.contains("->") { "{line} ; k = 1" } else { "{line}" })
  "{declarations}\n{rated.join("\n")}\n"
}

fn read_lines(lines: [Str]) -> Mechanism { mechanism.read(text_of(lines)) }

// Each reaction's verdict, followed by its unwritten amounts.
fn verdicts(found: Mechanism) -> List<Text> {
  found.reactions.map(one => {
    amounts = one.unwritten.map((index, amount) => ", {amount} {found.species[index].name}")
    "{one.balance.name}{amounts.join("")}"
  })
}

fn atom_counts(found: Mechanism) -> List<Text> {
  found.reactions[0].atoms.map(count => "{count.element} {count.left} {count.right}")
}

test "an emission or a deposition is open, and gets no warning" {
  equation = each("-> 0.9 NO + 0.1 NO2", "HNO3 ->", "O2 ->", "0.5 O3 + 1/2 O3 ->", "-> 2 NO + M")
  found = read_lines([each("", air), equation])
  expect verdicts(found) == ["open"]
  expect found.warnings.is_empty()
}

test "an open reaction has the atom counts of what's written" {
  expect atom_counts(read_lines(["-> 0.9 NO + 0.1 NO2"])) == ["N 0 1", "O 0 1.1"]
}

test "a deposition is of just one of one species" {
  equation = each("OH + NO2 ->", "OH + HO2 ->", "2 O3 ->", "O3 + O3 ->", "0.5 O3 ->", "HNO3 + M ->")
  found = read_lines([equation])
  expect verdicts(found) == ["unbalanced"]
  expect found.warnings.map(one => one.kind) == [:unbalanced]
}

test "unchecked and balanced come before open" {
  expect verdicts(read_lines([each("", air), "-> RO2", "RO2 ->", "-> hv", "M ->"]))
    == ["unchecked", "unchecked", "balanced", "balanced"]
}

test "a reaction is completed by what's unwritten, and only a slip gets a warning" {
  found = read_lines([
    each(air, "  unwritten   O2 ,H2O,+ CO2 # air"),
    "R4: O3 + NO -> NO2",
    "OH + CH4 -> CH3O2",
    "OH + CO -> HO2",
    "N2O5 -> 2 HNO3",
    "O + O2 + M -> O3",
    "NO3 + NO -> NO2",
  ])

  expect verdicts(found) == [
    "completed, 1 O2",
    "completed, -1 O2, 1 H2O",
    "completed, -1 O2, 1 CO2",
    "completed, -1 H2O",
    "balanced",
    "unbalanced",
  ]

  expect warnings_in(found) == ["8:1: atoms don't balance: N 2 -> 1, O 4 -> 2"]
  expect atom_counts(found) == ["N 1 1", "O 4 2"]
}

test "unwritten amounts have to be whole if every total amount is" {
  (equation, verdict) = each(
    ("HO2 + NO -> NO2", "unbalanced"),
    ("HO2 + NO -> 1/2 NO2 + 1/2 NO2", "unbalanced"),
    ("1.0 HO2 + NO -> 2/2 NO2", "unbalanced"),
    ("2 HO2 + 2 NO -> 2 NO2", "unbalanced"),
    ("4 HO2 + 4 NO -> 4 NO2", "completed, 1 O2, 2 H2O"),
    ("HO2 + 1.5 NO -> NO2 + 0.5 NO", "completed, 0.25 O2, 0.5 H2O"),
    ("HO2 + NO + 0.5 M -> NO2", "completed, 0.25 O2, 0.5 H2O"),
    ("NO3 + hv -> 0.89 NO2 + 0.89 O + 0.11 NO", "completed, 0.11 O2"),
    ("OH + CH4 -> 1/3 CH3O2 + 2/3 HCHO", "completed, -5/6 O2, 4/3 H2O"),
  )

  expect verdicts(read_lines([air, equation])) == [verdict]
}

test "a sign says whether a species may be made or used up" {
  (list, equation, verdict) = each(
    (air, "HO2 -> OH + CO", "unbalanced"),
    ("unwritten CO2, H2O, O2", "HO2 -> OH + CO", "completed, 1 O2, -1 CO2"),
    ("unwritten -O2", "O + M -> O3", "completed, -1 O2"),
    ("unwritten -O2", "O3 + NO -> NO2", "unbalanced"),
    ("unwritten -H2O, +O2, +CO2", "O3 + NO -> NO2", "completed, 1 O2"),
  )

  expect verdicts(read_lines([list, equation])) == [verdict]
}

test "a reaction with no products may be completed, if it isn't a deposition" {
  expect verdicts(read_lines([air, "OH + NO2 ->", "OH + HO2 ->", "2 O3 ->"]))
    == ["unbalanced", "completed, 1 O2, 1 H2O", "completed, 3 O2"]
}

test "a species may be both written and unwritten" {
  expect verdicts(read_lines([air, "2 O3 -> O2"])) == ["completed, 2 O2"]
}

test "unwritten amounts stay out of the table and the duplicates" {
  found = read_lines([
    "O3 + NO -> NO2",
    "O3 + NO -> NO2 + O2",
    "NO + O3 -> NO2",
    "unwritten O2",
    "unwritten O2",
  ])

  expect verdicts(found) == ["completed, 1 O2", "balanced", "completed, 1 O2"]
  expect warnings_in(found) == [
    "3:1: this is a likely duplicate of the reaction on line 2",
    "4:1: this is a duplicate of the reaction on line 2",
    "6:11: O2 is already listed as unwritten on line 5",
  ]

  oxygen = found.changes.filter(change => found.species[change.species].name == "O2")
  expect oxygen.map(change => change.reaction) == [1]
}

test "a reaction that's repeated with other unwritten products is a likely duplicate" {
  reactions: List<Str> = [
    "O3 + NO -> NO2",
    "NO + O3 -> O2 + NO2",
    "O3 + NO -> NO2 + O2",
    "RO2 + HO2 -> ROOH + O2",
    "RO2 + HO2 -> ROOH + M",
    "RO2 + HO2 -> ROOH + 0.5 H2O",
  ]

  found = read_lines(reactions + [air])
  expect warnings_in(found) == [
    "3:1: this is a likely duplicate of the reaction on line 2",
    "4:1: this is a duplicate of the reaction on line 3",
    "6:1: this is a likely duplicate of the reaction on line 5",
    "7:1: this is a likely duplicate of the reaction on line 5",
  ]

  expect found.duplicates.map(one => (one.reaction, one.original)) == [(2, 1)]

  plain = read_lines(reactions)
  expect (plain.duplicates, plain.changes) == (found.duplicates, found.changes)
  expect plain.warnings.map(one => (one.position.line, one.kind))
    == [(2, :unbalanced), (4, :duplicate)]
}

test "open reactions, and those whose ingredients differ, aren't likely duplicates" {
  found = read_lines([
    "OH + CO -> HO2",
    "OH + CO + O2 -> HO2 + CO2",
    "-> CO2",
    "-> H2O",
    "O3 ->",
    "O3 -> 1.5 O2",
    air,
  ])

  expect found.warnings.is_empty()
}

test "an unchecked emission isn't open, so it can be a likely duplicate" {
  expect read_lines(["-> RO2", "-> RO2 + CO2", air]).warnings.map(one => one.kind)
    == [:likely_duplicate]
}

test "the slips that README.md gives as the limit pass as completed" {
  expect verdicts(read_lines([air, "NO2 + O3 -> NO", "HO2 + NO -> 0.9 NO2 + 0.1 NO3"]))
    == ["completed, 2 O2", "completed, 0.2 O2, 0.5 H2O"]
}

test "a label named unwritten lists nothing" {
  found = read_lines(["unwritten: O + O -> O2", "O3 + NO -> NO2"])
  expect found.reactions[0].label == "unwritten"
  expect verdicts(found) == ["balanced", "unbalanced"]
}

test "a name that can't be listed is refused, and I'm told why" {
  ambiguous = "so nobody could say which was left out"
  (list, expected) = each(
    ("O2, O3", "15: O3 can be made from O2, {ambiguous}"),
    ("O2, H2O, H2", "20: H2 can be made from O2 and H2O, {ambiguous}"),
    ("+O2, NO, +H2O, +H2", "27: H2 can be made from O2 and H2O, {ambiguous}"),
    ("O2, +O2", "16: O2 is already listed as unwritten on line 2, with a different sign"),
    ("-O2, O2", "16: O2 is already listed as unwritten on line 2, with a different sign"),
    ("-O2, + O2", "18: O2 is already listed as unwritten on line 2, with a different sign"),
    ("RO2", "11: RO2 is declared with `?`, so it can't be listed as unwritten"),
    ("N2", "11: N2 isn't declared, so it can't be listed as unwritten"),
    ("M", "11: M is built in, so it can't be listed as unwritten"),
    ("-hv", "12: hv is built in, so it can't be listed as unwritten"),
  )

  expect mistakes_in(text_of(["unwritten {list}"])) == ["2:{expected}"]
}

test "a name that a reaction uses is still undeclared" {
  expect mistakes_in(text_of(["N2 + O -> N2", "unwritten N2"]))
    == ["3:11: N2 isn't declared, so it can't be listed as unwritten"]
}

test "bad listings and clashing declarations are reported together, in order" {
  expect mistakes_in(text_of([
    "unwritten O2, N2", "species O2 = N2", "unwritten X, N2, X", "species X = O",
  ]))
    == [
      "2:15: N2 isn't declared, so it can't be listed as unwritten",
      "3:9: O2 is already declared on line 1, with a different formula",
      "4:11: X can be made from O2, so nobody could say which was left out",
      "4:14: N2 isn't declared, so it can't be listed as unwritten",
    ]
}

test "a bad listing is only reported once every line parses" {
  expect mistakes_in(text_of(["unwritten M", "unwritten"])) == ["3:10: expected a species"]
}

test "listing a name again with the same sign only gets a warning" {
  found = read_lines(["unwritten O2, +CO2", "unwritten +CO2, O2"])
  expect warnings_in(found) == [
    "3:12: CO2 is already listed as unwritten on line 2",
    "3:17: O2 is already listed as unwritten on line 2",
  ]

  expect found.warnings.all(one => one.kind == :repeated_species)
}

test "a list may come before the declarations, and doesn't affect the order of the species" {
  found = mechanism.read("unwritten H2O, O2\nspecies O2, OH, H2O\n")
  expect found.species.map(one => one.name) == ["O2", "OH", "H2O"]
  expect found.warnings.is_empty()
}
