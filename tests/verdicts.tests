// Atom counts, and the five verdicts.

import /mechanism { Mechanism }
import ./helpers { air, read_lines, verdicts, warnings_in }
import ./unwritten_model { Amount, Equation, Gas, Listing, Sign, Term }

fn atom_counts(found: Mechanism) -> List<Text> {
  found.reactions[0].atoms.map(count => "{count.element} {count.left} {count.right}")
}

test "atoms are counted on each side, in exact fractions" {
  found = mechanism.read(
    "species O3, O2, CH4\nCH4 + 1/3 O3 + hv + M -> 0.1 O2 + 0.2 O2 + 0.2 O2 + CH4 ; k = 1\n"
  )
  expect found.reactions[0].balance == :balanced
  expect atom_counts(found) == ["C 1 1", "H 4 4", "O 1 1"]
  expect found.warnings.is_empty()
}

test "the smallest difference is unbalanced" {
  found = mechanism.read("species O, O3\nO -> 0.3333333333333333333333333 O3 ; k = 1\n")
  expect found.reactions[0].balance == :unbalanced
  expect warnings_in(found) == ["2:1: atoms don't balance: O 1 -> 0.9999999999999999999999999"]
}

test "an element on only one side is unbalanced, even if the atoms are as many" {
  found = mechanism.read("species CO, NO\nCO -> NO ; k = 1\nhv -> NO ; k = 1\nCO + M -> ; k = 1\n")
  expect warnings_in(found) == [
    "2:1: atoms don't balance: C 1 -> 0, N 0 -> 1",
    "3:1: atoms don't balance: N 0 -> 1, O 0 -> 1",
    "4:1: atoms don't balance: C 1 -> 0, O 1 -> 0",
  ]
}

test "an unspecified formula makes a reaction unchecked, wherever it stands" {
  equation = each("X -> NO", "NO -> NO + X", "NO + X -> NO + X", "X -> X")
  found = mechanism.read("species NO{each(", X = ?", "")}\n{equation} ; k = 1\nNO -> NO ; k = 1\n")
  expect found.reactions.map(one => one.balance) == [:unchecked, :balanced]
  expect found.reactions[0].atoms.is_empty()
  expect found.warnings.all(one => one.kind == :undeclared_species)
}

test "an emission or a deposition is open, and gets no warning" {
  equation = each("-> 0.9 NO + 0.1 NO2", "HNO3 ->", "O2 ->", "0.5 O3 + 1/2 O3 ->", "-> 2 NO + M")
  found = read_lines([each("", air), equation])
  expect verdicts(found) == ["open"]
  expect found.warnings.is_empty()
}

test "an open reaction has the atom counts of what's written" {
  expect atom_counts(read_lines(["-> 0.9 NO + 0.1 NO2"])) == ["N 0 1", "O 0 1.1"]
}

test "a deposition is of just one of one species" {
  equation = each("OH + NO2 ->", "OH + HO2 ->", "2 O3 ->", "O3 + O3 ->", "0.5 O3 ->", "HNO3 + M ->")
  found = read_lines([equation])
  expect verdicts(found) == ["unbalanced"]
  expect found.warnings.map(one => one.kind) == [:unbalanced]
}

test "unchecked and balanced come before open" {
  expect verdicts(read_lines([each("", air), "-> RO2", "RO2 ->", "-> hv", "M ->"]))
    == ["unchecked", "unchecked", "balanced", "balanced"]
}

test "a reaction is completed by what's unwritten, and only a slip gets a warning" {
  found = read_lines([
    each(air, "  unwritten   O2 ,H2O,+ CO2 # air"),
    "R4: O3 + NO -> NO2",
    "OH + CH4 -> CH3O2",
    "OH + CO -> HO2",
    "N2O5 -> 2 HNO3",
    "O + O2 + M -> O3",
    "NO3 + NO -> NO2",
  ])

  expect verdicts(found) == [
    "completed, 1 O2",
    "completed, -1 O2, 1 H2O",
    "completed, -1 O2, 1 CO2",
    "completed, -1 H2O",
    "balanced",
    "unbalanced",
  ]

  expect warnings_in(found) == ["8:1: atoms don't balance: N 2 -> 1, O 4 -> 2"]
  expect atom_counts(found) == ["N 1 1", "O 4 2"]
}

test "unwritten amounts have to be whole if every total amount is" {
  (equation, verdict) = each(
    ("HO2 + NO -> NO2", "unbalanced"),
    ("HO2 + NO -> 1/2 NO2 + 1/2 NO2", "unbalanced"),
    ("1.0 HO2 + NO -> 2/2 NO2", "unbalanced"),
    ("2 HO2 + 2 NO -> 2 NO2", "unbalanced"),
    ("4 HO2 + 4 NO -> 4 NO2", "completed, 1 O2, 2 H2O"),
    ("HO2 + 1.5 NO -> NO2 + 0.5 NO", "completed, 0.25 O2, 0.5 H2O"),
    ("HO2 + NO + 0.5 M -> NO2", "completed, 0.25 O2, 0.5 H2O"),
    ("NO3 + hv -> 0.89 NO2 + 0.89 O + 0.11 NO", "completed, 0.11 O2"),
    ("OH + CH4 -> 1/3 CH3O2 + 2/3 HCHO", "completed, -5/6 O2, 4/3 H2O"),
  )

  expect verdicts(read_lines([air, equation])) == [verdict]
}

test "a sign says whether a species may be made or used up" {
  (list, equation, verdict) = each(
    (air, "HO2 -> OH + CO", "unbalanced"),
    ("unwritten CO2, H2O, O2", "HO2 -> OH + CO", "completed, 1 O2, -1 CO2"),
    ("unwritten -O2", "O + M -> O3", "completed, -1 O2"),
    ("unwritten -O2", "O3 + NO -> NO2", "unbalanced"),
    ("unwritten -H2O, +O2, +CO2", "O3 + NO -> NO2", "completed, 1 O2"),
  )

  expect verdicts(read_lines([list, equation])) == [verdict]
}

test "a reaction with no products may be completed, if it isn't a deposition" {
  expect verdicts(read_lines([air, "OH + NO2 ->", "OH + HO2 ->", "2 O3 ->"]))
    == ["unbalanced", "completed, 1 O2, 1 H2O", "completed, 3 O2"]
}

test "a species may be both written and unwritten" {
  expect verdicts(read_lines([air, "2 O3 -> O2"])) == ["completed, 2 O2"]
}

test "the slips that README.md gives as the limit pass as completed" {
  expect verdicts(read_lines([air, "NO2 + O3 -> NO", "HO2 + NO -> 0.9 NO2 + 0.1 NO3"]))
    == ["completed, 2 O2", "completed, 0.2 O2, 0.5 H2O"]
}

test "verdicts agree with the model" (equations: List<Equation>, listings: List<Listing>) {
  unwritten_model.expect_agreement(equations, unwritten_model.sort_out(listings).0)
}

test "verdicts agree with the model on every reaction of one gas to one, under every sign" {
  listed = [
    Listing { gas: :dioxide, sign: :plus },
    Listing { gas: :water, sign: each(Sign.all) },
    Listing { gas: :oxygen, sign: each(Sign.all) },
  ]

  terms = Gas.all.flat_map(gas => Amount.all.map(amount => Term { amount, gas }))
  equations = terms.flat_map(a => terms.map(b => Equation { left: [a], right: [b] }))
  unwritten_model.expect_agreement(equations, listed)
}
