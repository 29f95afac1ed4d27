// Examples of reactions that leave species out, by custom or as emissions and depositions.

import /mechanism { Mechanism }

const declarations = "species O, O2, O3, OH, HO2, H2O, H2, CO, CO2, CH4, CH3O2, HCHO, NO, NO2, NO3, N2O5, HNO3, RO2 = ?"

// The lines come after the declarations, so the first is line 2. Each reaction is given a rate.
fn text_of(lines: [Str]) -> Text {
  rated = lines.map(line => if line.contains("->") { "{line} ; k = 1" } else { "{line}" })
  "{declarations}\n{rated.join("\n")}"
}

fn read_lines(lines: [Str]) -> Mechanism { mechanism.read(text_of(lines)) }

fn verdicts(found: Mechanism) -> List<Text> { found.reactions.map(one => "{one.balance.name}") }

fn atom_counts(found: Mechanism) -> List<Text> {
  found.reactions[0].atoms.map(count => "{count.element} {count.left} {count.right}")
}

test "an emission or a deposition is open, and gets no warning" {
  equation = each("-> 0.9 NO + 0.1 NO2", "HNO3 ->", "O2 ->", "0.5 O3 + 1/2 O3 ->", "-> 2 NO + M")
  found = read_lines([equation])
  expect verdicts(found) == ["open"]
  expect found.warnings.is_empty()
}

test "an open reaction has the atom counts of what's written" {
  expect atom_counts(read_lines(["-> 0.9 NO + 0.1 NO2"])) == ["N 0 1", "O 0 1.1"]
}

test "a deposition is of just one of one species" {
  equation = each("OH + NO2 ->", "OH + HO2 ->", "2 O3 ->", "O3 + O3 ->", "0.5 O3 ->", "HNO3 + M ->")
  found = read_lines([equation])
  expect verdicts(found) == ["unbalanced"]
  expect found.warnings.map(one => one.kind) == [:unbalanced]
}

test "unchecked and balanced come before open" {
  expect verdicts(read_lines(["-> RO2", "RO2 ->", "-> hv", "M ->"]))
    == ["unchecked", "unchecked", "balanced", "balanced"]
}
