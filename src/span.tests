fn span_of(texts: [Str]) -> Span {
  var span = Span.new()
  for text in texts { span.add(formula.parse(text)) }
  span
}

// The amounts that make a formula, in twelfths.
fn Span.twelfths_for(self, text: Str) -> List<Text>? {
  amounts = try @amounts_for(vector_of(formula.parse(text)))
  amounts.map(amount => "{divide_exactly(amount.mul_int(12), @scale)}")
}

test "formulas are added and subtracted in any amounts" {
  air = span_of(["O2", "H2O", "CO2"])
  expect air.twelfths_for("O3") == ["18", "0", "0"]
  expect air.twelfths_for("OH") == ["3", "6", "0"]
  expect air.twelfths_for("CH4") == ["-24", "24", "12"]
}

test "nothing makes another element, or the same ones in another ratio" {
  expect span_of(["H2O", "CO2"]).twelfths_for(each("NO", "N2", "OH", "CO", "O2")) is none
  expect span_of([]).twelfths_for("O2") is none
}

test "counts that differ by 1 in 2^63 are told apart" {
  most = Int.max_value()
  first = "C{most}H{most - 1}"
  second = "C{most - 1}H{most - 2}"
  expect span_of([first]).twelfths_for(second) is none
  expect span_of([first, second]).twelfths_for("CH") == ["12", "-12"]
}

type Count = Int where 0 <= it <= 9

fn formula_of(counts: [Count]) -> Formula {
  var atoms = Formula()
  for at, count in counts {
    if count > 0 { atoms["E{at}"] = count }
  }

  atoms
}

test "the amounts of a mixture are found again" (parts: List<([Count; 6], i8)>) {
  var span = Span.new(), amounts = List<Integer>(), mixture = Vector()
  for (counts, amount) in parts {
    atoms = formula_of(counts)
    if span.amounts_for(vector_of(atoms)) is not none { continue }

    span.add(atoms)
    amounts.push(Integer.from_int(amount))
    for element, count in atoms {
      mixture[element] = entry(mixture, element).add_int(count * amount)
    }

    expect span.amounts_for(mixture) == amounts.map(one => one.mul(span.scale))
  }

  expect span.formulas.size <= 6
}
