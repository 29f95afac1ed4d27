// Finds the amounts of some formulas that add up to given atoms, by exact linear algebra.

part proofs/span

import big { Integer }
import ./formula { Formula }

// A whole number for each element. One that's left out is 0.
pub type Vector = Map<Text, Integer>

// Formulas of which none can be made from the others, so nothing is made from them in two ways.
//
// Each has a *gauge*, which gives the elements such weights that this formula weighs `scale`, and
// the others weigh nothing. So weighing a mixture tells how much of that formula is in it. By a
// *spare* gauge they all weigh nothing, and there's one for each formula that could still be added
// with no new element.
pub type Span {
  pub readonly formulas: List<Formula>,
  pub readonly scale: Integer,
  elements: List<Text>,
  gauges: List<Vector>,
  spares: List<Vector>,
}
  claim @scale.value() != 0 and @gauges.size == @formulas.size
  claim every atoms in @formulas {
    every element, _ in atoms { @elements.has(element) }
  }
  claim every own, gauge in @gauges {
    every at, atoms in @formulas {
      formula_weight(atoms, gauge, @elements) == if at == own { @scale.value() } else { 0 }
    }
  }
  claim every spare in @spares {
    every atoms in @formulas { formula_weight(atoms, spare, @elements) == 0 }
  }

pub spec fn number_in(vector: Vector, element: Str) -> Int {
  if vector.get(element) is some(number) { number.value() } else { 0 }
}

pub spec fn count_in(atoms: Formula, element: Str) -> Int { atoms.get(element) else 0 }

spec fn weight_of(atoms: Vector, gauge: Vector, elements: [Text]) -> Int {
  elements.sum(element => number_in(gauge, element) * number_in(atoms, element))
}

spec fn formula_weight(atoms: Formula, gauge: Vector, elements: [Text]) -> Int {
  elements.sum(element => number_in(gauge, element) * count_in(atoms, element))
}

// The atoms of one element in those amounts of the formulas.
pub spec fn total_in(amounts: [Int], formulas: [Formula], element: Str) -> Int {
  last = formulas.last() else return 0
  at = formulas.size - 1
  total_in(amounts, formulas[..at], element) + (amounts.get(at) else 0) * count_in(last, element)
}

// Any amounts, whole or not, of some formulas. `scale` is the denominator of them all.
pub spec data Blend { amounts: List<Int>, scale: Int }

pub spec fn Blend.makes(self, target: Vector, formulas: [Formula]) -> Bool {
  @scale != 0 and @amounts.size == formulas.size and every element: Text {
    total_in(@amounts, formulas, element) == @scale * number_in(target, element)
  }
}

pub spec fn can_be_made(atoms: Formula, formulas: [Formula]) -> Bool {
  any blend: Blend { blend.makes_formula(atoms, formulas) }
}

spec fn Blend.makes_formula(self, atoms: Formula, formulas: [Formula]) -> Bool {
  @scale != 0 and @amounts.size == formulas.size and every element: Text {
    total_in(@amounts, formulas, element) == @scale * count_in(atoms, element)
  }
}

pub spec fn values_of(numbers: [Integer]) -> [Int] { numbers.map(number => number.value()) }

pub fn Span.new() -> Span {
  claim result.formulas.is_empty()

  Span { formulas: [], scale: Integer.from_int(1), elements: [], gauges: [], spares: [] }
}

// Returns how much of each formula makes `scale` times the target, or none if no amounts do.
pub fn Span.amounts_for(self, target: Vector) -> List<Integer>? {
  claim if result is some(found) {
    Blend { amounts: values_of(found), scale: @scale.value() }.makes(target, @formulas)
  }

  // No way to make the target is missed, and there's no other than the one that's returned.
  claim every blend: Blend {
    if blend.makes(target, @formulas) {
      result is some(found) and every at, amount in found {
        amount.value() * blend.scale == blend.amounts[at] * @scale.value()
      }
    }
  }

  amounts = @gauges.map(gauge => weigh(target, gauge, @elements))
  spec readings = values_of(amounts)
  prove every blend: Blend {
    if blend.makes(target, @formulas) {
      every at, reading in readings { reading * blend.scale == blend.amounts[at] * @scale.value() }
        and every element: Text {
          total_in(readings, @formulas, element) == @scale.value() * number_in(target, element)
        }
    }
  } by {
    readings_make_target(self, readings, blend, target)
  }

  prove every element: Text {
    if not @elements.has(element) { total_in(readings, @formulas, element) == 0 }
  } by {
    absent_element_totals_0(readings, @formulas, element)
  }

  is_made = (@elements + target.keys()).all(element => {
    add_up(amounts, @formulas, element).compare(entry(target, element).mul(@scale)) == 0
  })

  if is_made { amounts } else { none }
}

// Returns the places of the formulas that this one is made from, or none if it can't be made.
pub fn Span.parts_of(self, atoms: Formula) -> List<Size>? {
  claim (result is not none) == can_be_made(atoms, @formulas)

  amounts = try @amounts_for(vector_of(atoms))
  var parts = List<Size>()
  for at, amount in amounts {
    if not amount.is_zero() { parts.push(at) }
  }

  parts
}

// Adds a formula that can't be made from the others. This is one step of Bareiss's elimination,
// whose numbers stay small with no need for fractions.
pub fn Span.add(edit self, atoms: Formula) {
  claim identical(@formulas, old @formulas + [atoms])

  for element, _ in atoms { @include(element) }

  added = vector_of(atoms)

  // This step only makes the proof quicker.
  prove every gauge: Vector {
    weight_of(added, gauge, @elements) == formula_weight(atoms, gauge, @elements)
  }

  at = @spares.find_where(spare => not weigh(added, spare, @elements).is_zero())
    else panic("what can't be made from the formulas weighs something by a spare gauge")

  pivot = copy @spares[at]
  gauges = @gauges.map(gauge => @blind_to(added, gauge, pivot))
  spares = (@spares[..at] + @spares[at + 1..]).map(spare => @blind_to(added, spare, pivot))

  // These two steps only make the proof quicker.
  prove every gauge in gauges { formula_weight(atoms, gauge, @elements) == 0 }
  prove every spare in spares {
    every one in @formulas { formula_weight(one, spare, @elements) == 0 }
  }

  self = Span {
    formulas: @formulas + [atoms],
    scale: weigh(added, pivot, @elements),
    elements: @elements,
    gauges: gauges + [pivot],
    spares,
  }
}

fn Span.include(edit self, element: Str) {
  claim identical(@formulas, old @formulas)
  claim every other: Text {
    @elements.has(other) == (other == element or (old @elements).has(other))
  }

  if @elements.has(element) { return }

  var spare = Vector()
  spare[element] = @scale
  @elements.push(element)
  @spares.push(spare)
}

// Mixes a gauge with the pivot so that what's added weighs nothing, and brings it to the new scale.
fn Span.blind_to(self, added: Vector, gauge: Vector, pivot: Vector) -> Vector {
  claim weight_of(added, result, @elements) == 0
  claim every atoms in @formulas {
    if formula_weight(atoms, pivot, @elements) == 0 {
      before = formula_weight(atoms, gauge, @elements)
      after = formula_weight(atoms, result, @elements)
      (if before == 0 { after == 0 })
        and (if before == @scale.value() { after == weight_of(added, pivot, @elements) })
    }
  }

  new_scale = weigh(added, pivot, @elements)
  weight = weigh(added, gauge, @elements)

  var mixed = Vector()
  for at, element in @elements {
    invariant every done in @elements[..at] {
      @scale.value() * number_in(mixed, done)
        == new_scale.value() * number_in(gauge, done) - weight.value() * number_in(pivot, done)
    }

    number = entry(gauge, element).mul(new_scale).sub(entry(pivot, element).mul(weight))
    mixed[element] = divide_exactly(number, @scale)
  }

  prove every atoms: Formula {
    @scale.value() * formula_weight(atoms, mixed, @elements)
      == new_scale.value() * formula_weight(atoms, gauge, @elements)
        - weight.value() * formula_weight(atoms, pivot, @elements)
  } by {
    sum_is_linear(
      @elements,
      new_scale.value(),
      element => number_in(gauge, element) * count_in(atoms, element),
      -weight.value(),
      element => number_in(pivot, element) * count_in(atoms, element),
      @scale.value(),
      element => number_in(mixed, element) * count_in(atoms, element),
    )
  }

  proof sum_is_linear(
    @elements,
    new_scale.value(),
    element => number_in(gauge, element) * number_in(added, element),
    -weight.value(),
    element => number_in(pivot, element) * number_in(added, element),
    @scale.value(),
    element => number_in(mixed, element) * number_in(added, element),
  )

  mixed
}

fn divide_exactly(number: Integer, divisor: Integer) -> Integer {
  claim result.value() * divisor.value() == number.value()

  division = number.div_rem_floor(divisor) else panic("a scale is never 0")
  if not division.remainder.is_zero() { panic("Bareiss's division leaves no remainder") }
  division.quotient
}

fn weigh(atoms: Vector, gauge: Vector, elements: [Text]) -> Integer {
  claim result.value() == weight_of(atoms, gauge, elements)

  var total = Integer.from_int(0)
  for element in elements {
    if atoms.get(element) is some(count) { total = total.add(entry(gauge, element).mul(count)) }
  }

  total
}

fn add_up(amounts: [Integer], formulas: [Formula], element: Str) -> Integer {
  require amounts.size == formulas.size
  claim result.value() == total_in(values_of(amounts), formulas, element)

  var total = Integer.from_int(0)
  for at, atoms in formulas {
    if atoms.get(element) is some(count) { total = total.add(amounts[at].mul_int(count)) }
  }

  total
}

fn vector_of(atoms: Formula) -> Vector {
  claim every element: Text { number_in(result, element) == count_in(atoms, element) }

  var vector = Vector()
  for element, count in atoms { vector[element] = Integer.from_int(count) }
  vector
}

pub fn times(vector: Vector, factor: Integer) -> Vector {
  claim every element: Text {
    number_in(result, element) == number_in(vector, element) * factor.value()
  }

  var product = Vector()
  for element, number in vector { product[element] = number.mul(factor) }
  product
}

fn entry(vector: Vector, element: Str) -> Integer {
  claim result.value() == number_in(vector, element)

  vector.get(element) else Integer.from_int(0)
}
