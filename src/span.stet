// Finds the amounts of some formulas that add up to given atoms, by exact linear algebra.

import big { Integer }
import ./formula { Formula }

// A whole number for each element. One that's left out is 0.
pub type Vector = Map<Text, Integer>

// Formulas of which none can be made from the others, so nothing is made from them in two ways.
//
// Each has a *gauge*, which gives the elements such weights that this formula weighs `scale`, and
// the others weigh nothing. So weighing a mixture tells how much of that formula is in it. By a
// *spare* gauge they all weigh nothing, and there's one for each formula that could still be added
// with no new element.
pub type Span {
  pub readonly formulas: List<Formula>,
  pub readonly scale: Integer,
  elements: List<Text>,
  gauges: List<Vector>,
  spares: List<Vector>,
}

pub fn Span.new() -> Span {
  Span { formulas: [], scale: Integer.from_int(1), elements: [], gauges: [], spares: [] }
}

// Returns how much of each formula makes `scale` times the target, or none if no amounts do.
pub fn Span.amounts_for(self, target: Vector) -> List<Integer>? {
  amounts = @gauges.map(gauge => weigh(target, gauge, @elements))
  is_made = (@elements + target.keys()).all(element => {
    add_up(amounts, @formulas, element).compare(entry(target, element).mul(@scale)) == 0
  })

  if is_made { amounts } else { none }
}

// Adds a formula that can't be made from the others. This is one step of Bareiss's elimination,
// whose numbers stay small with no need for fractions.
pub fn Span.add(edit self, atoms: Formula) {
  for element, _ in atoms { @include(element) }

  added = vector_of(atoms)
  at = @spares.find_where(spare => not weigh(added, spare, @elements).is_zero())
    else panic("what can't be made from the formulas weighs something by a spare gauge")

  pivot = copy @spares[at]
  gauges = @gauges.map(gauge => @blind_to(added, gauge, pivot))
  spares = (@spares[..at] + @spares[at + 1..]).map(spare => @blind_to(added, spare, pivot))
  self = Span {
    formulas: @formulas + [atoms],
    scale: weigh(added, pivot, @elements),
    elements: @elements,
    gauges: gauges + [pivot],
    spares,
  }
}

fn Span.include(edit self, element: Str) {
  if @elements.has(element) { return }

  var spare = Vector()
  spare[element] = @scale
  @elements.push(element)
  @spares.push(spare)
}

// Mixes a gauge with the pivot so that what's added weighs nothing, and brings it to the new scale.
fn Span.blind_to(self, added: Vector, gauge: Vector, pivot: Vector) -> Vector {
  new_scale = weigh(added, pivot, @elements)
  weight = weigh(added, gauge, @elements)

  var mixed = Vector()
  for element in @elements {
    number = entry(gauge, element).mul(new_scale).sub(entry(pivot, element).mul(weight))
    mixed[element] = divide_exactly(number, @scale)
  }

  mixed
}

fn divide_exactly(number: Integer, divisor: Integer) -> Integer {
  division = number.div_rem_floor(divisor) else panic("a scale is never 0")
  if not division.remainder.is_zero() { panic("Bareiss's division leaves no remainder") }
  division.quotient
}

fn weigh(atoms: Vector, gauge: Vector, elements: [Text]) -> Integer {
  var total = Integer.from_int(0)
  for element in elements {
    if atoms.get(element) is some(count) { total = total.add(entry(gauge, element).mul(count)) }
  }

  total
}

// Returns the atoms of one element in those amounts of the formulas.
fn add_up(amounts: [Integer], formulas: [Formula], element: Str) -> Integer {
  var total = Integer.from_int(0)
  for at, atoms in formulas {
    if atoms.get(element) is some(count) { total = total.add(amounts[at].mul_int(count)) }
  }

  total
}

pub fn vector_of(atoms: Formula) -> Vector {
  var vector = Vector()
  for element, count in atoms { vector[element] = Integer.from_int(count) }
  vector
}

pub fn times(vector: Vector, factor: Integer) -> Vector {
  var product = Vector()
  for element, number in vector { product[element] = number.mul(factor) }
  product
}

fn entry(vector: Vector, element: Str) -> Integer { vector.get(element) else Integer.from_int(0) }
