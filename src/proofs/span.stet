// Why weighing a mixture by a gauge tells how much of one formula is in it.

part of span

proof fn sum_is_linear<T: Exact>(
  xs: [T],
  a: Int,
  f: fn(T) -> Int,
  b: Int,
  g: fn(T) -> Int,
  c: Int,
  h: fn(T) -> Int,
) {
  require every x in xs { c * h(x) == a * f(x) + b * g(x) }
  claim c * xs.sum(h) == a * xs.sum(f) + b * xs.sum(g)
  decreases xs.size
}

spec fn mixture_weight(
  amounts: [Int],
  formulas: [Formula],
  gauge: Vector,
  elements: [Text],
) -> Int {
  elements.sum(element => number_in(gauge, element) * total_in(amounts, formulas, element))
}

proof fn gauge_finds_its_formula(
  amounts: [Int],
  formulas: [Formula],
  gauge: Vector,
  elements: [Text],
  own: Int,
  scale: Int,
) {
  require 0 <= own < amounts.size, formulas.size <= amounts.size
  require every at, atoms in formulas {
    formula_weight(atoms, gauge, elements) == if at == own { scale } else { 0 }
  }

  claim mixture_weight(amounts, formulas, gauge, elements)
    == if own < formulas.size { amounts[own] * scale } else { 0 }
  decreases formulas.size

  if formulas.last() is some(last) {
    front = formulas[..formulas.size - 1]
    gauge_finds_its_formula(amounts, front, gauge, elements, own, scale)
    sum_is_linear(
      elements,
      1,
      element => number_in(gauge, element) * total_in(amounts, front, element),
      amounts[front.size],
      element => number_in(gauge, element) * count_in(last, element),
      1,
      element => number_in(gauge, element) * total_in(amounts, formulas, element),
    )
  }
}

proof fn gauge_reads_blend(span: Span, blend: Blend, target: Vector, own: Int) {
  require blend.makes(target, span.formulas), 0 <= own < span.formulas.size
  claim weight_of(target, span.gauges[own], span.elements) * blend.scale
    == blend.amounts[own] * span.scale.value()

  gauge = span.gauges[own]
  gauge_finds_its_formula(
    blend.amounts,
    span.formulas,
    gauge,
    span.elements,
    own,
    span.scale.value(),
  )
  sum_scaled(
    span.elements,
    blend.scale,
    element => number_in(gauge, element) * number_in(target, element),
    element => number_in(gauge, element) * total_in(blend.amounts, span.formulas, element),
  )
}

pub proof fn totals_keep_ratio(
  a: [Int],
  a_factor: Int,
  b: [Int],
  b_factor: Int,
  formulas: [Formula],
  element: Str,
) {
  require formulas.size <= a.size, formulas.size <= b.size
  require every at in 0..formulas.size { a[at] * a_factor == b[at] * b_factor }
  claim total_in(a, formulas, element) * a_factor == total_in(b, formulas, element) * b_factor
  decreases formulas.size
}

// If any amounts make the target, they're the ones that the gauges read.
proof fn readings_make_target(span: Span, readings: [Int], blend: Blend, target: Vector) {
  require blend.makes(target, span.formulas), readings.size == span.formulas.size
  require every at, reading in readings {
    reading == weight_of(target, span.gauges[at], span.elements)
  }

  claim every at, reading in readings {
    reading * blend.scale == blend.amounts[at] * span.scale.value()
  }

  claim every element: Text {
    total_in(readings, span.formulas, element) == span.scale.value() * number_in(target, element)
  }

  prove every at in 0..readings.size {
    readings[at] * blend.scale == blend.amounts[at] * span.scale.value()
  } by {
    gauge_reads_blend(span, blend, target, at)
  }

  prove every element: Text {
    total_in(readings, span.formulas, element) == span.scale.value() * number_in(target, element)
  } by {
    totals_keep_ratio(
      readings,
      blend.scale,
      blend.amounts,
      span.scale.value(),
      span.formulas,
      element,
    )
  }
}

proof fn absent_element_totals_0(amounts: [Int], formulas: [Formula], element: Str) {
  require every atoms in formulas { not atoms.has(element) }
  claim total_in(amounts, formulas, element) == 0
  decreases formulas.size
}

// The order in which a formula has its elements makes no difference.
pub proof fn equal_formulas_make_alike(x: Formula, a: [Formula], y: Formula, b: [Formula]) {
  require x == y, a == b
  claim can_be_made(x, a) == can_be_made(y, b)
}
