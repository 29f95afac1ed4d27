// Rewrites a mechanism with even spacing, and with its amounts in one style. Rate parameters keep
// their significant figures, and everything stays on the line that its warnings name.

import ./fraction { Fraction }
import ./syntax { Declaration, Equation, Keyword, Line, Listing, Term }

// A longer label or equation sticks out, rather than push all of its neighbors to the right.
const max_label_width = 24
const max_equation_width = 64

// The widths that line up a run of reactions. A label's includes its colon and a space.
type Columns { label: Size, equation: Size }

pub fn write(lines: [Line]) -> Text {
  var text = ""
  for run in lines.chunks_by(line => line.statement is :reaction(_)) {
    columns = Columns.fitting(run)
    for line in run { text.add("{line_text(line, columns)}\n") }
  }

  text
}

fn Columns.fitting(lines: [Line]) -> Columns {
  var columns = Columns { label: 0, equation: 0 }
  for line in lines {
    :reaction(equation) = line.statement else continue
    label_width = label_text(equation).size
    equation_width = equation_text(equation).size
    if label_width <= max_label_width { columns.label = max(columns.label, label_width) }
    if equation_width <= max_equation_width {
      columns.equation = max(columns.equation, equation_width)
    }
  }

  columns
}

fn line_text(line: Line, columns: Columns) -> Text {
  code = match line.statement {
    :blank => ""
    :species(declarations) => list_text(:species, declarations.map(declaration_text))
    :unwritten(listings) => list_text(:unwritten, listings.map(listing_text))
    :reaction(equation) => reaction_text(equation, columns)
  }

  comment = line.comment else return code
  "{code}{if code.is_empty() { "" } else { "  " }}#{comment.trim_end()}"
}

fn list_text(keyword: Keyword, items: [Text]) -> Text { "{keyword.name} {items.join(", ")}" }

fn declaration_text(declaration: Declaration) -> Text {
  written = declaration.written else return declaration.name.text
  "{declaration.name.text} = {written}"
}

fn listing_text(listing: Listing) -> Text { "{listing.sign.spelling}{listing.name.text}" }

fn reaction_text(equation: Equation, columns: Columns) -> Text {
  start = label_text(equation).pad_end(columns.label) + equation_text(equation)
  if equation.rate.is_empty() { return start }

  rate = equation.rate.map(parameter => "{parameter.name} = {parameter.text}").join(", ")
  "{start.pad_end(columns.label + columns.equation)} ; {rate}"
}

fn label_text(equation: Equation) -> Text {
  if equation.label is some(label) { "{label}: " } else { "" }
}

fn equation_text(equation: Equation) -> Text {
  text = "{side_text(equation.left)} -> {side_text(equation.right)}".trim()

  // Without its amount of 1, a species that's named like a keyword would begin another kind of
  // line.
  would_be_list = equation.label is none and syntax.keyword_at_start(text) is not none
  if would_be_list { "1 {text}" } else { text }
}

fn side_text(terms: [Term]) -> Text { terms.map(term_text).join(" + ") }

fn term_text(term: Term) -> Text {
  // The name stands alone for an amount of 1, and otherwise follows just the number that was typed.
  claim if term.has_its_amount() and term.typed_value() is some(typed) {
    if typed.top == typed.bottom {
      result == term.name.text
    } else {
      result.bytes.cut(' ') is (number, some(name))
        and name == term.name.text
        and fraction.value_of(number) is some(shown)
        and shown.equals(typed)
    }
  }

  one = Fraction.of(1)
  prove if term.amount.is_reduced() and term.amount.ratio().equals(one.ratio()) {
    term.amount == one
  } by {
    fraction.reduced_form_is_unique(term.amount, one)
  }

  if term.amount == one { term.name.text } else { "{term.amount} {term.name.text}" }
}

// However their amounts were typed, two terms of one species look alike if those are equal. This is
// one of README.md's promises, and not a lemma for another proof.
pub proof fn equal_amounts_look_alike(a: Term, b: Term) {
  require a.has_its_amount(), b.has_its_amount(), a.name.text == b.name.text
  require a.typed_value() is some(x) and b.typed_value() is some(y) and x.equals(y)
  claim term_text(a) == term_text(b)

  fraction.reduced_form_is_unique(a.amount, b.amount)
}
