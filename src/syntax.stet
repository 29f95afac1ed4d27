// The grammar, which splits each line into its parts. README.md has the syntax.

import decimal
import scan { ParseError, Scanner }
import ./catalog
import ./formula { Formula }
import ./fraction { Fraction, Ratio }
import ./raw_text { Position }

pub data Mistake { position: Position, message: Text }

// Why a text was refused, with its mistakes in order.
pub data Unreadable { mistakes: List<Mistake> }

pub data Word { text: Str, position: Position }

// As the first word of a line, one of these begins a list, unless it's a label.
pub type Keyword = species | unwritten

// `written` is what followed the `=`, if there was one. `formula` is none for a `?`, and for `M`
// or `hv` alone.
pub data Declaration { name: Word, written: Str?, formula: Formula? }

// What may happen to a species that a reaction leaves out.
pub table Sign | spelling: Str {
  either       | ""
  made         | "+"
  used_up      | "-"
}

// A name on an `unwritten` line.
pub data Listing { name: Word, sign: Sign }

// `written` is the amount as it was spelled, and is empty if it was left out.
pub data Term { name: Word, written: Str, amount: Fraction }

// A rate parameter, whose `text` is the number as it was spelled.
pub data Parameter { name: Text, text: Text, value: F64 }

pub data Equation {
  position: Position,
  label: Str?,
  left: List<Term>,
  right: List<Term>,
  rate: List<Parameter>,
}

pub type Statement =
  | blank
  | species(List<Declaration>)
  | unwritten(List<Listing>)
  | reaction(Equation)

// `comment` is what followed the `#`.
pub data Line { statement: Statement, comment: Str? }

// What its digits say, or 1 if it has none.
pub spec fn Term.typed_value(self) -> Ratio? {
  fraction.value_of(if @written.is_empty() { "1" } else { @written })
}

// An amount is exactly what was typed, in lowest terms, and is above 0.
pub spec fn Term.has_its_amount(self) -> Bool {
  @amount.ratio().top > 0
    and @amount.is_reduced()
    and @typed_value() is some(value)
    and @amount.is_exactly(value)
}

// A parameter's value is the float that's nearest to its digits.
spec fn Parameter.has_its_value(self) -> Bool {
  @text.to_float() is some(nearest) and identical(nearest, @value)
}

pub spec fn Statement.has_its_numbers(self) -> Bool {
  :reaction(equation) = self else return true
  equation.left.all(term => term.has_its_amount())
    and equation.right.all(term => term.has_its_amount())
    and equation.rate.all(parameter => parameter.has_its_value())
}

// The formula is the reading of what followed the `=`.
pub spec fn Declaration.is_written_out(self) -> Bool {
  @written is some(text) and formula.parse(text) returns atoms and @formula == atoms
}

// Only a formula that's written out has deuterium or phosphorus.
pub spec fn Declaration.guesses_no_d_or_p(self) -> Bool {
  if formula.has_d_or_p(@formula) { @is_written_out() }
}

const amount_bytes = ascii_set("0123456789./")
const word_bytes = ascii_set_where(c => c.is_letter() or c.is_digit() or c == '_')
const label_bytes = ascii_set_where(c => word_bytes.has(c) or c == '.')
const name_bytes = ascii_set_where(c => word_bytes.has(c) or c is '(' | ')')
const value_bytes = ascii_set_where(c => word_bytes.has(c) or c is '.' | '+' | '-')

// Only a line that has nothing but whitespace before its comment is passed over.
spec fn Line.is_reading_of(self, bytes: [u8], number: Int) -> Bool {
  (code, comment) = bytes.cut('#')
  @comment == comment
    and @statement.is_reading_of(code, number)
    and (if @comment is some(text) { raw_text.hides_nothing(text) })
}

spec fn Statement.is_reading_of(self, code: [u8], number: Int) -> Bool {
  (self is :blank) == code.all(byte => byte.is_space())
    and (if self is :reaction(equation) { equation.position.line == number })
    and @has_its_numbers()
    and (if self is :species(declarations) { declarations.all(one => one.guesses_no_d_or_p()) })
}

spec fn is_readable(bytes: [u8], number: Int) -> Bool { parse_line(bytes, number) succeeds }

spec fn blames_each_bad_line(mistakes: [Mistake], lines: [[u8]]) -> Bool {
  every mistake in mistakes { 1 <= mistake.position.line <= lines.size }
    and every at, bytes in lines {
      mistakes.any(mistake => mistake.position.line == at + 1) == not is_readable(bytes, at + 1)
    }
}

// Returns every line, blank ones included, or fails with one mistake for each bad line.
pub fn parse(raw_lines: [[u8]]) -> List<Line> fails Unreadable {
  claim if succeeds {
    result.size == raw_lines.size
      and every at, line in result { line.is_reading_of(raw_lines[at], at + 1) }
  }

  // A line is blamed exactly when it's bad in itself, whatever is on the others.
  claim succeeds == every at, bytes in raw_lines { is_readable(bytes, at + 1) }
  claim if fails unreadable { blames_each_bad_line(unreadable.mistakes, raw_lines) }

  var lines = List<Line>(), mistakes = List<Mistake>()
  for index, bytes in raw_lines {
    // This invariant only makes the proof quicker.
    invariant if mistakes.is_empty() {
      lines.size == index and every at, line in lines { line.is_reading_of(raw_lines[at], at + 1) }
    }

    line = parse_line(bytes, index + 1) catch error {
      position = Position { line: index + 1, column: error.offset + 1 }
      mistakes.push(Mistake { position, message: error.message })
      continue
    }

    lines.push(line)
  }

  if not mistakes.is_empty() { fail Unreadable { mistakes } }
  lines
}

// A line's mistake is the first that these steps find, which needn't be the leftmost.
fn parse_line(bytes: [u8], number: Int) -> Line fails ParseError {
  claim if succeeds { result.is_reading_of(bytes, number) }

  (code, comment) = raw_text.decode(bytes).cut('#')
  var parser = Parser { scanner: scan.new(code), line: number }
  statement = parser.statement()
  if comment is some(text) { raw_text.check_comment(text, code.size + 1) }
  Line { statement, comment }
}

// Reads one line, without its comment.
type Parser { scanner: Scanner, line: Int }

fn Parser.statement(edit self) -> Statement {
  proved require identical(@scanner, scan.new(@scanner.text))
  claim if succeeds { result.is_reading_of(old @scanner.rest, old @line) }

  if @is_at_end() { return :blank }

  position = @position()
  label = @label()
  if label is none and @keyword() is some(keyword) {
    return match keyword {
      :species => :species(@declarations())
      :unwritten => :unwritten(@listings())
    }
  }

  has_ingredients = not @scanner.rest.trim_start().starts_with("->")
  left = if has_ingredients { @terms(begins_line: label is none) } else { [] }
  if not @scanner.eat_token("->") { fail @scanner.error("expected `+` or `->`") }

  has_products = not @is_at_end() and not @scanner.rest.starts_with(";")
  right = if has_products or left.is_empty() { @terms(begins_line: false) } else { [] }
  rate = if @scanner.eat_token(";") { @parameters() } else { [] }
  if not @is_at_end() {
    fail @scanner.error("expected `+`, `;` or the end of the line")
  }

  :reaction(Equation { position, label, left, right, rate })
}

fn Parser.label(edit self) -> Str? {
  var ahead = @scanner
  label = ahead.eat_word(label_bytes)
  if label.is_empty() or not ahead.eat_token(":") { return none }
  @scanner = ahead
  label
}

fn Parser.keyword(edit self) -> Keyword? {
  keyword = try keyword_at_start(@scanner.rest)
  @scanner.skip_while(name_bytes)
  keyword
}

pub fn keyword_at_start(code: Str) -> Keyword? {
  Keyword.from_name(code[..code.skip(0, name_bytes)])
}

// Reads the rest of the line as one or more items, with commas between them.
fn Parser.comma_list<T>(edit self, item: fn(edit Parser) -> T fails ParseError) -> List<T> {
  var items = List<T>()
  loop {
    items.push(item(edit self))
    if @is_at_end() { return items }
    if not @scanner.eat(",") { fail @scanner.error("expected `,` or the end of the line") }
  }
}

fn Parser.declarations(edit self) -> List<Declaration> {
  claim if succeeds { result.all(one => one.guesses_no_d_or_p()) }

  @comma_list((edit parser) => parser.declaration())
}

fn Parser.declaration(edit self) -> Declaration {
  claim if succeeds { result.guesses_no_d_or_p() }

  name = @name()
  if not @scanner.eat_token("=") {
    // The catalog refuses these with or without a formula, so don't ask for one.
    if catalog.is_built_in(name.text) { return Declaration { name, written: none, formula: none } }

    atoms = formula.parse_name(name.text) catch bad {
      advice = "write `{name.text} = FORMULA` or `{name.text} = ?`"
      fail @scanner.error_at(name.position.column - 1 + bad.offset, "{bad.message}: {advice}")
    }

    return Declaration { name, written: none, formula: atoms }
  }

  if @scanner.eat_token("?") { return Declaration { name, written: "?", formula: none } }

  start = @scanner.offset()
  written = @scanner.eat_while(name_bytes)
  atoms = formula.parse(written) catch bad {
    fail @scanner.error_at(start + bad.offset, bad.message)
  }

  Declaration { name, written, formula: atoms }
}

fn Parser.listings(edit self) -> List<Listing> { @comma_list((edit parser) => parser.listing()) }

fn Parser.listing(edit self) -> Listing {
  if @scanner.eat_token("+") { return Listing { name: @name(), sign: :made } }
  if @scanner.eat_token("-") { return Listing { name: @name(), sign: :used_up } }
  Listing { name: @name(), sign: :either }
}

fn Parser.terms(edit self, begins_line: Bool) -> List<Term> {
  claim if succeeds { result.all(term => term.has_its_amount()) }

  var terms: List<Term> = [@term(begins_line)]
  while @scanner.eat_token("+") { terms.push(@term(begins_line: false)) }
  terms
}

fn Parser.term(edit self, begins_line: Bool) -> Term {
  claim if succeeds { result.has_its_amount() }

  written = @scanner.eat_word(amount_bytes)
  if written.is_empty() {
    one = Fraction.of(1)
    proof fraction.whole_is_reduced(one)
    return Term { name: @name(), written, amount: one }
  }

  start = @scanner.offset() - written.size
  amount = Fraction.parse(written)
    else fail @scanner.error_at(start, "expected an amount such as 2, 0.35 or 1/3")

  if amount.is_zero() { fail @scanner.error_at(start, "an amount can't be 0") }

  // This comes last, since its advice on how to write an amount wouldn't mend `1.2. O3` or `00O3`.
  @refuse_ambiguous_amount(written, start, begins_line)
  Term { name: @name(), written, amount }
}

// Fails if the amount that was just read, from `start`, may have been meant as something else.
fn Parser.refuse_ambiguous_amount(self, written: Str, start: Size, begins_line: Bool) {
  // `1e+3 X` would otherwise be read as one of a species `e`, and three of X. This comes first,
  // since `3.E1` and `13E1` also fit the rules below. No amount fits both of those.
  if @scanner.rest.bytes is ['e' | 'E', '0'..='9' | '+' | '-', ..] {
    fail @scanner.error("an amount can't have an exponent, so put a space here if this is a name")
  }

  // `3. O3 -> X`, from a numbered list, would otherwise be read as three of O3.
  if begins_line and written.strip_suffix(".") is some(number) {
    advice = "write `{number}:` for a label, or `{number}` for an amount"
    fail @scanner.error_at(start, "this may be a list's number: {advice}")
  }

  // `13CO` would otherwise be read as thirteen of CO, and singlet oxygen, `1O2`, as plain O2.
  if begins_with_name(@scanner.rest) and not may_touch_name(written) {
    advice = "put a space after an amount, or begin a name with a letter"
    fail @scanner.error_at(start, "this may be an isotope or an excited state: {advice}")
  }
}

fn may_touch_name(amount: [u8]) -> Bool {
  amount is ['2'..='9'] or amount.any(byte => not byte.is_digit())
}

fn begins_with_name(text: [u8]) -> Bool { text is ['A'..='Z' | 'a'..='z' | '(', ..] }

fn Parser.name(edit self) -> Word {
  position = @position()
  start = @scanner.offset()
  text = @scanner.eat_while(name_bytes)
  if not begins_with_name(text) { fail @scanner.error_at(start, "expected a species") }

  // `0.5 (A + B)` would otherwise be read as two species, `(A` and `B)`.
  if text.count("(") != text.count(")") {
    fail @scanner.error_at(start, "the parentheses in a name have to pair up")
  }

  Word { text, position }
}

fn Parser.parameters(edit self) -> List<Parameter> {
  claim if succeeds { result.all(parameter => parameter.has_its_value()) }

  var names = Set<Text>()
  @comma_list((edit parser) => {
    name = parser.parameter_name(edit names)
    parser.parameter(name)
  })
}

// Reads a name that isn't among `names`, and adds it to them.
fn Parser.parameter_name(edit self, edit names: Set<Text>) -> Str {
  name = @scanner.eat_word(word_bytes)
  start = @scanner.offset() - name.size
  if name.bytes is not ['A'..='Z' | 'a'..='z', ..] {
    fail @scanner.error_at(start, "expected a rate parameter, such as `k = 1.8e-12`")
  }

  if names.has(name) { fail @scanner.error_at(start, "{name} is given twice") }
  names.add(name)
  name
}

fn Parser.parameter(edit self, name: Str) -> Parameter {
  claim if succeeds { result.has_its_value() }

  @scanner.expect_token("=")
  text = @scanner.eat_word(value_bytes)
  start = @scanner.offset() - text.size
  number =
    decimal.split(text) else fail @scanner.error_at(start, "expected a number such as 1.8e-12")

  // A number that's too small for a float would become 0, and switch its reaction off.
  is_zero = number.significant().0.is_empty()
  if text.to_float() is some(value) and (value == 0.0) == is_zero {
    return Parameter { name, text, value }
  }

  fail @scanner.error_at(start, "this number is outside the range of a 64-bit float")
}

// Skips blanks, and returns where the next token starts.
fn Parser.position(edit self) -> Position {
  _ = @scanner.skip_to_token()
  Position { line: @line, column: @scanner.offset() + 1 }
}

// Skips blanks, and returns whether that was all that was left.
fn Parser.is_at_end(edit self) -> Bool { @scanner.skip_to_token() is none }
