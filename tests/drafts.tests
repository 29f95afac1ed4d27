// Mechanisms for tests to generate, and the text that a chemist would write for each.

// `formula` is what a species line gives it, and `atoms` is the same, with each atom written out.
// One name begins with the keyword `species`, which it mustn't be taken for.
pub table Substance | spelling: Str | formula: Str | atoms: Str {
  oxygen            | "O2"          | "O2"         | "O O"
  nitric_oxide      | "NO"          | "ON"         | "N O"
  dimer             | "(NO)2"       | "N2O2"       | "N N O O"
  excited           | "O(1D)"       | "O"          | "O"
  bromine_oxide     | "BrO"         | "BrO"        | "Br O"
  chloromethane     | "CH3Cl"       | "ClCH3"      | "C H H H Cl"
  heavy_water       | "HDO"         | "DOH"        | "H D O"
  sulfide           | "species_1"   | "(CH3)2S"    | "C C H H H H H H S"
  lumped            | "RO2"         | "?"          | ""
  nitrite           | "ONO"         | "NO2"        | "N O O"
  third_body        | "M"           | ""           | ""
  photon            | "hv"          | ""           | ""
}

pub fn Substance.is_built_in(self) -> Bool { self is :third_body | :photon }

// The model counts in twelfths, so it needs no fractions.
pub table Amount | spelling: Str               | twelfths: Int {
  implied        | ""                          | 12
  one            | "1.0"                       | 12
  two            | "2"                         | 24
  half           | ".5"                        | 6
  quarters       | "2/4"                       | 6
  third          | "1/3"                       | 4
  long           | "10.7500000000000000000000" | 129
}

pub table Number | spelling: Str          | value: F64 {
  one            | "1.0"                  | 1.0
  zero           | "0"                    | 0.0
  negative       | "-390"                 | -390.0
  long           | "1.23456789012345e-12" | 1.23456789012345e-12
  signed         | "+6.E+34"              | 6e34
}

pub table Label | spelling: Str {
  plain         | "R1"
  lowercase     | "r1"
  number        | "12"
  dotted        | "jpl_4.b"
  keyword       | "species"
  other_keyword | "unwritten"
}

pub table Comment | spelling: Str {
  empty           | ""
  prose           | "  at 298 K,\tfrom  Ångström "
  code            | "R1: O2 -> NO ; k = 1 # species M"
}

pub table Gap | spelling: Str {
  tight       | ""
  space       | " "
  wide        | " \t"
}

pub data Term { amount: Amount, substance: Substance }

// The rate has a number, or none, for each of `parameter_names`.
pub data Equation { label: Label?, left: List<Term>, right: List<Term>, rate: [Number?; 3] }
  where left.size + right.size > 0

const parameter_names: List<Text> = ["k", "K", "E_a2"]

pub fn Equation.parameters(self) -> List<(Text, Number)> {
  var parameters = List<(Text, Number)>()
  for at, name in parameter_names {
    if @rate[at] is some(number) { parameters.push((name, number)) }
  }

  parameters
}

// With `is_bare`, a name that can be its own formula is written alone.
pub data Declaration { substance: Substance, is_bare: Bool } where not substance.is_built_in()
pub type Declarations = List<Declaration> where it.size > 0

pub type Statement = blank | species(Declarations) | reaction(Equation)

// The gap comes before each token, and after the last.
pub data Line { statement: Statement, comment: Comment?, gap: Gap, has_cr: Bool }

// `substance` is set if the token is the name of one.
data Token { text: Text, substance: Substance? = none }

fn name_of(substance: Substance) -> Token { Token { text: substance.spelling, substance } }

fn plain(texts: [Text]) -> List<Token> { texts.map(text => Token { text }) }

fn Term.tokens(self) -> List<Token> {
  if @amount is :implied { return [name_of(@substance)] }
  [Token { text: @amount.spelling }, name_of(@substance)]
}

fn Declaration.tokens(self) -> List<Token> {
  if @is_bare and @substance is not :excited | :heavy_water | :sulfide | :lumped {
    return [name_of(@substance)]
  }

  [name_of(@substance), Token { text: "=" }, Token { text: @substance.formula }]
}

fn Equation.tokens(self) -> List<Token> {
  var tokens = if @label is some(label) { plain([label.spelling, ":"]) } else { [] }
  tokens += @left.map(term => term.tokens()).join(plain(["+"])) + plain(["->"])
  tokens += @right.map(term => term.tokens()).join(plain(["+"]))
  for at, (name, number) in @parameters() {
    tokens += plain([if at == 0 { ";" } else { "," }, name, "=", number.spelling])
  }

  tokens
}

fn Line.tokens(self) -> List<Token> {
  match @statement {
    :blank => []
    :species(found) => plain(["species "]) + found.map(one => one.tokens()).join(plain([","]))
    :reaction(equation) => equation.tokens()
  }
}

// The line without its comment or its end.
pub fn Line.code(self) -> Text {
  @tokens().map(token => "{@gap.spelling}{token.text}").join("") + @gap.spelling
}

pub fn Line.text(self) -> Text {
  comment = if @comment is some(one) { "#{one.spelling}" } else { "" }
  "{@code()}{comment}{if @has_cr { "\r\n" } else { "\n" }}"
}

pub fn text_of(lines: [Line]) -> Text { lines.map(line => line.text()).join("") }

// A place where a substance is named.
pub data Mention { substance: Substance, line: Int, column: Int, is_declaration: Bool }

pub fn mentions_in(lines: [Line]) -> List<Mention> {
  var mentions = List<Mention>()
  for at, line in lines {
    is_declaration = line.statement is :species(_)
    var column = 1
    for token in line.tokens() {
      column += line.gap.spelling.size
      if token.substance is some(substance) {
        mentions.push(Mention { substance, line: at + 1, column, is_declaration })
      }

      column += token.text.size
    }
  }

  mentions
}
