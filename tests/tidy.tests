// The tidy text: how it looks, and that it means what the original did.

import /mechanism
import /src/tidy
import ./helpers { lines_in }

fn tidied(source: Str) -> Text { tidy.write(lines_in(source)) }

test "spacing is evened out, and each run of reactions is lined up" {
  messy = """
      #  Ozone
    species   O3,O1D=O ,X=?#guess
    J1 :O3+hv->O1D+O2;j=3.0E-5
    R200:O1D+H2O->2OH ;A=1.63e-10,E=-60 # JPL
    X->.50X+1/3O3
    \t
    ->NO;k=1
    \tHNO3->;k=2
    """

  expect tidied(messy) == """
    #  Ozone
    species O3, O1D = O, X = ?  #guess
    J1:   O3 + hv -> O1D + O2 ; j = 3.0E-5
    R200: O1D + H2O -> 2 OH   ; A = 1.63e-10, E = -60  # JPL
          X -> 0.5 X + 1/3 O3

    -> NO   ; k = 1
    HNO3 -> ; k = 2

    """
}

test "a long label or equation doesn't move the others" {
  long = "X".repeat(70)
  expect tidied("A->B;k=1\nA->{long};k=2\n{long}:A->B;k=3")
    == "A -> B ; k = 1\nA -> {long} ; k = 2\n{long}: A -> B ; k = 3\n"
}

test "a label or equation of the greatest width still moves the others" {
  label = "R".repeat(22)
  name = "X".repeat(59)
  expect tidied("A->B;k=1\n{label}:A->{name};k=2")
    == "{" ".repeat(24)}A -> B{" ".repeat(58)} ; k = 1\n{label}: A -> {name} ; k = 2\n"
}

test "amounts are written as plain decimals, and nothing else is rewritten" {
  (typed, expected) = each(
    (
      "R5: ISOP + OH -> 8/25 MVK + .230 MACR + 0.63 HCHO + 1.00 XO2 ; A = 2.70E-11, E = -390.0  # 1/2 of .50",
      "R5: ISOP + OH -> 0.32 MVK + 0.23 MACR + 0.63 HCHO + XO2 ; A = 2.70E-11, E = -390.0  # 1/2 of .50",
    ),
    (
      "R1: 2. A + 007 B -> 4/2 C + 10.0 D + 100 F + 5/2 G + 1/1024 H",
      "R1: 2 A + 7 B -> 2 C + 10 D + 100 F + 2.5 G + 0.0009765625 H",
    ),
    (
      "1 HO2 + 3/3 HO2 + 1. M -> 1/2 H2O2 + 0.50 H2O2 + 01 M",
      "HO2 + HO2 + M -> 0.5 H2O2 + 0.5 H2O2 + M",
    ),
    (
      "R1: 1.000 A -> 1.000 B ; k = 1.0\nR2: A -> 1/16 B        ; k = 2",
      "R1: A -> B        ; k = 1.0\nR2: A -> 0.0625 B ; k = 2",
    ),
    (
      "species E1 = C1H4, (CH3)2S\n1.0: 1.0(CH3)2S -> 2.0 E1",
      "species E1 = C1H4, (CH3)2S\n1.0: (CH3)2S -> 2 E1",
    ),
  )

  expect tidied(each(typed, expected)) == "{expected}\n"
}

test "an amount is never rounded, so one with no exact decimal is a fraction in lowest terms" {
  expect tidied("2/6 A -> 010/0300 B + 44/14 C + 3/6 D") == "1/3 A -> 1/30 B + 22/7 C + 0.5 D\n"

  amount = each("0.{"9".repeat(80)}", "1.{"0".repeat(80)}1", "1{"0".repeat(80)}")
  expect tidied("A -> {amount} B") == "A -> {amount} B\n"
}

test "equal amounts look alike" (top: u16, bottom: u16, factor: u16) {
  if top == 0 or bottom == 0 or factor == 0 { return }
  expect tidied("A -> {Int(top) * factor}/0{Int(bottom) * factor} B")
    == tidied("A -> {top}/{bottom} B")
  expect tidied("A -> 0{top / 1000}.{(Int(top) % 1000).zero_pad(3)}0 B")
    == tidied("A -> {top}/1000 B")
}

test "a reaction keeps an amount of 1 just where it would otherwise begin with a keyword" {
  word = each("species", "unwritten")
  (typed, expected) = each(
    ("1.0 {word} + 1 {word} -> 1 {word}", "1 {word} + {word} -> {word}"),
    (
      "3/3{word}->;k=1\nR1:A->;k=2",
      "    1 {word} -> ; k = 1\nR1: A ->{" ".repeat(word.size + 1)} ; k = 2",
    ),
    ("2.0 {word} -> B", "2 {word} -> B"),
    ("R1: 1 {word} -> B", "R1: {word} -> B"),
    ("-> 1 {word}", "-> {word}"),
    ("1 {word}_1 -> B", "{word}_1 -> B"),
    ("1 {word}(1) -> B", "{word}(1) -> B"),
  )

  expect tidied(each(typed, expected)) == "{expected}\n"
}

test "whether an equation is too long to line up depends on what's written" {
  expect tidied("A->B;k=1\nA->2.{"0".repeat(70)}B;k=2") == "A -> B   ; k = 1\nA -> 2 B ; k = 2\n"
  expect tidied("A->B;k=1\nA->1/1152921504606846976B;k=2").starts_with("A -> B ; k = 1\n")
}

expect tidied("") == ""
expect tidied("\u{feff}A -> B # é  \r\n\r\n") == "A -> B  # é\n\n"
expect tidied("A -> 2 E1") == "A -> 2 E1\n"
expect tidied("  unwritten   O2 ,H2O,+ CO2 # air") == "unwritten O2, H2O, +CO2  # air\n"
expect tidied("unwritten-O2") == "unwritten -O2\n"

pub fn expect_faithful_tidy(source: Str) {
  found = mechanism.read(source) catch _ { return }
  again = mechanism.read(found.tidy)
  expect without_blanks_or_amounts(found.tidy) == without_blanks_or_amounts(source)
  expect comments_in(found.tidy) == comments_in(source)
  expect again.tidy == found.tidy
  expect (again.species, again.changes, again.duplicates)
    == (found.species, found.changes, found.duplicates)
  expect again.reactions.map(
    one => (one.position.line, one.label, one.ingredients, one.products, one.rate)
  )
    == found.reactions.map(
      one => (one.position.line, one.label, one.ingredients, one.products, one.rate)
    )
}

fn comments_in(text: Str) -> List<Str?> { text.lines().map(line => line.cut('#').1?.trim_end()) }

fn without_blanks_or_amounts(text: Str) -> List<Text> {
  text.lines().map(line => without_amounts(line.words().list().join("")))
}

// A reaction's terms come between its label and its rate or comment. The line has no blanks.
fn without_amounts(line: Str) -> Text {
  code = line.cut('#').0.cut(';').0
  (start, right) = code.cut_text("->")
  products = right else return line
  left = start.cut(':').1 else start
  "{start[..start.size - left.size]}{names_in(left)}->{names_in(products)}{line[code.size..]}"
}

fn names_in(side: Str) -> Text {
  side.split('+').map(term => "{term[term.skip(0, ascii_set("0123456789./"))..]}").join("+")
}

const pieces: List<Text> = [
  "", " ", "\n", "#", "species ", ",", "=", "?", ":", "2", ".", "/", "E", "e1", "O", "(", ")", "+",
  "-", "->", ";", "k=1", "unwritten ",
]

test "any text near a good one that can be read is tidied faithfully" {
  source = each(
    "species X=O2,Y=?,NO #a\nR1:2X+M->.5Y+1/3 E+NO;k=1e-3,n=2#b\n->X\nunwritten+X,NO#c\n",
    "1.0species+1 unwritten->2/6X;k=1.0\n01 unwritten->1 E1+1/8Y\n1:1 species->1.(X)\n",
  )

  expect mechanism.read(source) succeeds
  at = each(0..source.size)
  for piece in pieces {
    expect_faithful_tidy(source[..at] + piece + source[at..])
    expect_faithful_tidy(source[..at] + piece + source[at + 1..])
  }
}
