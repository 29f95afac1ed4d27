// A text with bad lines is refused, with a mistake for each of them and for no other.

import ./drafts { Equation, Line }
import ./helpers { mistakes_in }

test "one bad line refuses the whole text" {
  expect mistakes_in("A -> B\nB => C\nC -> D") == ["2:3: expected `+` or `->`"]
}

test "every bad line is reported" {
  expect mistakes_in(concat(["A\nA -> B\n# caf", [0xe9], "\n+"]))
    == ["1:2: expected `+` or `->`", "3:6: this isn't UTF-8", "4:1: expected a species"]
}

// Each goes at the end of a reaction that has products and no rate. `offset` is where it shows.
table Slip   | ending: Str | offset: Int | message: Str {
  no_term    | "+"         | 1           | "expected a species"
  no_plus    | " NO"       | 1           | "expected `+`, `;` or the end of the line"
  negative   | "-0.1 NO"   | 0           | "expected `+`, `;` or the end of the line"
  zero       | "+0 NO"     | 1           | "an amount can't be 0"
  expression | ";k=2*T"    | 4           | "expected `,` or the end of the line"
  too_small  | ";k=1e-400" | 3           | "this number is outside the range of a 64-bit float"
  lone_cr    | "#\rNO->"   | 1           | "a line has to end in LF or CR LF, and not in CR alone"
}

test "each bad line is located among good ones" (drafted: List<(Line, Slip?, Bool)>) {
  var source = "", expected = List<Text>()
  for at, (line, slip, has_mark) in drafted {
    if has_mark { source.add("\u{feff}") }
    if slip is some(one)
        and line.statement is :reaction(equation)
        and not equation.right.is_empty() {
      start = Line { ..line, statement: :reaction(Equation { ..equation, rate: [none; 3] }) }.code()

      source.add("{start}{one.ending}\n")
      expected.push("{at + 1}:{start.size + one.offset + 1}: {one.message}")
    } else {
      source.add(line.text())
    }
  }

  expect mistakes_in(source) == expected
}
