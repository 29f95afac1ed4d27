fn tidied(source: Str) -> Text { write(syntax.parse(source)) }

test "spacing is evened out, and each run of reactions is lined up" {
  messy = """
      #  Ozone
    species   O3,O1D=O ,X=?#guess
    J1 :O3+hv->O1D+O2;j=3.0E-5
    R200:O1D+H2O->2OH ;A=1.63e-10,E=-60 # JPL
    X->.50X+1/3O3
    \t
    ->NO;k=1
    \tHNO3->;k=2
    """

  expect tidied(messy) == """
    #  Ozone
    species O3, O1D = O, X = ?  #guess
    J1:   O3 + hv -> O1D + O2 ; j = 3.0E-5
    R200: O1D + H2O -> 2 OH   ; A = 1.63e-10, E = -60  # JPL
          X -> 0.5 X + 1/3 O3

    -> NO   ; k = 1
    HNO3 -> ; k = 2

    """
}

test "a long label or equation doesn't move the others" {
  long = "X".repeat(70)
  expect tidied("A->B;k=1\nA->{long};k=2\n{long}:A->B;k=3")
    == "A -> B ; k = 1\nA -> {long} ; k = 2\n{long}: A -> B ; k = 3\n"
}

test "a label or equation of the greatest width still moves the others" {
  label = "R".repeat(22)
  name = "X".repeat(59)
  expect tidied("A->B;k=1\n{label}:A->{name};k=2")
    == "{" ".repeat(24)}A -> B{" ".repeat(58)} ; k = 1\n{label}: A -> {name} ; k = 2\n"
}

test "amounts are written as plain decimals, and nothing else is rewritten" {
  (typed, tidy) = each(
    (
      "R5: ISOP + OH -> 8/25 MVK + .230 MACR + 0.63 HCHO + 1.00 XO2 ; A = 2.70E-11, E = -390.0  # 1/2 of .50",
      "R5: ISOP + OH -> 0.32 MVK + 0.23 MACR + 0.63 HCHO + XO2 ; A = 2.70E-11, E = -390.0  # 1/2 of .50",
    ),
    (
      "R1: 2. A + 007 B -> 4/2 C + 10.0 D + 100 F + 5/2 G + 1/1024 H",
      "R1: 2 A + 7 B -> 2 C + 10 D + 100 F + 2.5 G + 0.0009765625 H",
    ),
    (
      "1 HO2 + 3/3 HO2 + 1. M -> 1/2 H2O2 + 0.50 H2O2 + 01 M",
      "HO2 + HO2 + M -> 0.5 H2O2 + 0.5 H2O2 + M",
    ),
    (
      "R1: 1.000 A -> 1.000 B ; k = 1.0\nR2: A -> 1/16 B        ; k = 2",
      "R1: A -> B        ; k = 1.0\nR2: A -> 0.0625 B ; k = 2",
    ),
    (
      "species E1 = C1H4, (CH3)2S\n1.0: 1.0(CH3)2S -> 2.0 E1",
      "species E1 = C1H4, (CH3)2S\n1.0: (CH3)2S -> 2 E1",
    ),
  )

  expect tidied(each(typed, tidy)) == "{tidy}\n"
}

test "an amount is never rounded, so one with no exact decimal is a fraction in lowest terms" {
  expect tidied("2/6 A -> 010/0300 B + 44/14 C + 3/6 D") == "1/3 A -> 1/30 B + 22/7 C + 0.5 D\n"

  amount = each("0.{"9".repeat(80)}", "1.{"0".repeat(80)}1", "1{"0".repeat(80)}")
  expect tidied("A -> {amount} B") == "A -> {amount} B\n"
}

test "equal amounts look alike" (top: u16, bottom: u16, factor: u16) {
  if top == 0 or bottom == 0 or factor == 0 { return }
  expect tidied("A -> {Int(top) * factor}/0{Int(bottom) * factor} B")
    == tidied("A -> {top}/{bottom} B")
  expect tidied("A -> 0{top / 1000}.{(Int(top) % 1000).zero_pad(3)}0 B")
    == tidied("A -> {top}/1000 B")
}

test "a reaction keeps an amount of 1 just where it would otherwise begin with a keyword" {
  word = each("species", "unwritten")
  (typed, tidy) = each(
    ("1.0 {word} + 1 {word} -> 1 {word}", "1 {word} + {word} -> {word}"),
    (
      "3/3{word}->;k=1\nR1:A->;k=2",
      "    1 {word} -> ; k = 1\nR1: A ->{" ".repeat(word.size + 1)} ; k = 2",
    ),
    ("2.0 {word} -> B", "2 {word} -> B"),
    ("R1: 1 {word} -> B", "R1: {word} -> B"),
    ("-> 1 {word}", "-> {word}"),
    ("1 {word}_1 -> B", "{word}_1 -> B"),
    ("1 {word}(1) -> B", "{word}(1) -> B"),
  )

  expect tidied(each(typed, tidy)) == "{tidy}\n"
}

test "whether an equation is too long to line up depends on what's written" {
  expect tidied("A->B;k=1\nA->2.{"0".repeat(70)}B;k=2") == "A -> B   ; k = 1\nA -> 2 B ; k = 2\n"
  expect tidied("A->B;k=1\nA->1/1152921504606846976B;k=2").starts_with("A -> B ; k = 1\n")
}

expect tidied("") == ""
expect tidied("\u{feff}A -> B # é  \r\n\r\n") == "A -> B  # é\n\n"
expect tidied("A -> 2 E1") == "A -> 2 E1\n"
expect tidied("  unwritten   O2 ,H2O,+ CO2 # air") == "unwritten O2, H2O, +CO2  # air\n"
expect tidied("unwritten-O2") == "unwritten -O2\n"
