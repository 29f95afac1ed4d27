fn tidied(source: Str) -> Text { write(syntax.parse(source)) }

test "spacing is evened out, and each run of reactions is lined up" {
  messy = """
      #  Ozone
    species   O3,O1D=O ,X=?#guess
    J1 :O3+hv->O1D+O2;j=3.0E-5
    R200:O1D+H2O->2OH ;A=1.63e-10,E=-60 # JPL
    X->.50X+1/3O3
    \t
    ->NO;k=1
    \tHNO3->;k=2
    """

  expect tidied(messy) == """
    #  Ozone
    species O3, O1D = O, X = ?  #guess
    J1:   O3 + hv -> O1D + O2 ; j = 3.0E-5
    R200: O1D + H2O -> 2 OH   ; A = 1.63e-10, E = -60  # JPL
          X -> .50 X + 1/3 O3

    -> NO   ; k = 1
    HNO3 -> ; k = 2

    """
}

test "a long label or equation doesn't move the others" {
  long = "X".repeat(70)
  expect tidied("A->B;k=1\nA->{long};k=2\n{long}:A->B;k=3")
    == "A -> B ; k = 1\nA -> {long} ; k = 2\n{long}: A -> B ; k = 3\n"
}

test "a label or equation of the greatest width still moves the others" {
  label = "R".repeat(22)
  name = "X".repeat(59)
  expect tidied("A->B;k=1\n{label}:A->{name};k=2")
    == "{" ".repeat(24)}A -> B{" ".repeat(58)} ; k = 1\n{label}: A -> {name} ; k = 2\n"
}

expect tidied("") == ""
expect tidied("\u{feff}A -> B # é  \r\n\r\n") == "A -> B  # é\n\n"
expect tidied("A -> 2 E1") == "A -> 2 E1\n"
expect tidied("  unwritten   O2 ,H2O,+ CO2 # air") == "unwritten O2, H2O, +CO2  # air\n"
expect tidied("unwritten-O2") == "unwritten -O2\n"
