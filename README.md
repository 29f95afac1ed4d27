# Reaction Mechanism Reader

This library checks the lists of atmospheric reactions that chemists keep in text files, and turns
them into numbers for a solver. Such a list is called a mechanism. The library counts the atoms on
both sides of each reaction, and spots reactions that were written twice. It returns a table of what
each reaction uses up and makes, in exact fractions, along with warnings and a tidy copy of the
text.

It's written in Stet and called from Go, and it opens no files and solves nothing. A small command,
mechcheck, runs it on a file.

## Try it
This is the mechanism in examples/ozone.mech. Its `species` lines say what each substance is made
of, and each line after those is a reaction, with a label, an equation and a rate.

```text
# A little ozone chemistry, with two slips in it. The rates are only for show.
species O, O2, O3, NO, NO2, N2, OH, HO2, H2O, CH4, CH3O2
species O(1D) = O, ISOP = C5H8, RO2 = ?

J1: O3 + hv -> 0.9 O(1D) + 0.1 O + O2 ; j = 3.0e-5
R1: O + O2 + M -> O3 + M ; k0 = 6.0e-34, n = 2.4
R2: O(1D) + N2 -> O + N2 ; A = 2.15e-11, E = -110  # N2 only assists.
R3: NO + O3 -> NO2 + O2 ; A = 3.0e-12, E = 1500
R4: CH4 + OH -> CH3O2 + H2O ; A = 2.45e-12, E = 1775  # Its O2 is missing.
R5: ISOP + OH -> 2/3 RO2 + 1/3 HO2 ; A = 2.7e-11, E = -390
R6: O3+NO->O2+NO2;A=3.0e-12,E=1500
```
To check it, you need Stet, Go 1.21 or later, and a C compiler. Run these commands in this folder.
The first two build the library and mechcheck.

```sh
stet release mechanism.stet --lib c -o hosts/go/mechanism/lib
go -C hosts/go build -o ../../tmp/mechcheck ./cmd/mechcheck
tmp/mechcheck examples/ozone.mech
```
The last one prints a warning for each slip, and then what each reaction makes (+) and uses up (-):

```text
examples/ozone.mech:9:1: warning: atoms don't balance: O 1 -> 3
examples/ozone.mech:11:1: warning: this is a duplicate of the reaction on line 8
J1 (balanced): +0.1 O, +1 O2, -1 O3, +0.9 O(1D), hv assists
R1 (balanced): -1 O, -1 O2, +1 O3, M assists
R2 (balanced): +1 O, -1 O(1D), N2 assists
R3 (balanced): +1 O2, -1 O3, -1 NO, +1 NO2
R4 (unbalanced): -1 OH, +1 H2O, -1 CH4, +1 CH3O2
R5 (unchecked): -1 OH, +1/3 HO2, -1 ISOP, +2/3 RO2
R6 (balanced): +1 O2, -1 O3, -1 NO, +1 NO2
```
To get the tidy text in place of that table, run `tmp/mechcheck -tidy examples/ozone.mech`.

## Call it from Go
After the first command above, add the module to yours, where DIR is this folder:

```sh
go mod edit -require mechanism-reader@v0.0.0 -replace mechanism-reader=DIR/hosts/go
```
This program prints the three entries of its table, `0 O -1`, `0 O2 -1` and `0 O3 1`:

```go
package main

import (
	"fmt"
	"log"

	"mechanism-reader/mechanism"
)

func main() {
	m, err := mechanism.Read([]byte("species O, O2, O3\nO + O2 + M -> O3 + M ; k0 = 6.0e-34\n"))
	if err != nil {
		log.Fatal(err) // A *mechanism.UnreadableError lists the mistakes.
	}
	for _, warning := range m.Warnings {
		log.Printf("%v: %s", warning.Position, warning.Message)
	}
	for _, change := range m.Changes {
		fmt.Println(change.Reaction, m.Species[change.Species].Name, change.Net.RatString())
	}
}
```
Amounts are `*big.Rat`, and there's nothing to free. [mechanism.go](hosts/go/mechanism/mechanism.go)
describes the whole result. A solver builds each rate law from `Ingredients`, skipping the species
whose `Kind` is `Photon`, and applies `Changes`.

## Writing a mechanism
```text
species O2, H2O, CO2, OH, HO2, O(1D) = O, ISOP = C5H8, RO2 = ?   # A comment.
unwritten O2, H2O, +CO2
R5: ISOP + OH -> 2/3 RO2 + 0.35 HO2 ; A = 2.7e-11, E = -390
```
- **A `species` line** gives formulas, and may be anywhere. A name alone is its own formula, and a
  nickname such as ISOP gets one after an `=`. A `?` leaves the formula unspecified. A formula has
  elements, whole counts and groups, as in `(CH3)2S`.
- **A reaction** takes one line, with its ingredients on the left of the arrow and its products on
  the right. Its label and its rate are optional, and one side may be empty.
- **A name** begins with a letter or `(`, and has ASCII letters, digits, `_` and parentheses. Case
  matters. A label has letters, digits, `_` and `.`.
- **An amount** is above 0, and is written as in `2`, `0.35` or `1/3`, with any number of digits.
- **A rate** is a list of named numbers after a `;`. What they mean is up to the solver.
- **`M` and `hv`** are built in, as the third body and the photon. They count as having no atoms.
- **An `unwritten` line** lists species that any reaction may leave out, such as the O2 of the air.
  A name alone may be made or used up, one after `+` may only be made, and one after `-` may only be
  used up. There may be several such lines, anywhere, and they all apply to the whole text. They
  declare nothing, and change nothing that a solver gets.

## What comes back
### The table
The table has an entry for each species that a reaction uses up or makes. An **assistant** is `M`,
`hv`, or a species that comes out in the amount that went in. It has no entry, but all that's on the
left stays listed as an ingredient.

### Verdicts
A reaction gets the first of these verdicts that fits. Only the last has a balance warning, and atom
counts are always those of what's written.
1. It's **unchecked** if one of its species has no formula, even one that only assists.
2. It's **balanced** if every element has the same count on both sides.
3. It's **open** if it's an emission, whose left is empty, or a deposition, whose right is empty and
   whose left is one species with a total amount of 1. This needs no `unwritten` line.
4. It's **completed** if exact amounts of the species that are listed as unwritten, as their signs
   allow, would balance every element. If every total amount on both sides is whole, those amounts
   have to be whole too. Go gets them in the reaction's `Unwritten`, positive if made and negative
   if used up.
5. Otherwise it's **unbalanced**.

For example, this is examples/air.mech:

```text
# Reactions that leave out what the air is full of, with one slip. The rates are only for show.
species O2, O3, OH, HO2, H2O, CO, CO2, NO, NO2, NO3, HNO3
unwritten O2, H2O, +CO2

E1: -> 0.9 NO + 0.1 NO2 ; k = 1e6
D1: HNO3 ->             ; k = 1e-5
R4: O3 + NO -> NO2      ; k = 1.9e-14
R5: OH + CO + M -> HO2  ; k = 2.4e-13
R6: NO3 + NO -> NO2     ; k = 2.6e-11  # It makes two NO2.
```
And this is what `tmp/mechcheck examples/air.mech` prints:

```text
examples/air.mech:9:1: warning: atoms don't balance: N 2 -> 1, O 4 -> 2
E1 (open): +0.9 NO, +0.1 NO2
D1 (open): -1 HNO3
R4 (completed): -1 O3, -1 NO, +1 NO2, +1 O2 unwritten
R5 (completed): -1 OH, +1 HO2, -1 CO, M assists, -1 O2 unwritten, +1 CO2 unwritten
R6 (unbalanced): -1 NO, +1 NO2, -1 NO3
```

A slip that the listed species can explain passes as completed. `NO2 + O3 -> NO`, where NO3 was
meant, is completed with 2 O2. That's likelier with fractional yields, since the unwritten amounts
needn't be whole then. A forgotten OH is caught in `HO2 + NO -> NO2`, but in
`HO2 + NO -> 0.9 NO2 + 0.1 NO3` it passes as 0.2 O2 and 0.5 H2O. So look over the unwritten amounts.

### Duplicates
A **duplicate** has the same total amount of each species on each side as an earlier reaction,
whatever its label and rate, and apart from `M` and `hv` on the right. So `OH + OH` matches `2 OH`,
`0.5` matches `1/2`, and `A + M -> B` matches `A + M -> B + M`, though not `A -> B`.

A **likely duplicate** may also differ in those of its products that are listed as unwritten,
whatever their signs. So after `unwritten O2`, `O3 + NO -> NO2 + O2` matches `O3 + NO -> NO2`. Open
reactions aren't compared in this way, and a duplicate is never called a likely one as well.

Both kinds get a warning that names the first reaction that they match, but only a duplicate is in
Go's `Duplicates`. Both stay in the table, since a mechanism may mean their rates to add up. Neither
rule catches reactions whose ingredients differ, such as `OH + CO -> HO2` and
`OH + CO + O2 -> HO2 + CO2`, or yields that were rounded, such as `1/3` and `0.333`.

### Warnings
Each warning has a line and a column. Besides those for unbalanced atoms and duplicates, there are
warnings for a missing rate, a label that's used twice, a species that's declared twice or never,
and one that's listed twice as unwritten with the same sign.

A last line with no LF gets a warning too, unless it's empty or only blanks. The text may have been
cut short, so that `k = 1.8e-1` was once `k = 1.8e-14`. A cut between lines can't be seen.

### The tidy text
The tidy text differs from the original only in whitespace, in leaving out byte order marks, and in
how amounts are written. Everything stays on its line, and terms keep their order and aren't merged.

It and mechcheck write amounts in one style: a plain decimal with no exponent and no spare zeros
or point, so `1/2`, `.5` and `0.500` all become `0.5`. Nothing is rounded, so an amount with no
exact decimal is a fraction in lowest terms, and `2/6` becomes `1/3`. The tidy text leaves out an
amount of 1, unless a reaction's line would then begin with the word `species` or `unwritten`.

## What's refused
If any line can't be read, there's no table, since a solver would run happily without that line. The
error has the first mistake that's found in each such line, which needn't be the leftmost. A line is
checked first for bytes that aren't UTF-8, then for a CR that isn't part of its end, then for its
syntax, and last for what its comment holds.

These are refused because they could be misread:
- **A nickname** can't stand alone on a `species` line. A name is taken for one if, read as a
  formula, it has the element D, the element P, or a written count that is exactly 1, as `O1D`,
  `ISOP` and `O1S` do. A formula after `=` may have all three, so heavy water is `D2O = D2O`. The
  rule doesn't catch every nickname. `BC` and `CFC11` still pass as formulas, and get the wrong
  atoms unless they're given an `=`.
- **An exponent** can't be part of an amount, so `0.2E+01 O` is refused. But Fortran's `0.2D+01 O`
  is read as 0.2 D and one O.
- **A list's number** can't begin a line. A reaction with no label is refused if it begins with an
  amount that ends in a point, as `3. O3 + NO -> NO2` does, so write `3:` for a label or `3` for an
  amount. Elsewhere `3.` is an amount, and the numbers of `3 O3` and `3.1 O3` always are.
- **An isotope's or an excited state's number** can't begin a name. An amount that's only digits
  needs a blank before its name, unless it's one digit from 2 to 9. So `13CO` and `1O2` need names
  that begin with a letter, such as `CO_13` and `O2(1D)`, and thirteen of CO is `13 CO`. The digits
  of `3O2` and `7Be` are still read as amounts.
- **A line end** has to be LF or CR LF. A comment can't have another kind of line break, such as a
  form feed or U+2028, since it would hide what an editor shows as the next line.
- **A byte order mark** may only begin a line. One mark there is ignored, and columns count after
  it, so files can be joined into one text if each ends with a line end. Any other mark is a
  mistake, even in a comment, since a line end may be missing before it. With no mark, such a join
  can't be seen, and a comment swallows the next file's first line.

A text whose lines can all be read is still refused in these cases:
- It declares `M` or `hv`, or gives one name two formulas.
- A name on an `unwritten` line is `M` or `hv`, is undeclared or declared with `?`, or was listed
  before with a different sign.
- A listed name's formula can be made by adding and subtracting any amounts of those listed before
  it. With both O2 and O3 listed, nobody could say which was left out.

## Speed and size

mechcheck takes about 0.05 s for 500 reactions of eight terms each, and 2 s and 300 MB for 20,000.
Very long numbers are much slower: one amount of 100,000 digits takes 5 s, and one of 300,000 takes
a minute. A reaction with 2,000 different denominators takes 9 s. A few unwritten species add
little, but the longest possible list, of 119 with every element in each, takes up to 20 s. `Read`
has no limits and can't be canceled, so if a text comes from strangers, limit its size and the
length of its lines.

## What's proved, and what's tested
Stet's prover checks each promise below for every possible text, where a test only tries some. The
proofs don't promise that a call finishes, and they all rely on three jobs that are only tested:
- **Parsing one line:** whether it's refused, which kind of line it is, and finding its label,
  sides, names, signs, numbers and formulas.
- **Reading a formula:** which elements there are, and how many atoms of each it has. The proofs of
  balance start from those counts.
- **The Go code,** which copies out the result and prints mechcheck's table.

**Proved of the text:**
- No line is skipped. A line counts as blank only if it has nothing but whitespace before its
  comment.
- If any lines can't be parsed, the text is refused, and the error names just those lines.
- If every line parses, the text is refused exactly when it declares `M` or `hv`, gives one name two
  formulas, or lists a name as unwritten against the rules above.
- One byte order mark at the start of a line is left out before that line is parsed.
- No comment has any kind of line break, or a byte order mark. So none hides what an editor shows as
  the next line, or the first line of a joined file that begins with a mark.
- Each amount is exactly what its digits say, and is above 0. Each rate parameter's value is the
  64-bit float that's nearest to its digits.

**Proved of the mechanism that's returned:**
- It has every reaction that was parsed and no other, in order, with its line, label and rate.
- No name is listed twice among the species, and each has the formula that it was declared with. An
  undeclared one has none, apart from `M` and `hv`, which have no atoms.
- No species has deuterium or phosphorus unless its formula was written after an `=`.
- A reaction's ingredients and products are exactly the sums of its terms, and every species on the
  left is an ingredient, even if it's on the right too.
- The table has one entry for each species, other than `M` and `hv`, whose amount a reaction
  changes, and no other entries. Each loss, gain and net change is exact. The reaction's other
  species are its assistants.
- Each reaction gets the first of the five verdicts above that fits it. So it's never called
  balanced if an element's totals differ, or unbalanced if it could be completed.
- An unchecked reaction has no atom counts. Any other has exact counts for each of its elements.
- A completed reaction balances exactly, in every element, once its unwritten amounts are written
  in. They're of listed species, keep to their signs, are whole if they have to be, are never 0, and
  are in the order of the species. No other reaction has any.
- A reaction is listed as a duplicate, once, exactly when an earlier one has the same ingredients,
  and the same products apart from `M` and `hv`. It points to the first of those. The order of the
  terms makes no difference.
- Each unbalanced reaction and each duplicate has a warning of that kind, on its line.
- Each likely duplicate has a warning on its line, as a duplicate or a likely one. Which of the two
  it gets is only tested.
- A reaction whose line has no LF has a warning of a missing line end on that line.

**Proved of how one term is tidied:**
- An amount of 1 is left out. Any other is written before the name, with exactly the value that was
  typed.
- Two terms of one species with equal amounts look alike, however they were typed.

**Also only tested:**
- The tidy text as a whole: that it means what the original did, keeps its comments, has its amounts
  in the style above, and doesn't change when it's tidied again. That includes putting the 1 back in
  `1 species -> X`.
- That a list's `3.` and the 13 of `13CO` are refused.
- The other kinds of warning, a missing line end after anything but a reaction, and that no warning
  is false.
- All columns and messages, and the lines given for clashing declarations and bad `unwritten` names.
- That a name alone is refused for a count of 1, and that one with no D, P or count of 1 is never
  taken for a nickname.
- The order of the species, ingredients and products, and that each species was declared or used.
- That a solver gets just the same without the `unwritten` lines.

**Checked at run time:** the indexes and sizes that aren't proved safe, and two steps of the algebra
that's done for each species listed as unwritten. If such a check failed, `Read` would return an
error.

## Working on it
`stet prove --thorough` checks the proofs, and `stet test --thorough --scripts` runs all the tests,
including Go's. Start reading at `read` in mechanism.stet, which states the main promises and calls
the modules in src/. The lemmas that their proofs use are in src/proofs/.

A module's own tests are beside it, as the grammar's are in src/syntax.tests. The others are in
tests/, by topic:

| File | Topic |
|-|-|
| lines.tests | Line ends, byte order marks and comments |
| amounts.tests | Digits that may not be an amount |
| species.tests | Declarations and nicknames |
| unwritten.tests | What an `unwritten` line may list |
| mistakes.tests | How bad lines are reported |
| changes.tests | The table and assistants |
| verdicts.tests | Atom counts and verdicts |
| duplicates.tests | Duplicates and likely duplicates |
| tidy.tests | The tidy text |

tests/model.tests compares all that's read from generated texts with a plain model of the rules, and
tests/unwritten_model.tests has a second model, for texts with `unwritten` lines. The numbers that
reach Go are compared with Go's own parsers, and mechcheck's amounts with the tidy text's.
