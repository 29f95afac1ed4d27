# Notes

## Open questions about the spec
None.

## Rules that must always hold
1. My yields are never rounded: the table has exactly what I wrote, added up for each species.
2. A reaction is called balanced only if every element has exactly the same count on both sides,
   and unbalanced only if one doesn't.
3. A reaction with an unspecified formula is marked unchecked, and no other reaction is.
4. A reaction is reported as a duplicate exactly when an earlier one has the same ingredients, and
   the same products apart from `M` and `hv`. The order of the terms makes no difference.
5. A species on both sides stays listed as an ingredient.
6. No line of mine is skipped: it's read, or I'm told where it's wrong and get no table.
7. The tidy text means what mine did, and keeps my comments.
8. No species has deuterium or phosphorus unless I wrote its formula after an `=`.
9. A file that's read on its own isn't refused for its byte order mark when it follows another
   file's last line end.
10. A completed reaction balances exactly, in every element, once its unwritten amounts are written
    in.
11. A reaction that can be completed is never called unbalanced, and each unbalanced one gets its
    warning.
12. Saying what's unwritten never changes what my solver gets: the species, ingredients, products,
    assistants, table and duplicates are the same without it.
13. Equal amounts look alike in the tidy text, however I typed them.
14. Tidying a tidy text changes nothing.
15. A reaction that isn't open gets a warning whenever it repeats an earlier such reaction, even if
    only one of them shows its unwritten products.
16. A list's `3.`, or the 13 of `13CO`, never reaches my solver as an amount.
17. A text that's cut inside a reaction's line, after its first visible character, is refused or
    gets a warning on that line.

## Other rules
- The syntax is the one in README.md. It has no negative yields, ions or rate expressions, and they
  are refused.
- A name only needs as many `(` as `)`, so `A)(B` and `()` pass, and `2(OH)` is two of a species
  `(OH)`. An amount or a rate parameter may have any number of digits.
- Species are numbered with the declared ones first, in their order, and then the others as they're
  first used. Ingredients and products keep the order in which they were first written.
- A name is its own formula only when it's declared, so an undeclared `O3` has none.
- A name that may be a nickname is refused at its first character, for the first of D, P and a count
  of 1 that it has. One that isn't a formula at all, such as `PAN`, is refused for that instead.
- An undeclared species gets one warning, at its first use. One that's declared with `?` gets none.
- Declaring a species again with a different formula is a mistake, and so is declaring `M` or `hv`.
  These are only reported once every line parses.
- Mistakes in `unwritten` lines are reported together with those, in the order of the text. A name
  that's listed again is compared with its first listing, even if that one was refused.
- A line that begins with the word `unwritten` is a list, unless the word is its label. So a
  reaction whose first term is a species of that name needs a label or an amount, as with `species`.
- An emission or a deposition is open even if the listed species could complete it, as in `O2 ->`.
- `M` and `hv` count when a reaction is judged open, or its amounts whole. So `HNO3 + M ->` isn't a
  deposition, `hv -> NO` isn't an emission, and one with `0.5 M` may be completed with fractions.
- An assistant is what README.md says. One with no formula makes its reaction unchecked, even though
  its atoms would cancel. `M` and `hv` don't, since they count as having no atoms.
- An unchecked reaction has no atom counts.
- Reactions are duplicates whatever their rates. Both stay in the table, since a mechanism may mean
  their rates to add up.
- Only the verdict makes a reaction open. So an unchecked emission is compared, and after
  `unwritten CO2`, `-> RO2 + CO2` is a likely duplicate of `-> RO2`.
- `D` is deuterium, and is counted apart from `H`.
- A formula is refused if a count begins with 0, as in `C02`, or doesn't fit in 64 bits.
- An amount can't have an exponent, so `2E1` is refused, and two of the species E1 is `2 E1`.
  `13E1`, and `3.E1` at the start of a line, get that same mistake, at the E.
- A rate parameter is refused if it's given twice, or a 64-bit float would make it infinite or 0.
- Case matters in labels and in the names of rate parameters, so `k` and `K` are different.
- The text is UTF-8, with LF or CR LF line ends, and the tidy text has LF ends. Lines and columns
  count from 1, and a column counts bytes.
- A second byte order mark at the start of a line is a mistake.
- A comment can't have another kind of line break, such as a form feed or U+2028, since it would
  hide what an editor shows as the next line.
- The tidy text lines up the equations and rates of neighboring reactions, apart from very long
  ones. It goes by their widths as it writes them, and not as they were typed.
