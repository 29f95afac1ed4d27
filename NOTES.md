# Notes

## Open questions about the spec
None.

## Rules that must always hold
1. My yields are never rounded: the table has exactly what I wrote, added up for each species.
2. A reaction's verdict is true. It's unchecked exactly when one of its formulas is unspecified, and
   balanced only if every element has exactly the same count on both sides. It's completed only if
   that's so once its unwritten amounts are written in. It's unbalanced only if it neither balances
   nor can be completed, and then it gets a warning.
3. No reaction is counted twice in silence. It's reported as a duplicate exactly when an earlier one
   has the same ingredients, and the same products apart from `M` and `hv`, in any order. If neither
   is open, it gets a warning even if only one of them shows its unwritten products.
4. A species on both sides stays listed as an ingredient.
5. Nothing of mine is lost in silence. Each line is read, or I'm told where it's wrong and get no
   table. A text that's cut inside a reaction's line, after its first visible character, is refused
   or gets a warning on that line.
6. The tidy text means what mine did, and keeps my comments. Equal amounts look alike in it, however
   I typed them, and tidying it again changes nothing.
7. No species has deuterium or phosphorus unless I wrote its formula after an `=`.
8. A list's `3.`, or the 13 of `13CO`, never reaches my solver as an amount.
9. A file that's read on its own isn't refused for its byte order mark when it follows another
   file's last line end.
10. Saying what's unwritten never changes what my solver gets: the species, ingredients, products,
    assistants, table and duplicates are the same without it.

## Other rules
### Lines
- Lines and columns count from 1, and a column counts bytes.
- A line that begins with the word `species` or `unwritten` is a list, unless the word is its label.
  So a reaction whose first term is a species of that name needs a label or an amount.

### Reactions
- Negative yields, ions and rate expressions are refused.
- A name needs as many `(` as `)`, in any order.
- `2E1` is taken for an amount with an exponent, so two of the species E1 is `2 E1`.
- A rate parameter is refused if it's given twice, or a 64-bit float would make it infinite or 0.
- Case matters in labels and in the names of rate parameters, so `k` and `K` are different.

### Species
- A name is its own formula only when it's declared, so an undeclared `O3` has none.
- `D` is deuterium, and is counted apart from `H`.
- A formula is refused if a count begins with 0, as in `C02`, or doesn't fit in 64 bits.
- A name that may be a nickname is refused at its first character, for the first of D, P and a count
  of 1 that it has. One that isn't a formula at all, such as `PAN`, is refused for that instead.
- An undeclared species gets one warning, at its first use. One that's declared with `?` gets none.
- Declarations that clash, and names that can't be listed as unwritten, are only reported once every
  line parses. They come together, in the order of the text.
- A name that's listed again as unwritten is compared with its first listing, even if that one was
  refused.

### Verdicts
- `M` and `hv` count when a reaction is judged open, or its amounts whole. So `HNO3 + M ->` isn't a
  deposition, `hv -> NO` isn't an emission, and one with `0.5 M` may be completed with fractions.
- An unchecked emission doesn't count as open, so after `unwritten CO2`, `-> RO2 + CO2` is a likely
  duplicate of `-> RO2`.

### Order and layout
- Species are numbered with the declared ones first, in their order, and then the others as they're
  first used. Ingredients and products keep the order in which they were first written.
- The tidy text lines up the equations and rates of neighboring reactions, apart from very long
  ones. It goes by their widths as it writes them, and not as they were typed. Its lines end in LF.
