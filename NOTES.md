# Notes

## Open questions about the spec
- **What does the lab's text look like?** SPEC.md gives no syntax and no sample. README.md defines
  one, with a reaction on each line. It has no negative yields, ions or rate expressions, and
  refuses them rather than guess. Check it against the lab's real files.
- **Is a name its own formula?** Only when a `species` line says so. Otherwise ISOP would be read as
  iodine, sulfur, oxygen and phosphorus.
- **What "only assists" a reaction?** We take it to be the third body `M`, the photon `hv`, and any
  species that comes out in the amount that went in. Since "a species on both sides stays listed as
  an ingredient", an assistant is left out of the table, but not out of the ingredients.
- **Does an assistant with no formula make a reaction unchecked?** Yes, as SPEC.md words it, even
  though its atoms would cancel. `M` and `hv` don't, since they count as having no atoms.
- **Are two reactions duplicates if their rates differ?** Yes. Both stay in the table, since a
  mechanism may mean their rates to add up.

## Rules that must always hold
1. My yields are never rounded: the table has exactly what I wrote, added up for each species.
2. A reaction is called balanced only if every element has exactly the same count on both sides,
   and unbalanced only if one doesn't.
3. A reaction with an unspecified formula is marked unchecked, and no other reaction is.
4. Reactions that differ only in term order are reported as duplicates, and reactions with different
   ingredients or products never are.
5. A species on both sides stays listed as an ingredient.
6. No line of mine is skipped: it's read, or I'm told where it's wrong and get no table.
7. The tidy text means what mine did, and keeps my comments.
