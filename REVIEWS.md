# Reviews

## 2027-01-07, at 280df7b
**I found no bug.**

### What I tried
All of it went through a release build, by mechcheck or by a Go caller with 16 goroutines.
- The ticket's six cases, README.md's example files, and about 90 odd texts: keywords as names,
  ions, exponents, rates and counts at their limits, odd line breaks, and joined or cut files.
- 6,000 texts built from known answers, with amounts spelled in many ways. Their formulas, sides,
  net changes, verdicts, unwritten amounts, duplicates and tidy equations matched a model of my own.
- 150,000 damaged texts, with no panic. Each of the 22,501 texts of both kinds that could be read
  meant the same once it was tidied, and tidying it again changed nothing.
- Large texts. 20,000 reactions take 2 s, and 80,000 take 9 s and 1.2 GB. A line of 50,000 terms,
  and a formula nested a million deep, each take under a second. 120,000 calls showed no leak.

### For the owner to decide
These follow the rules as they're written, but could hurt a chemist. The worst are first, and ` / `
stands for a line end.
1. **Should a joined file be able to lose its first line?** README.md says that each file has to end
   with a line end. If one ends in `O + O2 -> O3 ; k = 1 # JPL` without it, and the next begins with
   `O3 + hv -> O + O2 ; j = 1`, the photolysis becomes part of the comment, with no warning. That's
   so even if a byte order mark shows where the files meet. Only a job runner that puts a line end
   between files is safe.
2. **Should digits that touch a name always be an amount?** Chemists write isotopes and excited
   states that way, and neither of these gets a warning:
   - `species CO, CO2, OH, HO2, O2` / `unwritten O2` / `13CO + OH -> 13CO2 + HO2 ; k = 1` is
     completed with -7 O2, and the solver gets -13 CO and +13 CO2.
   - In `species O2` / `1O2 + M -> O2 + M ; k = 1`, singlet oxygen is plain O2, so the reaction
     changes nothing. The tidy text is now `O2 + M -> O2 + M`, which no longer shows what was meant.
3. **Should a reaction with and without its unwritten species be a duplicate?** After
   `unwritten O2`, `O3 + NO -> NO2` and `O3 + NO -> NO2 + O2` get no warning, as that ticket asked.
   So lists that are merged from both styles use up ozone twice as fast.
4. **Should Fortran's exponent be refused too?** `O2 -> 0.2E+01 O` is refused, but
   `O2 -> 0.2D+01 O` is read and tidied as `O2 -> 0.2 D + O`. The only sign is a warning that D
   isn't declared.
5. **Are the limits in README.md still acceptable?**
   - `NO2 + O3 -> NO`, a slip for NO3, is completed with +2 O2 and no warning.
   - `species HC5, HC5O2, O2` takes two nicknames for formulas, so `HC5 + O2 -> HC5O2` is called
     balanced on atoms that nobody gave it.
   - `Read` can't be canceled. One amount of 100,000 digits takes 4 s in an unchecked reaction, and
     13 s in one with four elements to count.
