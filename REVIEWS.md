# Reviews

The owner has since answered all eight questions below. README.md has today's rules and limits.

## 2027-01-07, at 280df7b
**I found no bug.**

### What I tried
All of it went through a release build, by mechcheck or by a Go caller with 16 goroutines.
- The ticket's six cases, README.md's example files, and about 90 odd texts: keywords as names,
  ions, exponents, rates and counts at their limits, odd line breaks, and joined or cut files.
- 6,000 texts built from known answers, with amounts spelled in many ways. Their formulas, sides,
  net changes, verdicts, unwritten amounts, duplicates and tidy equations matched a model of my own.
- 150,000 damaged texts, with no panic. Each of the 22,501 texts of both kinds that could be read
  meant the same once it was tidied, and tidying it again changed nothing.
- Large texts. 20,000 reactions take 2 s, and 80,000 take 9 s and 1.2 GB. A line of 50,000 terms,
  and a formula nested a million deep, each take under a second. 120,000 calls showed no leak.

### For the owner to decide
These follow the rules as they're written, but could hurt a chemist. The worst are first, and ` / `
stands for a line end.
1. **Should a joined file be able to lose its first line?** README.md says that each file has to end
   with a line end. If one ends in `O + O2 -> O3 ; k = 1 # JPL` without it, and the next begins with
   `O3 + hv -> O + O2 ; j = 1`, the photolysis becomes part of the comment, with no warning. That's
   so even if a byte order mark shows where the files meet. Only a job runner that puts a line end
   between files is safe.
2. **Should digits that touch a name always be an amount?** Chemists write isotopes and excited
   states that way, and neither of these gets a warning:
   - `species CO, CO2, OH, HO2, O2` / `unwritten O2` / `13CO + OH -> 13CO2 + HO2 ; k = 1` is
     completed with -7 O2, and the solver gets -13 CO and +13 CO2.
   - In `species O2` / `1O2 + M -> O2 + M ; k = 1`, singlet oxygen is plain O2, so the reaction
     changes nothing. The tidy text is now `O2 + M -> O2 + M`, which no longer shows what was meant.
3. **Should a reaction with and without its unwritten species be a duplicate?** After
   `unwritten O2`, `O3 + NO -> NO2` and `O3 + NO -> NO2 + O2` get no warning, as that ticket asked.
   So lists that are merged from both styles use up ozone twice as fast.
4. **Should Fortran's exponent be refused too?** `O2 -> 0.2E+01 O` is refused, but
   `O2 -> 0.2D+01 O` is read and tidied as `O2 -> 0.2 D + O`. The only sign is a warning that D
   isn't declared.
5. **Are the limits in README.md still acceptable?**
   - `NO2 + O3 -> NO`, a slip for NO3, is completed with +2 O2 and no warning.
   - `species HC5, HC5O2, O2` takes two nicknames for formulas, so `HC5 + O2 -> HC5O2` is called
     balanced on atoms that nobody gave it.
   - `Read` can't be canceled. One amount of 100,000 digits takes 4 s in an unchecked reaction, and
     13 s in one with four elements to count.

## 2027-01-07, a second review, at 80250c3
**I found no bug.** The five questions above are still open.

### What I tried
I looked at what the first review doesn't list, through a release build called from Go.
- Warnings and refusals. In 20,000 generated texts, with byte order marks, tabs and CR LF, the
  warnings of all six kinds, and the mistakes in `species` and `unwritten` lines, had the line,
  column and message that a model of my own gave. The species' order and atom counts matched too.
- 20,000 rates at or beside a tie between two floats, and some with a million zeros. Each had the
  value that Python gives it, or was rightly refused as out of range.
- About 70 odd texts, such as other programs' notations, wrapped lines, decimal commas and UTF-16.
  Also ozone.mech cut at every byte, a file joined to itself, a link, a pipe and a full disk.
- 22 shapes of large text, each at two sizes, such as 40,000 mistakes, repeats or amounts that
  differ only in their high bits. Time grew in step with size, and none took a second.
- Life inside a job runner: 1,000 threads at once, with signals, profiling and child processes, and
  with the race detector. Also static and position-independent builds, and cgo's pointer checks.
  A result doesn't depend on the caller's buffer, and 60,000 refusals showed no leak.

### For the owner to decide
These too follow the rules as they're written, and none gets a warning. The worst are first.

6. **Should the number of a numbered list be read as an amount?** The last ticket has `2. A` as two
   of A, but that's also how a list that's pasted from a paper begins its lines.
   - `species O2, O3, NO, NO2` / `unwritten O2` / `3. O3 + NO -> NO2 ; k = 1.8e-14` is completed
     with +4 O2, and the solver gets 3 O3 as an ingredient. The tidy text drops the point.
   - `species ISOP = C5H8, OH, RO2 = ?` / `12. ISOP + OH -> RO2 ; k = 1e-10` gives -12 ISOP.
7. **Should a last line with no line end get a warning?** A file that's cut short inside its last
   rate is read as if it were whole. `O3 + NO -> NO2 + O2 ; k = 1.8e-14` without its last digit is
   balanced, and runs 10^13 times too fast. Of the 565 places to cut ozone.mech, 33 give a reaction
   a wrong or incomplete rate with no warning on its line. A cut between lines can't be noticed.
8. **Should a reaction whose yields were rounded, or whose amounts were all doubled, be pointed out
   as a likely duplicate?** With A, B and C declared as `?`, `A -> 1/3 B + 2/3 C ; k = 1` and
   `A -> 0.333 B + 0.667 C ; k = 1` are two reactions, so a list that's pieced together from both
   sources uses up A twice as fast. `O3 + NO -> NO2 + O2` and `2 O3 + 2 NO -> 2 NO2 + 2 O2` aren't
   duplicates either.
