# Reviews

## 2027-01-07, at 0945f3f
**No bug was found.**

### What was tried
All of it went through a separate program that added the package with `stet add`.
- 20,000 random fits, searches and rankings, against a model in exact fractions that follows
  README.md. They had every kind of field, loose and exact, odd texts, gaps, many ties, the largest
  weights and periods, and every option of a search. All agreed.
- 20,000 references with a few outliers, each in two units: rescaled, shifted as Celsius is to
  Fahrenheit, or negated. No span was over 10 times the ordinary range, and no score moved by 3e-12.
- A million records that were tied, sorted, reversed or random, a 4 MB text and 200,000 labels in the
  target and then in the candidates, 1,000 grades, 10,000 fields and a million positions to skip. No
  call took 2 s, and the benchmark takes what README.md says.
- README.md's three example programs, which print what it shows.

### For the owner to decide
Each of these was seen, and could hurt a user. None breaks a rule in README.md or NOTES.md.
1. **One small value can ruin a fitted span, with no warning.** With 9,900 zeros, 99 pool areas from
   20 to 49.4 and one of 0.1, the span is 0 to 0.45, so 30 scores 0 against 31. Noise does it too.
   With a hundred zeros and 20, 30 and 40, that pair scores 0.975, but it scores 0 if one of the zeros
   was computed as 0.1 + 0.2 − 0.3. Stating the span avoids both.
2. **Outliers can still set a fitted span.** On 80, 130 and 99999, the areas 80 and 130 score 0.9995.
   On 84 twos, 5 threes and 11 of 9999, which is one more than "a few", 2 scores 0.9999 against 3.
3. **Some placeholders agree.** Two cells that hold just a no-break space (U+00A0), an ideographic
   space (U+3000), "—" or "N/A" score 1, loose or not. On a loose field "-" is missing, so "—"
   looks as if it would be too.
4. **A loose field loses labels that are all punctuation, and merges signs.** The price band "$$" and
   the rating "\*\*\*" are missing, even against themselves. "A+" scores 1 against "A-", and "<5"
   against ">5". README.md's warning about codes covers the merging, but names no such rating.
5. **A loose field still tells pasted text from typed text.** "Farmer's" scores 0 against "Farmer’s",
   and so does "semi detached" against the same with a no-break space, and "Café" against the same
   with a combining accent. The ticket asks for this.
6. **Erasing a value can help in the cautious order, if the scale is then fitted again.** Take an area
   of weight 2, a style, and a third field on which all agree. The target is (100, house), and the
   candidates, which are also the reference, are (120, flat), (110, flat) and (200, house). The third
   comes last, but comes first once its area is erased. Dropping labels can help too: against a
   target of "garden", the set of "garden" and "loft" goes from 0.5 to 1 without "loft".
7. **Units can decide a condition that's right at its level,** where values are far larger than the
   span. On a stated span of 100000 to 100001, with the target 100000.2, alike at 0.9 lets 100000.1
   through and rejects 100000.3. In cents, both get through.
8. **Within 0 lets different whole numbers through, once they're large.** On times in microseconds,
   1.8e15 + 3 is within 0 of 1.8e15, though an F64 holds both exactly.

## 2027-01-07, at f46fd4a
**One bug was found.** No score was wrong.

### Bug: a program that ranks or searches can't be released
**Input.** README.md's first example, in a new program, with stet 55:
```sh
stet new app tool && cd app
rm src/main.tests src/rules.stet test/*
stet add PATH/TO/likeness vendor/likeness
# Put README.md's first example in src/main.stet.
stet check --fix && git add -A && git commit -m "Try likeness"
stet release
```
**The right answer** is a release in out/main. SPEC.md asks for a package that other programs import,
and `stet release` is how they ship. The same steps gave one at 1bbe82f, before the search was added,
and the search's ticket said "Today's calls need no change".

**What it did.** It exits with 1, and builds nothing. Each of six errors says that a guard is unproved,
that `must only panic explicitly` covers it, and "This is in package `vendor/likeness`. Its author
needs to fix it." They're at conditions.stet:84, ranking.stet:164 (two), and search.stet:157, 186 and
194. Adding README.md's search gives a seventh, at search.stet:99.
- It fails the same way for the demo as an outside program, for records that are just an `Int`, and
  with the package as it was at 27cf83c, when the search's ticket was closed.
- Running `stet prove deps` first doesn't help. Nor does copying proofs/ into the program, or giving
  the program a `must only panic explicitly` of its own.
- A program that only calls `fit` and `compare` is released, such as README.md's loose example.
- Nothing gives a warning beforehand. In the program, `stet check`, `stet prove` and `stet build` pass,
  and the build prints the right answers. In the package, `stet release` passes, and so does
  `stet release demo/main.stet`.

### What else was tried
All of it went through separate programs that added the package, and looked where the last review
didn't. Builds for JavaScript or wasm, and a package added from `stet publish`, weren't tried.
- Twelve kinds of record, including ones that borrow, can't be copied or are empty, and CSV rows, maps,
  optionals, variants and tuples. All gave the right answers.
- Records that are just row numbers, with a column of up to a million values stored in each extracting
  function. Time grew about in step with the rows, also for a million separate comparisons or searches.
- One scale used by 64 tasks, and one fitted at build time as a constant. The rankings were the same.
- 60,000 fits, comparisons and `:within` conditions on numbers at both ends of F64's range or a few bits
  apart, against exact fractions. Similarities and conditions all agreed. 43 spans differed, on
  references whose middle values are a few times 5e-324, which no real data has.
- The same reference many times over, −0 against 0, the least and greatest `Int` on a cycle, and cells
  of control or invisible characters.

### For the owner to decide
These add to gaps 2 and 3 above. Neither breaks a rule in README.md or NOTES.md.

9. **More of the same data can flatten a field,** since "a few" grows only as the square root. On a
   hundred 2s, one 3 and two 9999s, 2 scores 0.78 against 3. It still does on 25 copies of that
   reference, but scores 0.9999 on 26, though the outliers are still just 2% of it.
10. **Cells that look empty can agree.** Two that hold just a form feed, a NUL, a zero-width space
    (U+200B) or a byte order mark (U+FEFF) score 1, loose or not.
