# Reviews

## 2027-01-07, at 0945f3f
**No bug was found.**

### What was tried
All of it went through a separate program that added the package with `stet add`.
- 20,000 random fits, searches and rankings, against a model in exact fractions that follows
  README.md. They had every kind of field, loose and exact, odd texts, gaps, many ties, the largest
  weights and periods, and every option of a search. All agreed.
- 20,000 references with a few outliers, each in two units: rescaled, shifted as Celsius is to
  Fahrenheit, or negated. No span was over 10 times the ordinary range, and no score moved by 3e-12.
- A million records that were tied, sorted, reversed or random, a 4 MB text and 200,000 labels in the
  target and then in the candidates, 1,000 grades, 10,000 fields and a million positions to skip. No
  call took 2 s, and the benchmark takes what README.md says.
- README.md's three example programs, which print what it shows.

### For the owner to decide
Each of these was seen, and could hurt a user. None breaks a rule in README.md or NOTES.md.
1. **One small value can ruin a fitted span, with no warning.** With 9,900 zeros, 99 pool areas from
   20 to 49.4 and one of 0.1, the span is 0 to 0.45, so 30 scores 0 against 31. Noise does it too.
   With a hundred zeros and 20, 30 and 40, that pair scores 0.975, but it scores 0 if one of the zeros
   was computed as 0.1 + 0.2 − 0.3. Stating the span avoids both.
2. **Outliers can still set a fitted span.** On 80, 130 and 99999, the areas 80 and 130 score 0.9995.
   On 84 twos, 5 threes and 11 of 9999, which is one more than "a few", 2 scores 0.9999 against 3.
3. **Some placeholders agree.** Two cells that hold just a no-break space (U+00A0), an ideographic
   space (U+3000), "—" or "N/A" score 1, loose or not. On a loose field "-" is missing, so "—"
   looks as if it would be too.
4. **A loose field loses labels that are all punctuation, and merges signs.** The price band "$$" and
   the rating "\*\*\*" are missing, even against themselves. "A+" scores 1 against "A-", and "<5"
   against ">5". README.md's warning about codes covers the merging, but names no such rating.
5. **A loose field still tells pasted text from typed text.** "Farmer's" scores 0 against "Farmer’s",
   and so does "semi detached" against the same with a no-break space, and "Café" against the same
   with a combining accent. The ticket asks for this.
6. **Erasing a value can help in the cautious order, if the scale is then fitted again.** Take an area
   of weight 2, a style, and a third field on which all agree. The target is (100, house), and the
   candidates, which are also the reference, are (120, flat), (110, flat) and (200, house). The third
   comes last, but comes first once its area is erased. Dropping labels can help too: against a
   target of "garden", the set of "garden" and "loft" goes from 0.5 to 1 without "loft".
7. **Units can decide a condition that's right at its level,** where values are far larger than the
   span. On a stated span of 100000 to 100001, with the target 100000.2, alike at 0.9 lets 100000.1
   through and rejects 100000.3. In cents, both get through.
8. **Within 0 lets different whole numbers through, once they're large.** On times in microseconds,
   1.8e15 + 3 is within 0 of 1.8e15, though an F64 holds both exactly.
