# Notes

## Open questions
None.

## Rules that must always hold
1. A missing value never counts as agreement, on any field, and nor does a blank cell: a text of only
   invisible characters, which README.md lists. On a loose field, nor does a text that has only
   the characters that the field drops, such as "-", "?" or "—". A candidate that lacks a field
   fails every condition on it.
2. A pair with too little in common is reported as incomparable, and never gets a score, bounds
   or a rank.
3. Changing a numeric field's units doesn't change a score beyond rounding. Where its span is
   stated, that holds whatever the reference is, since the reference has no effect on the field's
   similarity. A fitted span has the limit that README.md gives, for noise in the usual value.
4. A few extreme numbers can't flatten the differences between the ordinary ones in a reference,
   however often those repeat, or cost more than their own field's weight. If the ordinary ones
   don't vary at all, the extreme ones do set a fitted span.
5. Cyclic values wrap exactly, so December is one month from January.
6. A score is from 0 to 1, whichever record comes first, and the fields' contributions add up to it.
7. A ranking goes by the score rounded to twelve decimal places, then by coverage, and then by
   position. It leaves out nobody who comes before a record that it shows. A search does the same
   among the candidates that it lets through, going by the least if its order is cautious.
8. A search accounts for every candidate exactly once, and every match meets every condition.
9. On the same scale, however a pair's gaps are filled in, its score stays between its least and its
   most, up to rounding.
10. In the cautious order, on the same scale, erasing one of a candidate's values never moves it up
    or gets it in.
11. On a loose field, changing the case of a text's letters A to Z, or putting any of the characters
    that the field drops anywhere in it, changes no result.
12. A program that imports the package can be released, whatever its record type and whichever calls
    it makes, and its release gives the answers that its ordinary build gives.

## Other rules
- A field of weight 0 is shown in results, but counts toward neither the score nor the coverage.
- An incomparable pair shows each field's similarity, but all its contributions are 0.
- A set ignores order and repeats. An empty list is a set that's known to be empty, which every set
  includes. So a caller who splits a blank cell with `words()`, and gets one, has to return `none`.
- A period is at least 2.
- Fitting reads only the numeric fields, so an unknown grade is refused when its record is compared.
- Two numbers differ only by rounding if they're within 8 × 2^-52 of their size, as 0.3 and
  0.1 + 0.2 are. That's the exact allowance in fitting and in `:within`, and such numbers match
  where a span is fitted to a reference that never varies.
- An amount for a grade or a cycle may have a fraction, so within 1.5 allows one step. Steps get no
  allowance for rounding.
- Rounding to twelve places is as `round_to(12)` does it, so a score within a last bit of a halfway
  point may go up where its exact digits would go down. A level or a floor has to be from 0 to 1
  before it's rounded, so 1.0000000000001 is refused.
- A search with several faults reports one. It checks the conditions in order, then the floor and
  the positions to skip, before it reads any candidate.
- A condition that's given twice is listed twice for a candidate that fails it.
