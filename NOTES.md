# Notes

## Open questions
- **Should a gap cost a record its place?** As in Gower's formula, a missing field is left out of
  the score, so it's neither agreement nor disagreement. A thin record that matches on what it has
  can then outrank a full one that nearly matches. The minimum coverage limits this, and of two
  equal scores the fuller record comes first.
- **How little shared information is too little?** The spec gives no figure. It's less than half of
  the total weight, unless the caller chooses another share.
- **Are two empty sets alike?** Here they are, since a caller says "unknown" with `none`, and an
  empty set means "known to have nothing". Gower leaves such a pair out.

## Rules that must always hold
1. A missing value never counts as agreement.
2. A pair with too little in common is reported as incomparable, and never gets a score or a rank.
3. Changing a numeric field's units doesn't change a score beyond rounding.
4. An extreme number can't flatten the differences between ordinary ones, or cost more than its own
   field's weight.
5. Cyclic values wrap exactly, so December is one month from January.
6. A score is from 0 to 1, whichever record comes first, and the fields' contributions add up to it.
7. A ranking puts the most alike first, and leaves out nobody who beats a record that it shows.
