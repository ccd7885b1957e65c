// Ranking candidates against a target.

part of likeness

// The matches are best first, and the incomparable candidates are in their original order.
pub data Ranking { matches: List<Match>, incomparable: List<Incomparable> }

// Compares each candidate with the target. Of two scores that round to the same twelve decimal
// places, the one with more coverage comes first, and then the earlier candidate. The scores are
// reported unrounded. A limit keeps only that many matches, but every incomparable candidate is
// still reported.
pub fn Scale.rank(self, target: R, candidates: [R], limit: Size? = none) -> Ranking fails BadValue {
  // It promises what a search with only a limit does.
  spec query = Query { limit }
  claim fails == @reads_bad_value(target, candidates, query.skip)
  claim if succeeds { @are_best_of(result.matches, target, candidates, query) }
  claim if succeeds {
    @are_incomparable_of(result.incomparable, target, candidates, query)
  }

  // Only being incomparable or the limit keeps a candidate out.
  claim if succeeds {
    result.matches.size
      == min(limit else candidates.size, candidates.size - result.incomparable.size)
  }

  // No match has too little in common with the target.
  claim if succeeds {
    every found in result.matches { found.coverage >= @min_coverage }
  }

  // Breaking ties never puts a match ahead of one that's really better.
  claim if succeeds {
    every j, later in result.matches {
      every i in 0..j { result.matches[i].score >= later.score - 1.001e-12 }
    }
  } by {
    rounding_hides_little(result.matches[i].score, later.score)
  }

  sifted = @sift(target, candidates, Query { limit })

  // With no options, a search has nobody else to report.
  prove sifted.skipped == 0 and sifted.rejected.is_empty() and sifted.under_floor == 0
  SearchResult { matches, incomparable, .. } = take sifted
  Ranking { matches, incomparable }
}
