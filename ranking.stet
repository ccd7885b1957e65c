// Ranking candidates against a target.

part of likeness

// The matches are best first, and the incomparable candidates are in their original order.
pub data Ranking { matches: List<Match>, incomparable: List<Incomparable> }

// Compares each candidate with the target. Of two scores that round to the same twelve decimal
// places, the one with more coverage comes first, and then the earlier candidate. The scores are
// reported unrounded. A limit keeps only that many matches, but every incomparable candidate is
// still reported.
pub fn Scale.rank(self, target: R, candidates: [R], limit: Size? = none) -> Ranking fails BadValue {
  claim fails
    == (@has_bad_value(target) or any candidate in candidates { @has_bad_value(candidate) })

  // Breaking ties never puts a match ahead of one that's really better.
  claim if succeeds {
    every j, later in result.matches {
      every i in 0..j { result.matches[i].score >= later.score - 1.001e-12 }
    }
  } by {
    rounding_hides_little(result.matches[i].score, later.score)
  }

  claim if succeeds {
    every found in result.matches { found.coverage >= @min_coverage }
  }

  claim if succeeds {
    result.matches.size
      == min(limit else candidates.size, candidates.size - result.incomparable.size)
  }

  // Each match has its own candidate's score, coverage and parts.
  claim if succeeds {
    every found in result.matches {
      found.position < candidates.size
        and @is_place_of(found.place(:by_score), target, candidates[found.position], :by_score)
        and @are_parts_for(found.parts, target, candidates[found.position])
        and follows_from_parts(
          Comparison { score: found.score, coverage: found.coverage, parts: found.parts },
          @min_coverage,
        )
    }
  }

  // Ties are in order too, and nobody is listed twice.
  claim if succeeds {
    every j, later in result.matches {
      every i in 0..j {
        comes_before(result.matches[i].place(:by_score), later.place(:by_score))
          and result.matches[i].position != later.position
      }
    }
  }

  // Whoever is left out is incomparable, or comes after every match.
  claim if succeeds {
    every position, candidate in candidates {
      if @can_score(target, candidate) {
        (any found in result.matches { found.position == position })
          or every found in result.matches {
            comes_before(found.place(:by_score), @place_for(position, target, candidate, :by_score))
          }
      }
    }
  }

  claim if succeeds {
    @are_incomparable_of(result.incomparable, target, candidates)
  }

  sifted = @sift(target, candidates, Query { limit })

  // With no options, only being incomparable or the limit keeps a candidate out.
  prove sifted.skipped == 0 and sifted.rejected.is_empty() and sifted.under_floor == 0
  SearchResult { matches, incomparable, .. } = take sifted
  Ranking { matches, incomparable }
}

// The list has just the candidates that can't be scored, once each and in order.
spec fn Scale.are_incomparable_of(
  self,
  listed: [Incomparable],
  target: R,
  candidates: [R],
) -> Bool {
  (every thin in listed {
    thin.position < candidates.size
      and not @can_score(target, candidates[thin.position])
      and identical(thin.coverage, gower.coverage_of(@terms_for(target, candidates[thin.position])))
  })
    and (every j, later in listed {
      every i in 0..j { listed[i].position < later.position }
    })
    and every position, candidate in candidates {
      @can_score(target, candidate) or any thin in listed { thin.position == position }
    }
}
