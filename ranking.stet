// Ranking candidates against a target.

part of likeness

// A candidate that has a score. The position is its index among the candidates, and the rest is as
// in a Comparison.
pub data Match { position: Size, score: F64, coverage: F64, parts: List<Part> }

// A candidate that shares too little with the target. Scale.compare says which fields are lacking.
pub data Incomparable { position: Size, coverage: F64 }

// The matches are best first, and the incomparable candidates are in their original order.
pub data Ranking { matches: List<Match>, incomparable: List<Incomparable> }

type Standing { position: Size, score: Similarity, coverage: F64 } where 0.0 <= coverage <= 1.0

// Compares each candidate with the target. Of two equal scores, the one with more coverage comes
// first, and then the earlier candidate. A limit keeps only that many matches, but every
// incomparable candidate is still reported.
pub fn Scale.rank(self, target: R, candidates: [R], limit: Size? = none) -> Ranking fails BadValue {
  claim if succeeds {
    every i in 1..result.matches.size { result.matches[i - 1].score >= result.matches[i].score }
  }

  claim if succeeds {
    every found in result.matches { found.coverage >= @min_coverage }
  }

  claim if succeeds {
    result.matches.size
      == min(limit else candidates.size, candidates.size - result.incomparable.size)
  }

  values = @values_in(target, :target)
  var standings = List<Standing>(), incomparable = List<Incomparable>()
  for position, candidate in candidates {
    invariant standings.size + incomparable.size == position

    tally = Tally.of(@terms(values, candidate, :candidate(position)))
    if tally.score(@min_coverage) is some(score) {
      standings.push(Standing { position, score, coverage: tally.coverage() })
    } else {
      incomparable.push(Incomparable { position, coverage: tally.coverage() })
    }
  }

  keep_best(edit standings, limit else candidates.size)

  // Reading the best again costs less than keeping the parts of every candidate.
  var matches = List<Match>()
  for at, standing in standings {
    invariant matches.size == at  // Every standing that was kept becomes a match.

    Standing { position, score, coverage } = standing
    parts = @explain(@terms(values, candidates[position], :candidate(position))).parts
    matches.push(Match { position, score, coverage, parts })
  }

  Ranking { matches, incomparable }
}

fn keep_best(edit standings: List<Standing>, limit: Size) {
  claim standings.size == min(limit, old standings.size)
  claim every kept in standings { (old standings).has(kept) }
  claim every i in 1..standings.size { standings[i - 1].score >= standings[i].score }

  // Nobody who was dropped beats anybody who was kept.
  claim every standing in old standings {
    standings.has(standing) or every kept in standings { kept.score >= standing.score }
  }

  standings.sort_with(is_better)
  standings.truncate(limit)
}

// The sort is stable, so candidates that tie on both counts stay in their order.
fn is_better(a: Standing, b: Standing) -> Bool {
  a.score > b.score or (a.score == b.score and a.coverage > b.coverage)
}
