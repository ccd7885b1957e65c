// Ranking candidates against a target.

part of likeness

// A candidate that has a score. The position is its index among the candidates, and the rest is as
// in a Comparison.
pub data Match { position: Size, score: F64, coverage: F64, parts: List<Part> }

// A candidate that shares too little with the target. Scale.compare says which fields are lacking.
pub data Incomparable { position: Size, coverage: F64 }

// The matches are best first, and the incomparable candidates are in their original order.
pub data Ranking { matches: List<Match>, incomparable: List<Incomparable> }

type Standing { position: Size, score: Similarity, compared_weight: i128 }

// Compares each candidate with the target. Of two equal scores, the one with more coverage comes
// first, and then the earlier candidate. A limit keeps only that many matches, but every
// incomparable candidate is still reported.
pub fn Scale.rank(self, target: R, candidates: [R], limit: Size? = none) -> Ranking fails BadValue {
  values = @values_in(target, :target)
  var standings = List<Standing>(), incomparable = List<Incomparable>()
  for position, candidate in candidates {
    tally = Tally.of(@terms(values, candidate, :candidate(position)))
    if tally.score(@min_coverage) is some(score) {
      standings.push(Standing { position, score, compared_weight: tally.compared_weight })
    } else {
      incomparable.push(Incomparable { position, coverage: tally.coverage() })
    }
  }

  standings.sort_with(is_better)
  if limit is some(count) { standings.truncate(count) }

  // Reading the best again costs less than keeping the parts of every candidate.
  var matches = List<Match>()
  for standing in standings {
    position = standing.position
    comparison = @explain(@terms(values, candidates[position], :candidate(position)))
    matches.push(Match {
      position,
      score: standing.score,
      coverage: comparison.coverage,
      parts: comparison.parts,
    })
  }

  Ranking { matches, incomparable }
}

// The sort is stable, so candidates that tie on both counts stay in their order.
fn is_better(a: Standing, b: Standing) -> Bool {
  a.score > b.score or (a.score == b.score and a.compared_weight > b.compared_weight)
}
