// Searching: a ranking that can leave candidates out, and says what became of each.

part of likeness

// Each candidate is in the first of these that fits it. The matches are best first, and the other
// lists are in the candidates' order.
pub data SearchResult {
  skipped: Size,
  incomparable: List<Incomparable>,
  beyond_limit: Size,
  matches: List<Match>,
}

// Why a search makes no sense.
pub type SearchError = skip_out_of_range(Int)

SearchError is Shown {
  fn text(self) -> Text {
    match self {
      :skip_out_of_range(position) => "there's no candidate at position {position} to skip"
    }
  }
}

// A search's options. The defaults give a plain ranking.
data Query { skip: [Int] = [], limit: Size? = none }

// Ranks the candidates as `rank` does, apart from those at the positions in `skip`, which aren't
// read. Every position is one in the list that was passed in.
pub fn Scale.search(
  self,
  target: R,
  candidates: [R],
  skip: [Int] = [],
  limit: Size? = none,
) -> SearchResult fails SearchError | BadValue {
  for position in skip {
    if not (0 <= position < candidates.size) { fail SearchError.skip_out_of_range(position) }
  }

  @sift(target, candidates, Query { skip, limit })
}

// Carries out a query that makes sense.
fn Scale.sift(self, target: R, candidates: [R], query: Query) -> SearchResult fails BadValue {
  values = @values_in(target, :target)
  skip = Set.of(query.skip)
  var skipped: Size = 0
  var standings = List<Standing>(), incomparable = List<Incomparable>()
  for position, candidate in candidates {
    if skip.has(position) {
      skipped += 1
      continue
    }

    tally = Tally.of(@terms(values, candidate, :candidate(position)))
    if tally.score(@min_coverage) is some(score) {
      standings.push(Standing {
        position,
        rounded_score: score.round_to(12),
        coverage: tally.coverage(),
      })
    } else {
      incomparable.push(Incomparable { position, coverage: tally.coverage() })
    }
  }

  ranked = standings.size
  keep_best(edit standings, query.limit else candidates.size)
  SearchResult {
    skipped,
    incomparable,
    beyond_limit: ranked - standings.size,
    matches: @matches_for(standings, values, proof_only(target), candidates),
  }
}
