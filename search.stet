// Searching: a ranking that can leave candidates out, and says what became of each.

part of likeness

// What a search ranks by: the score, or the least that a candidate could score, so that a gap can't
// help it.
pub type Order = by_score | cautious

// Each candidate is in the first of these that fits it. The matches are best first, and the other
// lists are in the candidates' order.
pub data SearchResult {
  skipped: Size,
  incomparable: List<Incomparable>,
  under_floor: Size,
  beyond_limit: Size,
  matches: List<Match>,
}

// Why a search makes no sense.
pub type SearchError = floor_out_of_range | skip_out_of_range(Int)

SearchError is Shown {
  fn text(self) -> Text {
    match self {
      :floor_out_of_range => "the floor has to be from 0 to 1"
      :skip_out_of_range(position) => "there's no candidate at position {position} to skip"
    }
  }
}

// A search's options. The defaults give a plain ranking.
data Query { skip: [Int] = [], order: Order = :by_score, floor: F64? = none, limit: Size? = none }

// Ranks the candidates as `rank` does, apart from those at the positions in `skip`, which aren't
// read. Every position is one in the list that was passed in.
//
// The order chooses the figure to rank by. A floor, from 0 to 1, drops the candidates whose figure
// is under it, when both are rounded to twelve decimal places.
pub fn Scale.search(
  self,
  target: R,
  candidates: [R],
  skip: [Int] = [],
  order: Order = :by_score,
  floor: F64? = none,
  limit: Size? = none,
) -> SearchResult fails SearchError | BadValue {
  if floor is some(level) and not (0.0 <= level <= 1.0) { fail SearchError.floor_out_of_range }
  for position in skip {
    if not (0 <= position < candidates.size) { fail SearchError.skip_out_of_range(position) }
  }

  @sift(target, candidates, Query { skip, order, floor, limit })
}

// Carries out a query that makes sense.
fn Scale.sift(self, target: R, candidates: [R], query: Query) -> SearchResult fails BadValue {
  values = @values_in(target, :target)
  skip = Set.of(query.skip)
  floor = query.floor.map(level => rounded(level))
  var skipped: Size = 0, under_floor: Size = 0
  var standings = List<Standing>(), incomparable = List<Incomparable>()
  for position, candidate in candidates {
    if skip.has(position) {
      skipped += 1
      continue
    }

    tally = Tally.of(@terms(values, candidate, :candidate(position)))
    coverage = tally.coverage()
    score = tally.score(@min_coverage) else {
      incomparable.push(Incomparable { position, coverage })
      continue
    }

    figure = rounded(match query.order {
      :by_score => score
      :cautious => tally.least()
    })

    if floor is some(lowest) and figure < lowest {
      under_floor += 1
    } else {
      standings.push(Standing { position, figure, coverage })
    }
  }

  ranked = standings.size
  keep_best(edit standings, query.limit else candidates.size)
  SearchResult {
    skipped,
    incomparable,
    under_floor,
    beyond_limit: ranked - standings.size,
    matches: @matches_for(
      standings,
      values,
      candidates,
      proof_only(target),
      proof_only(query.order),
    ),
  }
}
