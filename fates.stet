// What has to become of each candidate. Ranking and searching both make their promises in these
// terms.

part of likeness

// A search's options. The defaults give a plain ranking.
data Query {
  conditions: [Condition] = [],
  skip: [Int] = [],
  order: Order = :by_score,
  floor: F64? = none,
  limit: Size? = none,
}

// Each candidate is in the first of these that fits it. The matches are best first, and the other
// lists are in the candidates' order.
pub data SearchResult {
  skipped: Size,
  incomparable: List<Incomparable>,
  rejected: List<Rejected>,
  under_floor: Size,
  beyond_limit: Size,
  matches: List<Match>,
}

// A candidate that shares too little with the target. Scale.compare says which fields are lacking.
pub data Incomparable { position: Size, coverage: F64 }

// What becomes of a candidate before the limit is applied.
spec type Fate = skipped | incomparable | rejected | under_floor | ranked

// The first that fits, as the README lists them.
spec fn Scale.fate_of(self, position: Int, target: R, candidate: R, query: Query) -> Fate {
  if query.skip.has(position) { return :skipped }
  if not @can_score(target, candidate) { return :incomparable }
  if not @meets_all(query.conditions, target, candidate) { return :rejected }
  figure = @place_for(position, target, candidate, query.order).figure
  if query.floor is some(floor) and figure < rounded_spec(floor) { :under_floor } else { :ranked }
}

spec fn Scale.fates_of(self, target: R, candidates: [R], query: Query) -> [Fate] {
  opaque

  claim result.size == candidates.size
  claim every position, fate in result {
    fate == @fate_of(position, target, candidates[position], query)
  }

  range_list(0, candidates.size)
    .map(position => @fate_of(position, target, candidates[position], query))
}

// The positions of the candidates that have one fate, once each and in order.
spec fn positions_with(fate: Fate, fates: [Fate]) -> [Int] {
  claim every position in result { 0 <= position < fates.size and fates[position] == fate }
  claim every position in 0..fates.size { fates[position] != fate or result.has(position) }
  claim every j, later in result {
    every i in 0..j { result[i] < later }
  }

  last = fates.last() else return []
  earlier = positions_with(fate, fates[..fates.size - 1])
  if last == fate { earlier + [fates.size - 1] } else { earlier }
}

spec fn Scale.reads_bad_value(self, target: R, candidates: [R], skip: [Int]) -> Bool {
  @has_bad_value(target) or any position, candidate in candidates {
    not skip.has(position) and @has_bad_value(candidate)
  }
}

spec fn SearchResult.total(self) -> Int {
  @skipped + @incomparable.size + @rejected.size + @under_floor + @beyond_limit + @matches.size
}

// Of the candidates that get through, the matches are as many as the limit allows, in order and
// once each, and whoever is left out comes after them all.
spec fn Scale.are_best_of(
  self,
  matches: [Match],
  target: R,
  candidates: [R],
  query: Query,
) -> Bool {
  fates = @fates_of(target, candidates, query)
  count = positions_with(:ranked, fates).size
  order = query.order
  matches.size == (if query.limit is some(limit) { min(limit, count) } else { count })
    and (every found in matches {
      @describes_match(found, target, candidates) and fates[found.position] == :ranked
    })
    and (every j, later in matches {
      every i in 0..j {
        comes_before(matches[i].place(order), later.place(order))
          and matches[i].position != later.position
      }
    })
    and every position, candidate in candidates {
      fates[position] != :ranked
        or (any found in matches { found.position == position })
        or every found in matches {
          comes_before(found.place(order), @place_for(position, target, candidate, order))
        }
    }
}

// Each count and list of the candidates that aren't matches has just those that belong in it.
spec fn Scale.are_left_out_by(
  self,
  result: SearchResult,
  target: R,
  candidates: [R],
  query: Query,
) -> Bool {
  fates = @fates_of(target, candidates, query)
  result.skipped == positions_with(:skipped, fates).size
    and @are_incomparable_of(result.incomparable, target, candidates, query)
    and result.rejected.map(out => out.position) == positions_with(:rejected, fates)
    and result.under_floor == positions_with(:under_floor, fates).size
    and result.beyond_limit == positions_with(:ranked, fates).size - result.matches.size
    and every out in result.rejected {
      @describes_rejected(out, target, candidates, query.conditions)
    }
}

// The list has just the incomparable candidates, in order, each with its own coverage.
spec fn Scale.are_incomparable_of(
  self,
  listed: [Incomparable],
  target: R,
  candidates: [R],
  query: Query,
) -> Bool {
  fates = @fates_of(target, candidates, query)
  listed.map(thin => thin.position) == positions_with(:incomparable, fates)
    and every thin in listed { @describes_thin(thin, target, candidates) }
}

spec fn Scale.describes_thin(self, thin: Incomparable, target: R, candidates: [R]) -> Bool {
  thin.position < candidates.size
    and identical(thin.coverage, gower.coverage_of(@terms_for(target, candidates[thin.position])))
}

spec fn Scale.describes_rejected(
  self,
  out: Rejected,
  target: R,
  candidates: [R],
  conditions: [Condition],
) -> Bool {
  out.position < candidates.size
    and @are_failures_of(out.failures, conditions, target, candidates[out.position])
}
