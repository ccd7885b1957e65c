// Putting the candidates that got through in order, and making matches of the best.

part of likeness

// A candidate that has a score. The position is its index among the candidates, and the rest is as
// in a Comparison.
pub data Match { position: Size, score: F64, coverage: F64, parts: List<Part> }

// The least and the most that the candidate could score.
pub fn Match.bounds(self) -> Bounds {
  claim are_bounds_of(result, @parts)

  bounds_of(@parts)
}

// What a search ranks by: the score, or the least that a candidate could score, so that a gap can't
// help it.
pub type Order = by_score | cautious

// This has just what the sort needs, since a larger one is slower to move. The figure is the score
// or the least, whichever the order goes by, after rounding.
type Standing { position: Size, figure: F64, coverage: F64 }
  claim not @figure.is_nan()
  claim 0.0 <= @coverage <= 1.0

// This is kept out of generic code, where a caller's release would prove the type's claims again.
fn Standing.of(position: Size, tally: Tally, score: Similarity, order: Order) -> Standing {
  figure = rounded(match order {
    :by_score => score
    :cautious => tally.least()
  })

  Standing { position, figure, coverage: tally.coverage() }
}

// Puts the standings in order, and drops those beyond the limit.
fn keep_best(edit standings: List<Standing>, limit: Size) {
  claim standings.size == min(limit, old standings.size)
  claim every kept in standings {
    any standing in old standings { identical(standing, kept) }
  }

  claim if is_by_position(old standings) { are_first_among(standings, old standings) }

  standings.sort_with(is_better)
  standings.truncate(limit)
}

// The sort is stable, so candidates that tie on both counts stay in their order.
fn is_better(a: Standing, b: Standing) -> Bool {
  a.figure > b.figure or (a.figure == b.figure and a.coverage > b.coverage)
}

// Reading the best again costs less than keeping the parts of every candidate.
fn Scale.matches_for(
  self,
  standings: [Standing],
  edit pair: Pair,
  candidates: [R],
  target: ProofOnly<R>,
) -> List<Match> fails BadValue {
  require pair.values.size == @fields.size

  // This isn't a `proved require`, which a caller's release would have to prove again.
  spec are_ready = @has_target(old pair, target)
    and every standing in standings { @has_score_at(standing.position, target, candidates) }
  claim if are_ready {
    succeeds and @are_matches_for(result, standings, target, candidates)
  }

  claim if succeeds { result.size == standings.size }  // Guards need this as a short claim.

  var matches = List<Match>()
  for at, standing in standings {
    // The matches are right for the standings so far.
    invariant if are_ready {
      @has_target(pair, target) and @are_matches_for(matches, standings[..at], target, candidates)
    }

    matches.push(@match_at(standing.position, edit pair, candidates, target))
  }

  matches
}

fn Scale.match_at(
  self,
  position: Size,
  edit pair: Pair,
  candidates: [R],
  target: ProofOnly<R>,
) -> Match fails BadValue {
  require pair.values.size == @fields.size

  // This isn't a `proved require`, for the reason that matches_for gives.
  spec is_ready = @has_target(old pair, target) and @has_score_at(position, target, candidates)
  claim if is_ready {
    succeeds
      and @has_target(pair, target)
      and result.position == position
      and @describes_match(result, target, candidates)
  }

  claim if succeeds { pair.values.size == @fields.size }  // Guards need this as a short claim.

  // A plain index would have a guard that needs long claims.
  prove if is_ready { position < candidates.size }  // So the panic below can't happen.
  candidate = candidates.get(position) else panic("a standing is that of a candidate")
  @read_other(edit pair, candidate, :candidate(position), target)
  Comparison { score: known, coverage, parts } = @explain(pair.terms)
  prove if is_ready { known is not none }  // So the panic below can't happen.
  score = known else panic("a candidate that had a score still has one")
  Match { position, score, coverage, parts }
}

// Figures, similarities, levels and floors are rounded before they're compared, so that a last bit
// decides nothing.
fn rounded(figure: F64) -> F64 {
  claim identical(result, rounded_spec(figure))
  claim if 0.0 <= figure <= 1.0 { not result.is_nan() }

  figure.round_to(12)
}

// What decides a candidate's place in a ranking.
spec data Place { position: Int, figure: F64, coverage: F64 }

spec fn Match.place(self, order: Order) -> Place {
  figure = match order {
    :by_score => @score
    :cautious => gower.least_of(terms_shown(@parts))
  }

  Place { position: @position, figure: rounded_spec(figure), coverage: @coverage }
}

spec fn Standing.place(self) -> Place {
  Place { position: @position, figure: @figure, coverage: @coverage }
}

spec fn Scale.place_for(self, position: Int, target: R, candidate: R, order: Order) -> Place {
  terms = @terms_for(target, candidate)
  figure = match order {
    :by_score => gower.mean_of(terms)
    :cautious => gower.least_of(terms)
  }

  Place { position, figure: rounded_spec(figure), coverage: gower.coverage_of(terms) }
}

spec fn Scale.can_score(self, target: R, candidate: R) -> Bool {
  gower.is_comparable(@terms_for(target, candidate), @min_coverage)
}

spec fn Scale.is_place_of(self, place: Place, target: R, candidate: R, order: Order) -> Bool {
  @can_score(target, candidate)
    and identical(place, @place_for(place.position, target, candidate, order))
}

spec fn Scale.has_score_at(self, position: Size, target: R, candidates: [R]) -> Bool {
  position < candidates.size
    and not @has_bad_value(candidates[position])
    and @can_score(target, candidates[position])
}

spec fn Scale.describes_standing(
  self,
  standing: Standing,
  target: R,
  candidates: [R],
  order: Order,
) -> Bool {
  @has_score_at(standing.position, target, candidates)
    and @is_place_of(standing.place(), target, candidates[standing.position], order)
}

// The match has its own candidate's score, coverage and parts.
spec fn Scale.describes_match(self, found: Match, target: R, candidates: [R]) -> Bool {
  found.position < candidates.size
    and 0.0 <= found.score <= 1.0
    and @is_place_of(found.place(:by_score), target, candidates[found.position], :by_score)
    and @are_parts_for(found.parts, target, candidates[found.position])
    and follows_from_parts(
      Comparison { score: found.score, coverage: found.coverage, parts: found.parts },
      @min_coverage,
    )
}

spec fn Scale.are_matches_for(
  self,
  matches: [Match],
  standings: [Standing],
  target: R,
  candidates: [R],
) -> Bool {
  matches.size == standings.size and every at, found in matches {
    found.position == standings[at].position and @describes_match(found, target, candidates)
  }
}

// Those that were kept are in order and once each, and nobody who was dropped beats any of them.
spec fn are_first_among(kept: [Standing], all: [Standing]) -> Bool {
  (every j, later in kept {
    every i in 0..j {
      comes_before(kept[i].place(), later.place()) and kept[i].position != later.position
    }
  })
    and every standing in all {
      (any best in kept { identical(best, standing) })
        or every best in kept { comes_before(best.place(), standing.place()) }
    }
}

spec fn rounded_spec(figure: F64) -> F64 {
  opaque

  figure.round_to(12)
}

proof fn rounding_hides_little(a: F64, b: F64) {
  claim if 0.0 <= a <= 1.0 and 0.0 <= b <= 1.0 and rounded_spec(a) >= rounded_spec(b) {
    a >= b - 1.001e-12
  }
}

spec fn comes_before(a: Place, b: Place) -> Bool {
  opaque

  if a.figure != b.figure { return a.figure > b.figure }
  if a.coverage != b.coverage { return a.coverage > b.coverage }
  a.position < b.position
}

spec fn is_by_position(standings: [Standing]) -> Bool {
  every j, later in standings {
    every i in 0..j { standings[i].position < later.position }
  }
}
