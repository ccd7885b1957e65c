// Putting the candidates that got through in order, and making matches of the best.

part of likeness

// A candidate that has a score. The position is its index among the candidates, and the rest is as
// in a Comparison.
pub data Match { position: Size, score: F64, coverage: F64, parts: List<Part> }

// The least and the most that the candidate could score.
pub fn Match.bounds(self) -> Bounds {
  claim are_bounds_of(result, @parts)

  bounds_of(@parts)
}

// What a search ranks by: the score, or the least that a candidate could score, so that a gap can't
// help it.
pub type Order = by_score | cautious

// This has just what the sort needs, since a larger one is slower to move. The figure is the score
// or the least, whichever the order goes by, after rounding.
type Standing { position: Size, figure: F64, coverage: F64 }
  claim not @figure.is_nan()
  claim 0.0 <= @coverage <= 1.0

// This is kept out of generic code, where a caller's release would prove the type's claims again.
fn Standing.of(position: Size, tally: Tally, score: Similarity, order: Order) -> Standing {
  figure = rounded(match order {
    :by_score => score
    :cautious => tally.least()
  })

  Standing { position, figure, coverage: tally.coverage() }
}

// Makes matches of the best standings, as many as the limit allows.
fn Scale.best_matches(
  self,
  take standings: List<Standing>,
  edit pair: Pair,
  candidates: [R],
  query: Query,
  target: ProofOnly<R>,
) -> List<Match> fails BadValue {
  require pair.values.size == @fields.size
  spec fates = @fates_of(target, candidates, query)
  spec order = query.order
  spec is_consistent = @has_target(old pair, target)
    and are_at(old standings, positions_with(:ranked, fates))
    and every standing in old standings { @describes_standing(standing, target, candidates, order) }

  claim if is_consistent { succeeds }
  claim if succeeds { result.size <= old standings.size }
  claim if is_consistent and succeeds { @are_best_of(result, target, candidates, query) }

  spec ranked = standings
  prove if is_consistent {
    every position, fate in fates {
      fate != :ranked or any standing in ranked { standing.position == position }
    }
  }

  keep_best(edit standings, query.limit else standings.size)

  // What keep_best says of the standings that it dropped is true of their candidates.
  prove if is_consistent {
    every standing in ranked {
      (any kept in standings { kept.position == standing.position }) or every kept in standings {
        comes_before(
          kept.place(),
          @place_for(standing.position, target, candidates[standing.position], order),
        )
      }
    }
  }

  prove if is_consistent {
    every position, candidate in candidates {
      if fates[position] == :ranked {
        (any kept in standings { kept.position == position }) or every kept in standings {
          comes_before(kept.place(), @place_for(position, target, candidate, order))
        }
      }
    }
  }

  prove if is_consistent {
    every kept in standings {
      @describes_standing(kept, target, candidates, order) and fates[kept.position] == :ranked
    }
  }

  // Reading the best again costs less than keeping the parts of every candidate.
  var matches = List<Match>()
  for at, standing in standings {
    invariant matches.size == at  // Every standing that was kept becomes a match.
    invariant pair.values.size == @fields.size
    invariant if is_consistent { @has_target(pair, target) }
    invariant if is_consistent {
      every done, found in matches { identical(found.place(order), standings[done].place()) }
    }

    invariant if is_consistent {
      every found in matches { @describes_match(found, target, candidates) }
    }

    position = standing.position

    // A plain index would have a guard that needs the long claims above.
    prove if is_consistent { position < candidates.size }  // So the panic below can't happen.
    candidate = candidates.get(position) else panic("a standing is that of a candidate")
    @read_other(edit pair, candidate, :candidate(position), target)
    Comparison { score: known, coverage, parts } = @explain(pair.terms)
    prove if is_consistent { known is not none }  // So the panic below can't happen.
    score = known else panic("a candidate that had a score still has one")
    matches.push(Match { position, score, coverage, parts })
  }

  matches
}

fn keep_best(edit standings: List<Standing>, limit: Size) {
  spec was_by_position = is_by_position(old standings)
  claim standings.size == min(limit, old standings.size)
  claim every kept in standings {
    any standing in old standings { identical(standing, kept) }
  }

  claim if was_by_position {
    every j, later in standings {
      every i in 0..j {
        comes_before(standings[i].place(), later.place())
          and standings[i].position != later.position
      }
    }
  }

  // Nobody who was dropped beats anybody who was kept.
  claim if was_by_position {
    every standing in old standings {
      (any kept in standings { identical(kept, standing) })
        or every kept in standings { comes_before(kept.place(), standing.place()) }
    }
  }

  standings.sort_with(is_better)
  standings.truncate(limit)
}

// The sort is stable, so candidates that tie on both counts stay in their order.
fn is_better(a: Standing, b: Standing) -> Bool {
  a.figure > b.figure or (a.figure == b.figure and a.coverage > b.coverage)
}

// Figures, similarities, levels and floors are rounded before they're compared, so that a last bit
// decides nothing.
fn rounded(figure: F64) -> F64 {
  claim identical(result, rounded_spec(figure))
  claim if 0.0 <= figure <= 1.0 { not result.is_nan() }

  figure.round_to(12)
}

// What decides a candidate's place in a ranking.
spec data Place { position: Int, figure: F64, coverage: F64 }

spec fn Match.place(self, order: Order) -> Place {
  figure = match order {
    :by_score => @score
    :cautious => gower.least_of(terms_shown(@parts))
  }

  Place { position: @position, figure: rounded_spec(figure), coverage: @coverage }
}

spec fn Standing.place(self) -> Place {
  Place { position: @position, figure: @figure, coverage: @coverage }
}

spec fn Scale.place_for(self, position: Int, target: R, candidate: R, order: Order) -> Place {
  terms = @terms_for(target, candidate)
  figure = match order {
    :by_score => gower.mean_of(terms)
    :cautious => gower.least_of(terms)
  }

  Place { position, figure: rounded_spec(figure), coverage: gower.coverage_of(terms) }
}

spec fn Scale.can_score(self, target: R, candidate: R) -> Bool {
  gower.is_comparable(@terms_for(target, candidate), @min_coverage)
}

spec fn Scale.is_place_of(self, place: Place, target: R, candidate: R, order: Order) -> Bool {
  @can_score(target, candidate)
    and identical(place, @place_for(place.position, target, candidate, order))
}

spec fn Scale.describes_standing(
  self,
  standing: Standing,
  target: R,
  candidates: [R],
  order: Order,
) -> Bool {
  standing.position < candidates.size
    and not @has_bad_value(candidates[standing.position])
    and @is_place_of(standing.place(), target, candidates[standing.position], order)
}

// The match has its own candidate's score, coverage and parts.
spec fn Scale.describes_match(self, found: Match, target: R, candidates: [R]) -> Bool {
  found.position < candidates.size
    and 0.0 <= found.score <= 1.0
    and @is_place_of(found.place(:by_score), target, candidates[found.position], :by_score)
    and @are_parts_for(found.parts, target, candidates[found.position])
    and follows_from_parts(
      Comparison { score: found.score, coverage: found.coverage, parts: found.parts },
      @min_coverage,
    )
}

spec fn rounded_spec(figure: F64) -> F64 {
  opaque

  figure.round_to(12)
}

proof fn rounding_hides_little(a: F64, b: F64) {
  claim if 0.0 <= a <= 1.0 and 0.0 <= b <= 1.0 and rounded_spec(a) >= rounded_spec(b) {
    a >= b - 1.001e-12
  }
}

spec fn comes_before(a: Place, b: Place) -> Bool {
  opaque

  if a.figure != b.figure { return a.figure > b.figure }
  if a.coverage != b.coverage { return a.coverage > b.coverage }
  a.position < b.position
}

spec fn are_at(standings: [Standing], positions: [Int]) -> Bool {
  standings.size == positions.size
    and every at, standing in standings { standing.position == positions[at] }
}

spec fn is_by_position(standings: [Standing]) -> Bool {
  every j, later in standings {
    every i in 0..j { standings[i].position < later.position }
  }
}
