// The work of a ranking or a search: sorting the candidates into piles, and keeping the best.

part of likeness

// Carries out a query that makes sense.
fn Scale.sift(self, target: R, candidates: [R], query: Query) -> SearchResult fails BadValue {
  claim fails == @reads_bad_value(target, candidates, query.skip)
  claim if succeeds { @are_left_out_by(result, target, candidates, query) }
  claim if succeeds { @are_best_of(result.matches, target, candidates, query) }
  claim if succeeds { result.total() == candidates.size }

  var (piles, pair) = @sort_into_piles(target, candidates, query)
  Piles { skipped, incomparable, rejected, under_floor, standings } = take piles
  ranked = standings.size
  matches = @best_matches(standings, edit pair, candidates, query, proof_only(target))
  beyond_limit = ranked - matches.size
  SearchResult { skipped, incomparable, rejected, under_floor, beyond_limit, matches }
}

// Where the candidates are before the limit is applied. The lists are in the candidates' order.
type Piles {
  skipped: Size = 0,
  incomparable: List<Incomparable> = [],
  rejected: List<Rejected> = [],
  under_floor: Size = 0,
  standings: List<Standing> = [],
}

// This also returns the pair that it read into, so that the target needn't be read again. It and
// its helpers are inline, since as calls they slow a search by up to a fifth.
inline fn Scale.sort_into_piles(self, target: R, candidates: [R], query: Query) -> (Piles, Pair)
    fails BadValue {
  spec fates = @fates_of(target, candidates, query)
  claim fails == @reads_bad_value(target, candidates, query.skip)
  claim if succeeds and result is (piles, pair) {
    piles.total() == candidates.size
      and piles.follow(fates)
      and @describes_piles(piles, target, candidates, query)
      and @has_target(pair, target)
  }

  claim if succeeds { result.1.values.size == @fields.size }  // Guards need this as a short claim.

  var pair = @read_target(target), piles = Piles {}
  sieve = @sieve_for(query)
  for position in 0..candidates.size {
    // The piles are right for the candidates so far.
    invariant piles.follow(fates[..position]) and @describes_piles(piles, target, candidates, query)

    piles.add(@verdict_on(position, candidates, edit pair, query, sieve, proof_only(target)))
  }

  (piles, pair)
}

// What's worked out from a query once, and not for each candidate.
type Sieve { field_positions: List<Size>, skip: Set<Int>, rounded_floor: F64? }

inline fn Scale.sieve_for(self, query: Query) -> Sieve {
  claim @is_sieve_for(result, query)

  // Guards need this as a short claim.
  claim result.field_positions.size == query.conditions.size
    and result.field_positions.all(at => at < @fields.size)

  Sieve {
    field_positions: query.conditions.map(
      condition => @field_position(condition.field()) else panic("a condition names a field")
    ),
    skip: Set.of(query.skip),
    rounded_floor: query.floor.map(level => rounded(level)),
  }
}

// A candidate's fate, with what its pile keeps of it.
type Verdict =
  | skipped
  | incomparable(Incomparable)
  | rejected(Rejected)
  | under_floor
  | ranked(Standing)

inline fn Scale.verdict_on(
  self,
  position: Size,
  candidates: [R],
  edit pair: Pair,
  query: Query,
  sieve: Sieve,
  target: ProofOnly<R>,
) -> Verdict fails BadValue {
  require position < candidates.size, pair.values.size == @fields.size
  require sieve.field_positions.size == query.conditions.size,
    sieve.field_positions.all(at => at < @fields.size)
  claim if succeeds { pair.values.size == @fields.size }  // Guards need this as a short claim.
  claim fails == (not sieve.skip.has(position) and @has_bad_value(candidates[position]))

  // This isn't a `proved require`, which a caller's release would have to prove again.
  spec is_ready = @has_target(old pair, target) and @is_sieve_for(sieve, query)
  claim if succeeds and is_ready {
    @has_target(pair, target) and @is_verdict_on(result, position, target, candidates, query)
  }

  if sieve.skip.has(position) { return :skipped }

  candidate = candidates[position]
  @read_other(edit pair, candidate, :candidate(position), target)
  tally = Tally.of(pair.terms)
  score = tally.score(@min_coverage)
    else return :incomparable(Incomparable { position, coverage: tally.coverage() })

  failures = @failures(query.conditions, sieve.field_positions, pair, target, proof_only(candidate))
  if not failures.is_empty() { return :rejected(Rejected { position, failures }) }

  standing = Standing.of(position, tally, score, query.order)
  prove if is_ready {
    identical(standing.place(), @place_for(position, target, candidate, query.order))
  }

  if sieve.rounded_floor is some(floor) and standing.figure < floor { return :under_floor }
  :ranked(standing)
}

inline fn Piles.add(edit self, take verdict: Verdict) {
  match take verdict {
    :skipped => @skipped += 1
    :incomparable(thin) => @incomparable.push(thin)
    :rejected(out) => @rejected.push(out)
    :under_floor => @under_floor += 1
    :ranked(standing) => @standings.push(standing)
  }
}

// Makes matches of the best standings, as many as the limit allows.
fn Scale.best_matches(
  self,
  take standings: List<Standing>,
  edit pair: Pair,
  candidates: [R],
  query: Query,
  target: ProofOnly<R>,
) -> List<Match> fails BadValue {
  require pair.values.size == @fields.size
  claim if succeeds { result.size <= old standings.size }  // Guards need this as a short claim.

  // This isn't a `proved require`, which a caller's release would have to prove again.
  spec is_ready =
    @has_target(old pair, target) and @are_standings_of(old standings, target, candidates, query)
  claim if is_ready { succeeds and @are_best_of(result, target, candidates, query) }

  keep_best(edit standings, query.limit else standings.size)
  matches = @matches_for(standings, edit pair, candidates, target)
  prove if is_ready { @are_best_of(matches, target, candidates, query) } by {
    best_standings_give_best_matches(
      self,
      target,
      candidates,
      query,
      old standings,
      standings,
      matches,
    )
  }

  matches
}

spec fn Scale.is_sieve_for(self, sieve: Sieve, query: Query) -> Bool {
  @are_field_positions_of(sieve.field_positions, query.conditions)
    and (every position: Int { sieve.skip.has(position) == query.skip.has(position) })
    and identical(sieve.rounded_floor, query.floor.map(level => rounded_spec(level)))
}

spec fn Scale.is_verdict_on(
  self,
  verdict: Verdict,
  position: Size,
  target: R,
  candidates: [R],
  query: Query,
) -> Bool {
  match (@fate_of(position, target, candidates[position], query), verdict) {
    (:skipped, :skipped) | (:under_floor, :under_floor) => true
    (:incomparable, :incomparable(thin)) =>
      thin.position == position and @describes_thin(thin, target, candidates)
    (:rejected, :rejected(out)) =>
      out.position == position and @describes_rejected(out, target, candidates, query.conditions)
    (:ranked, :ranked(standing)) => standing.position == position
      and @describes_standing(standing, target, candidates, query.order)
    else => false
  }
}

spec fn Piles.total(self) -> Int {
  @skipped + @incomparable.size + @rejected.size + @under_floor + @standings.size
}

// Each pile has just the candidates whose fate it is.
spec fn Piles.follow(self, fates: [Fate]) -> Bool {
  @skipped == positions_with(:skipped, fates).size
    and @incomparable.map(thin => thin.position) == positions_with(:incomparable, fates)
    and @rejected.map(out => out.position) == positions_with(:rejected, fates)
    and @under_floor == positions_with(:under_floor, fates).size
    and are_at(@standings, positions_with(:ranked, fates))
}

spec fn are_at(standings: [Standing], positions: [Int]) -> Bool {
  standings.size == positions.size
    and every at, standing in standings { standing.position == positions[at] }
}

spec fn Scale.describes_piles(
  self,
  piles: Piles,
  target: R,
  candidates: [R],
  query: Query,
) -> Bool {
  (every thin in piles.incomparable { @describes_thin(thin, target, candidates) })
    and (every out in piles.rejected {
      @describes_rejected(out, target, candidates, query.conditions)
    })
    and every standing in piles.standings {
      @describes_standing(standing, target, candidates, query.order)
    }
}

// There's a standing for each candidate that gets through, in the candidates' order.
spec fn Scale.are_standings_of(
  self,
  standings: [Standing],
  target: R,
  candidates: [R],
  query: Query,
) -> Bool {
  are_at(standings, positions_with(:ranked, @fates_of(target, candidates, query)))
    and every standing in standings {
      @describes_standing(standing, target, candidates, query.order)
    }
}

// What keep_best says of the standings is true of their candidates and their matches.
proof fn best_standings_give_best_matches<R>(
  scale: Scale<R>,
  target: R,
  candidates: [R],
  query: Query,
  all: [Standing],
  kept: [Standing],
  matches: [Match],
) {
  spec fates = scale.fates_of(target, candidates, query)
  spec order = query.order

  require scale.are_standings_of(all, target, candidates, query)
  require kept.size == min(query.limit else all.size, all.size), are_first_among(kept, all)
  require every best in kept {
    any standing in all { identical(standing, best) }
  }

  require scale.are_matches_for(matches, kept, target, candidates)

  claim scale.are_best_of(matches, target, candidates, query)

  prove every position, fate in fates {
    fate != :ranked or any standing in all { standing.position == position }
  }

  prove every position, candidate in candidates {
    if fates[position] == :ranked {
      (any best in kept { best.position == position }) or every best in kept {
        comes_before(best.place(), scale.place_for(position, target, candidate, order))
      }
    }
  }

  prove every best in kept {
    scale.describes_standing(best, target, candidates, order) and fates[best.position] == :ranked
  }

  prove every at, found in matches { identical(found.place(order), kept[at].place()) }
}
