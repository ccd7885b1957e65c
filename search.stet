// Searching: a ranking that can leave candidates out, and says what became of each.

part of likeness

// What a search ranks by: the score, or the least that a candidate could score, so that a gap can't
// help it.
pub type Order = by_score | cautious

// Each candidate is in the first of these that fits it. The matches are best first, and the other
// lists are in the candidates' order.
pub data SearchResult {
  skipped: Size,
  incomparable: List<Incomparable>,
  rejected: List<Rejected>,
  under_floor: Size,
  beyond_limit: Size,
  matches: List<Match>,
}

// Why a search makes no sense. A Text is a field's name.
pub type SearchError =
  | unknown_field(Text)
  | no_distance(Text)
  | not_a_set(Text)
  | level_out_of_range(Text)
  | bad_amount(Text)
  | no_span(Text)
  | target_lacks(Text)
  | floor_out_of_range
  | skip_out_of_range(Int)

SearchError is Shown {
  fn text(self) -> Text {
    match self {
      :unknown_field(name) => "no field is named {name}"
      :no_distance(name) => "within needs a number, a grade or a cycle, and {name} isn't one"
      :not_a_set(name) => "includes needs a set, and {name} isn't one"
      :level_out_of_range(name) => "the level for {name} has to be from 0 to 1"
      :bad_amount(name) => "the amount for {name} has to be finite, and not negative"
      :no_span(name) => "alike needs a span, and {name} has none"
      :target_lacks(name) => "the target lacks {name}, so the only condition on it can be present"
      :floor_out_of_range => "the floor has to be from 0 to 1"
      :skip_out_of_range(position) => "there's no candidate at position {position} to skip"
    }
  }
}

// A search's options. The defaults give a plain ranking.
data Query {
  conditions: [Condition] = [],
  skip: [Int] = [],
  order: Order = :by_score,
  floor: F64? = none,
  limit: Size? = none,
}

// Ranks the candidates that meet all the conditions, as `rank` does. Those at the positions in
// `skip` aren't read. Every position is one in the list that was passed in.
//
// The order chooses the figure to rank by. A floor, from 0 to 1, drops the candidates whose figure
// is under it, when both are rounded to twelve decimal places.
pub fn Scale.search(
  self,
  target: R,
  candidates: [R],
  conditions: [Condition] = [],
  skip: [Int] = [],
  order: Order = :by_score,
  floor: F64? = none,
  limit: Size? = none,
) -> SearchResult fails SearchError | BadValue {
  for condition in conditions {
    at = @field_position(condition.field()) else fail SearchError.unknown_field(condition.field())
    @fields[at].check_condition(condition, target)
  }

  if floor is some(level) and not (0.0 <= level <= 1.0) { fail SearchError.floor_out_of_range }
  for position in skip {
    if not (0 <= position < candidates.size) { fail SearchError.skip_out_of_range(position) }
  }

  @sift(target, candidates, Query { conditions, skip, order, floor, limit })
}

// Carries out a query that makes sense.
fn Scale.sift(self, target: R, candidates: [R], query: Query) -> SearchResult fails BadValue {
  values = @values_in(target, :target)
  named = query.conditions.map(
    condition => @field_position(condition.field()) else panic("a condition names a field")
  )

  skip = Set.of(query.skip)
  floor = query.floor.map(level => rounded(level))
  var reading = Reading { values: List.filled(@fields.size, none) }
  var skipped: Size = 0, under_floor: Size = 0
  var standings = List<Standing>(), incomparable = List<Incomparable>(), rejected = List<Rejected>()
  for position, candidate in candidates {
    if skip.has(position) {
      skipped += 1
      continue
    }

    @read(edit reading, values, candidate, :candidate(position), proof_only(target))
    tally = Tally.of(reading.terms)
    coverage = tally.coverage()
    score = tally.score(@min_coverage) else {
      incomparable.push(Incomparable { position, coverage })
      continue
    }

    failures =
      @failures(query.conditions, named, values, reading, proof_only(target), proof_only(candidate))
    if not failures.is_empty() {
      rejected.push(Rejected { position, failures })
      continue
    }

    figure = rounded(match query.order {
      :by_score => score
      :cautious => tally.least()
    })

    if floor is some(lowest) and figure < lowest {
      under_floor += 1
    } else {
      standings.push(Standing { position, figure, coverage })
    }
  }

  ranked = standings.size
  keep_best(edit standings, query.limit else candidates.size)
  SearchResult {
    skipped,
    incomparable,
    rejected,
    under_floor,
    beyond_limit: ranked - standings.size,
    matches: @matches_for(
      standings,
      values,
      candidates,
      proof_only(target),
      proof_only(query.order),
    ),
  }
}

// A candidate's value for each field, and the term that it gives against the target's. The
// conditions need both. A search fills the same one for every candidate, to save allocating.
type Reading { values: List<Value?> = [], terms: List<Term> = [] }

// `values` are the target's.
fn Scale.read(
  self,
  edit reading: Reading,
  values: [Value?],
  candidate: R,
  origin: Origin,
  target: ProofOnly<R>,
) {
  require values.size == @fields.size, reading.values.size == @fields.size
  proved require @are_values_of(values, target)
  claim fails == @has_bad_value(candidate)
  claim if succeeds {
    reading.values.size == @fields.size and reading.terms.size == @fields.size
  }

  claim if succeeds { @is_reading_of(reading, target, candidate) }

  reading.terms.clear()
  for at, field in @fields {
    invariant reading.terms.size == at and reading.values.size == @fields.size
    invariant every done in 0..at {
      @fields[done].is_value_of(reading.values[done], candidate)
        and identical(reading.terms[done], @fields[done].term_for(target, candidate))
    }

    reading.values[at] = field.value_in(candidate, origin)
    reading.terms.push(field.term(values[at], reading.values[at]))
  }
}

spec fn Scale.is_reading_of(self, reading: Reading, target: R, candidate: R) -> Bool {
  @are_values_of(reading.values, candidate)
    and identical(reading.terms, @terms_for(target, candidate))
}
