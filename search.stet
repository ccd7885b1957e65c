// Searching: a ranking that can leave candidates out, and says what became of each.

part of likeness

// Why a search makes no sense. A Text is a field's name.
pub type SearchError =
  | unknown_field(Text)
  | no_distance(Text)
  | not_a_set(Text)
  | level_out_of_range(Text)
  | bad_amount(Text)
  | no_span(Text)
  | target_lacks(Text)
  | floor_out_of_range
  | skip_out_of_range(Int)

SearchError is Shown {
  fn text(self) -> Text {
    match self {
      :unknown_field(name) => "no field is named {name}"
      :no_distance(name) => "within needs a number, a grade or a cycle, and {name} isn't one"
      :not_a_set(name) => "includes needs a set, and {name} isn't one"
      :level_out_of_range(name) => "the level for {name} has to be from 0 to 1"
      :bad_amount(name) => "the amount for {name} has to be finite, and not negative"
      :no_span(name) => "alike needs a span, and {name} has none"
      :target_lacks(name) => "the target lacks {name}, so the only condition on it can be present"
      :floor_out_of_range => "the floor has to be from 0 to 1"
      :skip_out_of_range(position) => "there's no candidate at position {position} to skip"
    }
  }
}

// Ranks the candidates that meet all the conditions, as `rank` does. Those at the positions in
// `skip` aren't read. Every position is one in the list that was passed in.
//
// The order chooses the figure to rank by. A floor, from 0 to 1, drops the candidates whose figure
// is under it, when both are rounded to twelve decimal places.
pub fn Scale.search(
  self,
  target: R,
  candidates: [R],
  conditions: [Condition] = [],
  skip: [Int] = [],
  order: Order = :by_score,
  floor: F64? = none,
  limit: Size? = none,
) -> SearchResult fails SearchError | BadValue {
  spec query = Query { conditions, skip, order, floor, limit }

  // It refuses just the options that make no sense, and bad values in the records that it reads.
  claim succeeds
    == ((every condition in conditions {
      @field_named(condition) is some(at) and @fields[at].can_take(condition, target)
    })
      and (floor is none or floor is some(level) and 0.0 <= level <= 1.0)
      and (every position in skip { 0 <= position < candidates.size })
      and not @reads_bad_value(target, candidates, skip))

  // Each candidate is where its fate puts it, and the matches are the best of those that are left.
  claim if succeeds { @are_left_out_by(result, target, candidates, query) }
  claim if succeeds { @are_best_of(result.matches, target, candidates, query) }

  // Nobody is lost or counted twice.
  claim if succeeds { result.total() == candidates.size }

  // No match is one that the caller ruled out.
  claim if succeeds {
    every found in result.matches {
      not skip.has(found.position) and @meets_all(conditions, target, candidates[found.position])
    }
  }

  for condition in conditions {
    at = @field_position(condition.field()) else fail SearchError.unknown_field(condition.field())
    @fields[at].check_condition(condition, target)
  }

  if floor is some(level) and not (0.0 <= level <= 1.0) { fail SearchError.floor_out_of_range }
  for position in skip {
    if not (0 <= position < candidates.size) { fail SearchError.skip_out_of_range(position) }
  }

  @sift(target, candidates, Query { conditions, skip, order, floor, limit })
}
