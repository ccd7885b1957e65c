// Rules that take several calls to state. They use only what a caller can.

import ./cycle
import ./likeness { Field, Period, Scale, Span }
import ./span as spans

// A record is just its one value.
fn as_step(value: Int) -> Int? { value }

// Declares a cyclic field, fits it, and returns the similarity that a comparison reports.
fn reported(a: Int, b: Int, period: Period) -> F64? {
  claim succeeds
  claim if succeeds {
    result is some(similarity)
      and identical(similarity, cycle.similarity_at(cycle.shorter_way(a, b, period), period))
  }

  scale = likeness.fit([Field.cycle("step", as_step, period)], List<Int>())

  // The formula's result is in range, so it's what the one part holds.
  prove 0.0 <= cycle.similarity(a, b, period) <= 1.0
  parts = scale.compare(a, b).parts
  prove parts[0].weight == 1 and parts[0].finding is :compared(_)
  if parts[0].finding is :compared(similarity) { F64(similarity) } else { none }
}

// December is as near to January as February is.
pub proof fn wrapping_costs_one_step(first: Int, second: Int, last: Int, period: Period) {
  require second == first + 1, last == first + period - 1

  claim if reported(first, last, period) returns wrapped
      and reported(first, second, period) returns next {
    wrapped is some(similarity)
      and identical(similarity, F64(period - 2) / F64(period))
      and identical(wrapped, next)
  }
}

pub proof fn whole_turns_change_no_similarity(
  a: Int,
  turned: Int,
  turns: Int,
  b: Int,
  period: Period,
) {
  require turned == a + turns * period

  claim if reported(a, b, period) returns plain
      and reported(turned, b, period) returns after_turns {
    identical(plain, after_turns)
  }

  claim if reported(b, a, period) returns plain
      and reported(b, turned, period) returns after_turns {
    identical(plain, after_turns)
  }

  cycle.whole_turns_change_nothing(a, turned, turns, b, period)
}

fn as_number(value: F64) -> F64? { value }

pub fn reported_span(stated: Span, reference: [F64]) -> Span? {
  claim if succeeds { identical(result, some(stated)) }

  likeness.fit([Field.number("size", as_number, span: stated)], reference).span("size")
}

// Declares a number with a stated span, fits it, and returns the similarity that a comparison
// reports. The reference has no part in that, however narrow the span or far outside it a and b
// are.
pub fn reported_within(span: Span, reference: [F64], a: F64, b: F64) -> F64? {
  spec width = span.high - span.low
  claim succeeds
    == (span.low.is_finite()
      and span.high.is_finite()
      and span.low < span.high
      and a.is_finite()
      and b.is_finite()
      and every value in reference { value.is_finite() })

  claim if succeeds and width.is_finite() {
    result is some(similarity)
      and identical(
        similarity,
        if (a - b).abs() < width { 1.0 - (a - b).abs() / width } else { 0.0 },
      )
  }

  scale = likeness.fit([Field.number("size", as_number, span: span)], reference)
  parts = scale.compare(a, b).parts

  // The formula's result is in range, so it's what the one part holds.
  spec formula = spans.Ruler.stated(span).similarity(spans.Finite(a), spans.Finite(b))
  prove formula is some(expected) and 0.0 <= expected <= 1.0
  prove parts[0].weight == 1 and parts[0].finding is :compared(_)
  prove parts[0].finding is :compared(found) and identical(formula, some(found))
  if parts[0].finding is :compared(similarity) { F64(similarity) } else { none }
}

// Whatever a ranking says about a candidate is what comparing that candidate says.
pub proof fn ranking_agrees_with_compare(
  scale: Scale<Int>,
  target: Int,
  candidates: [Int],
  limit: Size?,
  position: Size,
) {
  require position < candidates.size

  claim if scale.rank(target, candidates, limit) returns ranking
      and scale.compare(target, candidates[position]) returns comparison {
    every found in ranking.matches {
      if found.position == position {
        identical(comparison.score, some(found.score))
          and identical(comparison.coverage, found.coverage)
          and identical(comparison.parts, found.parts)
      }
    }
  }

  claim if scale.rank(target, candidates, limit) returns ranking
      and scale.compare(target, candidates[position]) returns comparison {
    (comparison.score is none) == any thin in ranking.incomparable {
      thin.position == position and identical(thin.coverage, comparison.coverage)
    }
  }

  // Nobody who's left out beats anybody who's shown.
  claim if scale.rank(target, candidates, limit) returns ranking
      and scale.compare(target, candidates[position]) returns comparison
      and comparison.score is some(score) {
    (any found in ranking.matches { found.position == position })
      or every found in ranking.matches { found.score.round_to(12) >= score.round_to(12) }
  }
}
