// The scale of a numeric field. Every length here is measured from the data or stated by the
// caller, so none of it depends on the units.

import ./score { Similarity }

internal type Finite = F64 where it.is_finite()

// The range of a field's ordinary values. Two numbers that are this far apart are nothing alike.
pub data Span { low: F64, high: F64 }

// A field's span, and where it came from. A fitted one is none until there are values to fit it to.
internal type Ruler = stated(Span) | fitted(Span?)

internal fn Ruler.span(self) -> Span? {
  match self {
    :stated(span) => span
    :fitted(span) => span
  }
}

// A stated span is meant exactly, so it isn't taken for rounding however near its ends are.
internal fn Ruler.similarity(self, a: Finite, b: Finite) -> Similarity? {
  claim (result is none) == (self is :fitted(none))
  claim if self is :fitted(some(span)) { identical(result, some(span.similarity(a, b))) }

  match self {
    :stated(span) => span.plain_similarity(a, b)
    :fitted(span) => (try span).similarity(a, b)
  }
}

// How far past a quartile the span may reach, in spreads. These are Tukey's fences, as in a box
// plot.
const fence = 1.5

// Numbers that differ by less than this share of their size differ only by rounding.
const rounding = 8.0 * F64.epsilon()

// Returns the range of the values, cut off at the fences, or none if there are no values. An
// extreme value is moved to its fence and not dropped, so the span doesn't jump as a value crosses
// one.
internal fn Span.fit(take values: List<Finite>) -> Span? {
  claim (result is none) == (old values).is_empty()
  tested claim if result is some(span) {
    span.low.is_finite() and span.low <= span.high and span.high.is_finite()
  }

  if values.is_empty() { return none }
  values.sort()

  var (low, high) = fences(values)

  // A spread can overflow even though a fence is within the range. Larger units avoid that.
  if not (low.is_finite() and high.is_finite()) {
    (small_low, small_high) = fences(values.map(value => value / 4.0))
    low = 4.0 * small_low
    high = 4.0 * small_high
  }

  Span { low: max(values[0], low), high: min(values[values.size - 1], high) }
}

// The lower and upper fence of values that are in order.
fn fences(values: [F64]) -> (F64, F64) {
  require not values.is_empty()

  // The quartiles aren't interpolated, which would let an outlier into them in a small collection.
  last = values.size - 1
  lower_quartile = values[values.size / 4]
  upper_quartile = values[last - values.size / 4]

  // If the middle values are equal, this is exactly that value, however small it is.
  median = values[last / 2] + (values[values.size / 2] - values[last / 2]) / 2.0

  // Where most values are the same, as with the area of a pool, the quartiles say nothing about
  // how the rest vary. For values that are all different, the quartiles' distance is the larger.
  spread = max(upper_quartile - lower_quartile, typical_departure(values, median))

  (lower_quartile - fence * spread, upper_quartile + fence * spread)
}

// The median distance from the center of the values that aren't at it, or 0 if they all are.
//
// Where few values differ from the center, most of those could be outliers. So this is at most
// three times the largest distance that's left when a few are set aside, always leaving one.
fn typical_departure(values: [F64], center: F64) -> F64 {
  var departures = List<F64>()
  for value in values {
    if not is_same(value, center) { departures.push((value - center).abs()) }
  }

  if departures.is_empty() { return 0.0 }
  departures.sort()
  last = departures.size - 1
  min(departures[last / 2], 3.0 * departures[max(last - a_few_of(values.size), 0)])
}

// How many values can be extreme without setting the span, however alike the rest are. A fixed
// share would leave a field that's rarely above 0 scaled by its smallest value, in any collection.
fn a_few_of(count: Size) -> Size { min(count.isqrt(), count / 4) }

// A change of units can merge 0.3 with 0.1 + 0.2, so nothing may depend on telling them apart.
fn is_same(a: F64, b: F64) -> Bool { (a - b).abs() <= rounding * max(a.abs(), b.abs()) }

// Says whether two numbers are at most an amount apart, or over it only by rounding.
internal fn is_within(a: Finite, b: Finite, amount: F64) -> Bool {
  claim if (a - b).is_finite() {
    result == ((a - b).abs() - amount <= 8.0 * F64.epsilon() * max(a.abs(), b.abs()))
  }

  // Halving keeps the widest gaps from overflowing.
  excess = if (a - b).is_finite() {
    (a - b).abs() - amount
  } else {
    2.0 * ((a / 2.0 - b / 2.0).abs() - amount / 2.0)
  }

  excess <= rounding * max(a.abs(), b.abs())
}

// The similarity of two numbers on a span that was fitted.
internal fn Span.similarity(self, a: Finite, b: Finite) -> Similarity {
  // This leaves out spans that are too narrow to measure by, or so wide that they overflow.
  claim if not is_same(@low, @high) and (@high - @low).is_finite() {
    identical(
      result,
      if (a - b).abs() < @high - @low { 1.0 - (a - b).abs() / (@high - @low) } else { 0.0 },
    )
  }

  // The reference never varied, so any real difference is a whole one.
  if is_same(@low, @high) {
    return if is_same(a, b) { 1.0 } else { 0.0 }
  }

  @plain_similarity(a, b)
}

// The difference is capped and the numbers aren't, since moving them into the span would make any
// two large ones the same.
fn Span.plain_similarity(self, a: Finite, b: Finite) -> Similarity {
  // Halving keeps the widest spans from overflowing.
  (gap, width) = if (@high - @low).is_finite() {
    ((a - b).abs(), @high - @low)
  } else {
    ((a / 2.0 - b / 2.0).abs(), @high / 2.0 - @low / 2.0)
  }

  if gap < width { closeness(gap, width) } else { 0.0 }
}

fn closeness(gap: F64, width: F64) -> F64 {
  require 0.0 <= gap < width
  claim 0.0 <= result <= 1.0

  1.0 - gap / width
}
