// Numeric fields, with a fitted or a stated span. The arithmetic of fitting one is in span.tests.
import likeness { BadValue, Field, Scale, SetupError, Span }

import ./scales { Finite, as_number, number_scale }

fn Scale.scores(self, a: R, b: R, expected: F64) -> Bool {
  @compare(a, b).score is some(score) and score.is_near(expected, 1e-14)
}

test "a number is scaled by the reference records that have one" {
  scale = number_scale([10.0, none, 50.0])
  expect scale.span("size") == Span { low: 10.0, high: 50.0 } and scale.span("other") is none
  expect scale.compare(20.0, 30.0).score == 0.75
}

test "a number that no reference record had can't be compared" {
  comparison = number_scale([none]).compare(1.0, 1.0)
  expect comparison.parts[0].finding == :no_scale
  expect comparison.score is none and comparison.coverage == 0.0
}

test "a number that isn't finite is refused, and the failure says where it was" {
  bad = each(F64.nan(), F64.infinity(), -F64.infinity())
  expect number_scale([1.0, bad]) fails BadValue {
    field: "size",
    origin: :reference(1),
    reason: :not_finite,
  }

  expect number_scale([1.0]).compare(bad, none) fails BadValue { origin: :target, .. }
  expect number_scale([1.0]).compare(none, bad) fails BadValue { origin: :other, .. }
}

// The conversions include Celsius to Fahrenheit, and one that turns the axis around.
test "changing the units doesn't change a score" (reference: List<i8>, first: i8, a: i8, b: i8) {
  readings = (reference + List.filled(each(1, 30), first)).map(tenths => F64(tenths) / 10.0)
  (x, y) = (F64(a) / 10.0, F64(b) / 10.0)
  expected =
    number_scale(readings.map(reading => some(reading))).compare(x, y).score else panic("no score")
  for (factor, offset) in [
    (10.7639, 0.0),
    (1.8, 32.0),
    (-0.3, 273.15),
    (1e-300, 0.0),
    (1.3e307, 0.0),
  ] {
    scale = number_scale(readings.map(reading => some(reading * factor + offset)))
    score = scale.compare(x * factor + offset, y * factor + offset).score
    expect score is some(converted) and converted.is_near(expected, 1e-11)
  }
}

test "small differences between large numbers count in full" {
  start = each(0.0, 1.8e9, -1.8e12, 1e14)  // Such as times, counted from long ago.
  scale = number_scale([start, start + 1.0, start + 4.0, start + 8.0])
  expect scale.compare(start + 1.0, start + 3.0).score == 0.75
}

test "with a stated span, noise in the usual value can't make the units matter" {
  meters = List.filled(100, 10.0) + [9.999999999999982, 20.0, 30.0, 40.0]
  unit = each(1.0, 100.0)
  span = Span { low: 10.0 * unit, high: 40.0 * unit }
  scale = number_scale(meters.map(length => some(length * unit)), span)
  expect scale.scores(30.0 * unit, 31.0 * unit, 29.0 / 30.0)
  expect scale.span("size") == span
}

fn twos_and_outliers() -> List<F64?> { List.filled(100, some(2.0)) + List.filled(2, some(9999.0)) }

test "a stated span holds with outliers or no reference, and for values outside it" {
  scale = number_scale(each(twos_and_outliers(), List<F64?>()), Span { low: 0.0, high: 10.0 })
  expect scale.scores(2.0, 10.0, 0.2)
  expect scale.scores(2.0, 9999.0, 0.0)
  expect scale.scores(9998.0, 9999.0, 0.9)
}

test "without a stated span, outliers that are the only variation set it" {
  expect number_scale(twos_and_outliers()).scores(2.0, 10.0, 1.0 - 8.0 / 9997.0)
}

test "where only a few values differ from the usual one, the nearest limits a fitted span" {
  var reference: List<F64?> = List.filled(100, some(0.0)) + [20.0, 30.0, 40.0]
  wide = number_scale(reference)
  expect wide.span("size") == Span { low: 0.0, high: 40.0 } and wide.scores(30.0, 31.0, 0.975)

  reference.push(0.1)
  narrow = number_scale(reference)
  expect narrow.span("size") is some(span) and span.low == 0.0 and span.high.is_near(0.45, 1e-15)
  expect narrow.compare(30.0, 31.0).score == 0.0
}

test "a stated span needs finite ends that are in order, even at weight 0" {
  (low, high) = each(
    (5.0, 5.0),
    (9.0, 1.0),
    (-0.0, 0.0),
    (0.0, F64.infinity()),
    (-F64.infinity(), 0.0),
    (F64.nan(), 1.0),
    (0.0, F64.nan()),
  )

  fields = [
    Field.number("mass", as_number),
    Field.number("size", as_number, weight: each(0, 1), span: Span { low, high }),
  ]

  expect likeness.fit(fields, []) fails SetupError.bad_span("size")
}

test "a number that isn't finite is refused even where the span is stated" {
  bad = each(F64.nan(), F64.infinity(), -F64.infinity())
  span = Span { low: 0.0, high: 10.0 }
  expect number_scale([1.0, bad], span) fails BadValue {
    field: "size",
    origin: :reference(1),
    reason: :not_finite,
  }

  expect number_scale([], span).compare(1.0, bad) fails BadValue { origin: :other, .. }
}

test "a stated span can be too wide to subtract its ends" {
  most = F64.max_value()
  scale = number_scale([], Span { low: -most, high: most })
  expect scale.compare(0.0, most).score == 0.5 and scale.compare(-most, most).score == 0.0
}

type Width = Int where 1 <= it <= 255

// The last two offsets leave a span so narrow that a fitted one would be taken for rounding.
test "a stated span gives the same score with any reference, in any units" (
  reference: List<Finite?>,
  low: i8,
  width: Width,
  a: i8,
  b: i8,
) {
  (factor, offset) = each(
    (1.0, 0.0),
    (10.7639, 0.0),
    (1.8, 32.0),
    (-0.3, 273.15),
    (F64.from_bits(1), 0.0),
    (4e305, 0.0),
    (1.0, 8e15),
    (-1.0, -8e15),
  )

  ends = [F64(low), F64(low + width)].map(end => end * factor + offset).sorted()
  span = Span { low: ends[0], high: ends[1] }
  scale = number_scale(reference.map(value => value.map(number => F64(number))), span)
  expect scale.span("size") == span

  expected = max(1.0 - (F64(a) - F64(b)).abs() / F64(width), 0.0)
  score = scale.compare(F64(a) * factor + offset, F64(b) * factor + offset).score
  expect score is some(converted) and converted.is_near(expected, 1e-11)
}

fn scaled(value: Int, factor: F64) -> F64? { F64(value) * factor }

test "each numeric field gets its own span, from the whole of a large reference" {
  fields = [Field.number("size in mm", scaled(_, 1000.0)), Field.number("size", scaled(_, 1.0))]
  scale = likeness.fit(fields, List.filled_by(100_000, at => Int(at)))
  expect scale.span("size") == Span { low: 0.0, high: 99_999.0 }
  expect scale.span("size in mm") == Span { low: 0.0, high: 99_999_000.0 }
}
