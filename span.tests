fn span_of(values: [F64]) -> Span {
  Span.fit(values.map(value => Finite(value))) else panic("there are no values")
}

expect Span.fit([]) is none

test "without outliers, the span is Gower's plain range" {
  expect span_of([30.0, 10.0, 50.0, 20.0, 40.0]) == Span { low: 10.0, high: 50.0 }
  expect span_of([2.0, 1.0]) == Span { low: 1.0, high: 2.0 }
  expect span_of([10.0, 50.0]).similarity(20.0, 30.0) == 0.75
}

test "an outlier only pulls the span as far as its fence, however extreme it is" {
  outlier = each(100.0, 1e9, F64.max_value())
  expect span_of([10.0, 20.0, 30.0, 40.0, outlier]) == Span { low: 10.0, high: 70.0 }
  expect span_of([-outlier, 20.0, 30.0, 40.0, 50.0]) == Span { low: -10.0, high: 50.0 }
  expect span_of([10.0, 20.0, 30.0, outlier]) == Span { low: 10.0, high: 45.0 }
}

test "outliers in under a quarter of the records can't flatten the rest" (
  bytes: List<u8>,
  outliers: List<Finite>,
) {
  // These are all different, and under 256 apart.
  ordinary = Set.of(bytes + [0, 100, 200]).map(byte => F64(byte))
  span = span_of(ordinary + outliers.first_items(ordinary.size / 3).map(value => F64(value)))
  expect span.high - span.low <= 4.0 * 255.0
}

test "a few outliers can't flatten a field that has one usual value" {
  outlier = each(9999.0, 1e9, F64.max_value())
  usual = List.filled(100, 2.0) + [3.0]
  span = span_of(usual + [outlier, outlier])
  expect span == Span { low: 2.0, high: 6.5 } and span.similarity(2.0, 10.0) == 0.0
  expect span_of(usual + [outlier, -outlier]) == Span { low: -2.5, high: 6.5 }
}

test "a few is up to the square root of the count, and up to a quarter" {
  (count, few) = each((8, 2), (11, 2), (12, 3), (24, 4), (25, 5), (99, 9), (10_000, 100))
  for (outliers, high) in [(few, 6.5), (few + 1, 9999.0)] {
    values = [1.0] + List.filled(count - outliers - 1, 2.0) + List.filled(outliers, 9999.0)
    expect span_of(values) == Span { low: 1.0, high }
  }
}

test "values that are over a quarter of the reference are its variation, even at both ends" {
  values = [-9999.0, 1.0] + List.filled(5, 2.0) + [9999.0, 9999.0]
  expect span_of(values) == Span { low: -9999.0, high: 9999.0 }
}

type Repeats = Size where it <= 150
type Offset = Int where -3 <= it <= 3

test "a few outliers can't flatten ordinary values, however often those repeat" (
  repeats: Repeats,
  others: List<Offset>,
  outliers: List<Finite>,
) {
  ordinary = List.filled(repeats, 0.0) + [0.0, 1.0] + others.map(other => F64(other))
  (least, most) = (ordinary.sorted()[0], ordinary.sorted()[ordinary.size - 1])

  var values = copy ordinary
  for added, outlier in outliers {
    if 4 * (added + 1) > values.size + 1 or (added + 1).pow(2) > values.size + 1 { break }
    values.push(outlier)
    span = span_of(values)
    expect span.high - span.low <= 10.0 * (most - least)
    expect span.similarity(Finite(least), Finite(most)) <= 0.9
  }
}

test "a field that's mostly 0 is scaled by how its other values vary" {
  expect span_of(List.filled(20, 0.0) + [20.0, 30.0, 40.0]) == Span { low: 0.0, high: 40.0 }
  expect span_of(List.filled(20, 0.0) + [20.0, 30.0, 1e9]) == Span { low: 0.0, high: 45.0 }
  expect span_of(List.filled(20, 0.0) + [1.0]) == Span { low: 0.0, high: 1.0 }
}

test "where more than a few values vary, one that's nearly 0 doesn't shrink the span" {
  pools = [0.001] + List.filled_by(20, at => 21.0 + F64(at))
  expect span_of(List.filled(99, 0.0) + pools) == Span { low: 0.0, high: 40.0 }
}

test "numbers outside the span are still told apart" {
  span = span_of([0.0, 100.0])
  expect span.similarity(1000.0, 1025.0) == 0.75
  expect span.similarity(1000.0, 5000.0) == 0.0
}

test "if the reference never varied, numbers are either the same or nothing alike" {
  span = span_of([0.3, each(0.3, 0.1 + 0.2)])
  expect span.similarity(0.3, 0.1 + 0.2) == 1.0 and span.similarity(7.0, 7.0) == 1.0
  expect span.similarity(0.3, 0.300001) == 0.0
}

test "only the last few bits of a number are taken for rounding" {
  usual = each(1.0, -1.0, 2.0.powi(-900), 2.0.powi(900))
  span = span_of([usual])
  expect span.similarity(usual, usual * (1.0 + 8.0 * F64.epsilon())) == 1.0
  expect span.similarity(usual, usual * (1.0 + 9.0 * F64.epsilon())) == 0.0
}

test "rounding noise in a common value isn't taken for its spread" {
  noisy = List.filled(10, 0.3) + List.filled(10, 0.3.nextafter(1.0))
  expect span_of(noisy + [1.0, 2.0, 3.0]).high.is_near(2.85, 1e-12)
}

test "the largest and smallest numbers don't overflow or vanish" {
  unit = each(F64.max_value(), F64.from_bits(2))
  span = span_of([-unit, unit])
  expect span.similarity(-unit, unit) == 0.0 and span.similarity(0.0, unit) == 0.5
}

test "a fence is in the same place in units so small that the spread overflows" {
  values = each(
    List.filled(30, 9.25) + [0.0, -5.0],
    [-15.0, 3.0, 14.0, 14.0],
    [-15.5, -1.0, 15.5, 15.5, 15.5],
  )
  unit = each(2.0.powi(1020), -(2.0.powi(1020)))
  Span { low, high } = span_of(values)
  expect span_of(values.map(value => value * unit))
    == Span { low: min(low * unit, high * unit), high: max(low * unit, high * unit) }
}

test "any numbers give a similarity that's symmetric, and 1 for the same" (
  values: List<Finite>,
  a: Finite,
  b: Finite,
) {
  span = Span.fit(values) else return
  expect span.similarity(a, a) == 1.0 and span.similarity(a, b) == span.similarity(b, a)
}

test "a usual value that's too small to halve exactly is still the median" {
  values = List.filled(20, 1e-310) + [101e-310]
  expect span_of(values) == Span { low: 1e-310, high: 101e-310 }
}

// With these powers of two, the numbers below reach both ends of F64's range and are still exact.
type Exponent = Int where -1074 <= it <= 1015

test "a span is in the same place in any units that convert exactly" (
  usual: i8,
  repeats: Repeats,
  others: List<i8>,
  exponent: Exponent,
) {
  // They're odd, so that a median between two of them is exact too.
  values = (List.filled(repeats + 1, usual) + others).map(half => 2.0 * F64(half) + 1.0)
  expected = span_of(values)
  unit = 1.0.ldexp(each(-1074, exponent, 1015))
  span = span_of(values.map(value => value * unit))

  // A fence can fall halfway between two of the smallest numbers.
  expect (span.low - expected.low * unit).abs() <= F64.from_bits(1)
  expect (span.high - expected.high * unit).abs() <= F64.from_bits(1)
}

test "a number may be over an amount by rounding, and by no more" {
  unit = each(1.0, -1.0, 2.0.powi(-900), 2.0.powi(900))
  (bits, expected) = each((0.0, true), (8.0, true), (9.0, false))
  (near, far) = (Finite(0.25 * unit), Finite((1.0 + bits * F64.epsilon()) * unit))
  expect is_within(near, far, 0.75 * unit.abs()) == expected
  expect is_within(far, near, 0.75 * unit.abs()) == expected
}

test "a gap that overflows is still measured against the amount" {
  most = F64.max_value()
  expect not is_within(Finite(most), Finite(-most), most)
  expect not is_within(Finite(most), Finite(-1e300), most)
  expect is_within(Finite(most), Finite(-1e293), most)
}
