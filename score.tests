fn compared(weight: u32, similarity: Similarity) -> Term {
  Term { weight, finding: :compared(similarity) }
}

fn missing(weight: u32) -> Term { Term { weight, finding: :missing(:both) } }

test "the score is the weighted mean of the fields that were compared" {
  tally = Tally.of([compared(3, 1.0), compared(1, 0.5), missing(4)])
  expect tally.score(0.5) == 0.875
  expect tally.coverage() == 0.5
}

test "a pair right at the minimum coverage has a score, and one just under it has none" {
  for percent in 1..=100 {
    tally = Tally.of([compared(u32(percent), 1.0), missing(u32(100 - percent))])
    minimum = F64.from_decimal(percent, -2)
    expect tally.score(minimum) == 1.0
    expect tally.score(minimum.nextafter(2.0)) is none
  }
}

test "a pair with nothing in common is incomparable, even with no minimum" {
  expect Tally.of([missing(1), compared(0, 1.0)]).score(0.0) is none
  expect Tally.of([missing(1)]).coverage() == 0.0
}

test "a score is from 0 to 1, and a missing field doesn't move it" (
  terms: List<Term>,
  weight: u32,
) {
  score = Tally.of(terms).score(0.0)
  expect Tally.of(terms + [missing(weight)]).score(0.0) == score
  if score is some(value) { expect 0.0 <= value <= 1.0 }
}

test "weights too large to add up exactly still give a score of at most 1" {
  terms = List.filled(3_000_000, compared(u32.max_value(), 1.0))
  expect Tally.of(terms).score(0.0) == 1.0
}

test "the bounds count each gap as 0 or as 1" {
  tally = Tally.of([compared(3, 1.0), compared(1, 0.5), missing(4)])
  expect tally.least() == 0.4375 and tally.most() == 0.9375
}

test "with no gaps, both bounds are exactly the score" (terms: List<Term>) {
  tally = Tally.of(terms.filter(term => term.finding is :compared(_)))
  if tally.score(0.0) is some(score) { expect tally.least() == score and tally.most() == score }
}
