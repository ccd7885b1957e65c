// Gower's formula: the weighted mean of the similarities of the fields that could be compared.

// How alike two values are, from 0 for nothing alike to 1 for the same.
pub type Similarity = F64 where 0.0 <= it <= 1.0

pub fn fraction(part: Int, whole: Int) -> F64 {
  require 0 <= part <= whole, whole > 0
  claim 0.0 <= result <= 1.0

  F64(part) / F64(whole)
}

// Which record of a pair lacks a value.
pub type Side = target | other | both

// What came of comparing one field of two records. :no_scale is for a numeric field that no
// reference record had, so that nothing says how large a difference is.
pub type Finding = compared(Similarity) | missing(Side) | no_scale

// One field's share of the formula.
pub data Term { weight: u32, finding: Finding }

// The sums over a pair's fields. Weights are whole numbers so that their sums are exact, and a pair
// that's right at the minimum coverage can't fall under it by rounding.
pub data Tally { total_weight: Int, compared_weight: Int, agreement: F64 }
  where 0 <= compared_weight <= total_weight and 0.0 <= agreement <= F64(compared_weight)

pub fn Term.compared_weight(self) -> u32 {
  if @finding is :compared(_) { @weight } else { 0 }
}

pub fn Term.agreement(self) -> F64 {
  if @finding is :compared(similarity) { F64(@weight) * similarity } else { 0.0 }
}

pub fn Tally.of(terms: [Term]) -> Tally {
  claim result.total_weight == terms.sum(term => Int(term.weight))
  claim result.compared_weight
    == terms.sum(term => if term.finding is :compared(_) { Int(term.weight) } else { 0 })

  var total_weight = 0, compared_weight = 0, agreement = 0.0
  for term in terms {
    invariant agreement >= 0.0

    total_weight = total_weight.checked_add(term.weight) else panic("there are under 2^31 fields")
    compared_weight += term.compared_weight()
    agreement += term.agreement()
  }

  // Once the weights add up to more than 2^53, rounding can take the agreement past them.
  Tally { total_weight, compared_weight, agreement: min(agreement, F64(compared_weight)) }
}

// The share of the total weight that could be compared.
pub fn Tally.coverage(self) -> F64 {
  claim 0.0 <= result <= 1.0

  if @compared_weight == 0 { 0.0 } else { fraction(@compared_weight, @total_weight) }
}

// Returns none if the pair is incomparable. A pair with nothing in common always is, even if the
// minimum is 0.
pub fn Tally.score(self, min_coverage: F64) -> Similarity? {
  claim (result is not none) == (@compared_weight > 0 and @coverage() >= min_coverage)

  if @compared_weight > 0 and @coverage() >= min_coverage {
    Similarity(@agreement / F64(@compared_weight))
  } else {
    none
  }
}

// How much of the score is due to one of the terms, for a pair that has a score.
pub fn Tally.contribution(self, term: Term) -> F64 {
  claim term.finding is :compared(_) or result == 0.0

  if term.finding is :compared(_) { term.agreement() / F64(@compared_weight) } else { 0.0 }
}
