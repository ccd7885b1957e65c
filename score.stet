// Gower's formula: the weighted mean of the similarities of the fields that could be compared.

// How alike two values are, from 0 for nothing alike to 1 for the same.
pub type Similarity = F64 where 0.0 <= it <= 1.0

pub fn fraction(part: Int, whole: Int) -> F64 {
  require 0 <= part <= whole, whole > 0
  claim 0.0 <= result <= 1.0

  F64(part) / F64(whole)
}

// Which record of a pair lacks a value.
pub type Side = target | other | both

// What came of comparing one field of two records. :no_scale is for a numeric field that has no
// stated span and that no reference record had, so that nothing says how large a difference is.
pub type Finding = compared(Similarity) | missing(Side) | no_scale

// One field's share of the formula.
pub data Term { weight: u32, finding: Finding }

// What a pair would score if every field that wasn't compared had a similarity of 0, or of 1.
pub data Bounds { least: F64, most: F64 }

// The sums over a pair's fields. Weights are whole numbers so that their sums are exact, and a pair
// that's right at the minimum coverage can't fall under it by rounding.
pub data Tally { total_weight: Int, compared_weight: Int, agreement: F64 }
  where 0 <= compared_weight <= total_weight and 0.0 <= agreement <= F64(compared_weight)

pub fn Term.compared_weight(self) -> u32 {
  if @finding is :compared(_) { @weight } else { 0 }
}

pub fn Term.agreement(self) -> F64 {
  if @finding is :compared(similarity) { F64(@weight) * similarity } else { 0.0 }
}

pub fn Tally.of(terms: [Term]) -> Tally {
  claim result.total_weight == total_weight_of(terms)
  claim result.compared_weight == compared_weight_of(terms)
  claim identical(result.agreement, min(agreement_of(terms), F64(compared_weight_of(terms))))

  var total_weight = 0, compared_weight = 0, agreement = 0.0
  for at, term in terms {
    invariant agreement >= 0.0 and identical(agreement, agreement_of(terms[..at]))

    total_weight = total_weight.checked_add(term.weight) else panic("there are under 2^31 fields")
    compared_weight += term.compared_weight()
    agreement += term.agreement()
  }

  // Once the weights add up to more than 2^53, rounding can take the agreement past them.
  Tally { total_weight, compared_weight, agreement: min(agreement, F64(compared_weight)) }
}

// The share of the total weight that could be compared.
pub fn Tally.coverage(self) -> F64 {
  claim 0.0 <= result <= 1.0

  if @compared_weight == 0 { 0.0 } else { fraction(@compared_weight, @total_weight) }
}

// Returns none if the pair is incomparable. A pair with nothing in common always is, even if the
// minimum is 0.
pub fn Tally.score(self, min_coverage: F64) -> Similarity? {
  claim (result is not none) == (@compared_weight > 0 and @coverage() >= min_coverage)

  if @compared_weight > 0 and @coverage() >= min_coverage {
    Similarity(@agreement / F64(@compared_weight))
  } else {
    none
  }
}

// How much of the score is due to one of the terms, for a pair that has a score.
pub fn Tally.contribution(self, term: Term) -> F64 {
  claim term.finding is :compared(_) or result == 0.0

  if term.finding is :compared(_) { term.agreement() / F64(@compared_weight) } else { 0.0 }
}

// This isn't worked out as score * coverage, which rounding could raise when a value is erased.
pub fn Tally.least(self) -> F64 {
  claim 0.0 <= result <= 1.0

  if @compared_weight == 0 { 0.0 } else { @agreement / F64(@total_weight) }
}

pub fn Tally.most(self) -> F64 {
  claim 0.0 <= result <= 1.0

  if @compared_weight == 0 { return 1.0 }

  // As in Tally.of, rounding can take the sum past weights that add up to more than 2^53.
  total = F64(@total_weight)
  min(@agreement + F64(@total_weight - @compared_weight), total) / total
}

// The rest is the formula as the claims state it. It shares no code with Tally, which it checks.

pub spec fn total_weight_of(terms: [Term]) -> Int { terms.sum(term => Int(term.weight)) }

pub spec fn compared_weight_of(terms: [Term]) -> Int {
  terms.sum(term => if term.finding is :compared(_) { Int(term.weight) } else { 0 })
}

// The sum of weight times similarity, over the fields that were compared.
pub spec fn agreement_of(terms: [Term]) -> F64 {
  claim result == 0.0
    or any term in terms { term.finding is :compared(similarity) and similarity > 0.0 }

  last = terms.last() else return 0.0
  agreement_of(terms[..terms.size - 1])
    + if last.finding is :compared(similarity) { F64(last.weight) * similarity } else { 0.0 }
}

pub spec fn coverage_of(terms: [Term]) -> F64 {
  compared = compared_weight_of(terms)
  if compared == 0 { 0.0 } else { float_of(compared) / float_of(total_weight_of(terms)) }
}

pub spec fn is_comparable(terms: [Term], min_coverage: F64) -> Bool {
  compared_weight_of(terms) > 0 and coverage_of(terms) >= min_coverage
}

// The score of a pair that's comparable.
pub spec fn mean_of(terms: [Term]) -> F64 {
  weight = float_of(compared_weight_of(terms))
  min(agreement_of(terms), weight) / weight
}

// The mean over every field, where those that weren't compared add nothing.
pub spec fn least_of(terms: [Term]) -> F64 {
  min(agreement_of(terms), float_of(compared_weight_of(terms))) / float_of(total_weight_of(terms))
}

// The mean over every field, where those that weren't compared add their whole weight.
pub spec fn most_of(terms: [Term]) -> F64 {
  total = float_of(total_weight_of(terms))
  gaps = float_of(total_weight_of(terms) - compared_weight_of(terms))
  min(min(agreement_of(terms), float_of(compared_weight_of(terms))) + gaps, total) / total
}

// What one of the terms adds to the score.
pub spec fn share_of(term: Term, terms: [Term]) -> F64 {
  :compared(similarity) = term.finding else return 0.0
  F64(term.weight) * similarity / float_of(compared_weight_of(terms))
}

// The fields are the same, but some that were compared in `full` may not be in `thin`.
pub spec fn is_thinned(thin: [Term], full: [Term]) -> Bool {
  thin.size == full.size and every at, term in thin {
    term.weight == full[at].weight
      and (term.finding is not :compared(_) or identical(term.finding, full[at].finding))
  }
}

// This holds to the last bit, since each rounding keeps the order of what it's given.
pub proof fn gaps_lower_the_least(thin: [Term], full: [Term]) {
  require is_thinned(thin, full), compared_weight_of(thin) > 0
  require total_weight_of(full) <= Int.max_value()
  claim compared_weight_of(thin) <= compared_weight_of(full)
  claim coverage_of(thin) <= coverage_of(full)
  claim 0.0 <= least_of(thin) <= least_of(full) <= 1.0

  gaps_lower_the_sums(thin, full)
  thin_weight = float_of(compared_weight_of(thin))
  full_weight = float_of(compared_weight_of(full))
  total = float_of(total_weight_of(full))
  prove 1.0 <= thin_weight <= full_weight <= total <= 1e19
  thin_sum = min(agreement_of(thin), thin_weight)
  full_sum = min(agreement_of(full), full_weight)
  prove 0.0 <= thin_sum <= full_sum <= total
  dividing_keeps_order(thin_sum, full_sum, total)
}

proof fn gaps_lower_the_sums(thin: [Term], full: [Term]) {
  require is_thinned(thin, full)
  claim total_weight_of(thin) == total_weight_of(full)
  claim compared_weight_of(thin) <= compared_weight_of(full) <= total_weight_of(full)
  claim 0.0 <= agreement_of(thin) <= agreement_of(full)

  if thin.size == 0 { return }
  last = thin.size - 1
  gaps_lower_the_sums(thin[..last], full[..last])
  prove 0.0 <= thin[last].agreement() <= full[last].agreement()
  prove identical(agreement_of(thin), agreement_of(thin[..last]) + thin[last].agreement())
  prove identical(agreement_of(full), agreement_of(full[..last]) + full[last].agreement())
  adding_keeps_order(
    agreement_of(thin[..last]),
    agreement_of(full[..last]),
    thin[last].agreement(),
    full[last].agreement(),
  )
}

proof fn adding_keeps_order(a: F64, b: F64, x: F64, y: F64) {
  require 0.0 <= a <= b, 0.0 <= x <= y
  claim 0.0 <= a + x <= b + y

  prove a + x <= b + x
}

proof fn dividing_keeps_order(a: F64, b: F64, total: F64) {
  require 0.0 <= a <= b <= total, 1.0 <= total <= 1e19
  claim 0.0 <= a / total <= b / total <= 1.0
}

// A claim's sums have no limit, but only one that fits in an Int can be converted.
pub spec fn float_of(count: Int) -> F64 {
  if Int.min_value() <= count <= Int.max_value() { F64(count) } else { F64.nan() }
}
