// Compares records that mix numbers, categories, ordered grades, cyclic values and sets on one
// Gower scale. Declare the fields, fit a Scale to a reference collection, and then compare, rank or
// search.

pub module

// A caller's release proves what generic code has to meet again, for its own record type and
// functions, where a long proof may fail. So in generic code:
// - a guard needs only short claims, such as one that's just a size;
// - no call has a `proved require`, and a helper's claims say `if` instead;
// - no value of a type that has claims is built, or copied by a `spec` line.
must only panic explicitly

// ranking.stet and search.stet each have one call. Both make their promises in the terms of
// fates.stet, and leave the work to sifting.stet. That reads each candidate (pair.stet and
// fields.stet), tests it (conditions.stet) and orders those that are left (matches.stet).
part conditions, erasing, fates, fields, matches, pair, ranking, search, sifting

import ./blank { is_blank, is_blank_spec, unless_all_blank, unless_blank }
import ./cycle
import ./labels { Labels }
import ./score as gower { Tally, Term }
import ./span as spans { Finite, Ruler }
import ./spelling { loosen, loosen_all, reading_of, readings_of }

pub type Similarity = gower.Similarity
pub type Side = gower.Side
pub type Finding = gower.Finding
pub type Bounds = gower.Bounds
pub type Span = spans.Span
pub type Period = cycle.Period

// Why fields couldn't be made into a Scale. The first Text in a case is the field's name.
pub type SetupError =
  | no_weight
  | min_coverage_out_of_range
  | repeated_field(Text)
  | too_few_grades(Text)
  | empty_grade(Text)
  | repeated_grade(Text, Text)
  | bad_span(Text)

SetupError is Shown {
  fn text(self) -> Text {
    match self {
      :no_weight => "at least one field needs a weight above 0"
      :min_coverage_out_of_range => "min_coverage has to be from 0 to 1"
      :repeated_field(name) => "two fields are named {name}"
      :too_few_grades(name) => "{name} needs at least two grades"
      :empty_grade(name) => "{name} has an empty grade, which would be read as missing"
      :repeated_grade(name, grade) => "{name} lists the grade {grade} twice"
      :bad_span(name) => "{name} needs a span with finite ends, and the low below the high"
    }
  }
}

// A record has a value that its field can't compare. Treating it as missing would hide bad data.
pub data BadValue { field: Text, origin: Origin, reason: Reason }

// Which record a value came from. A number is a position in the list that was passed in.
pub type Origin = reference(Size) | target | other | candidate(Size)
pub type Reason = not_finite | unknown_grade(Text)

BadValue is Shown {
  fn text(self) -> Text {
    record = match @origin {
      :reference(position) => "reference record {position}"
      :target => "the target"
      :other => "the other record"
      :candidate(position) => "candidate {position}"
    }

    match @reason {
      :not_finite => "{@field} of {record} isn't a finite number"
      :unknown_grade(grade) => "{@field} of {record} is \"{grade}\", which isn't one of its grades"
    }
  }
}

// What one field added to a score. The contribution is 0 unless the field was compared and the
// pair has a score.
pub data Part { field: Text, weight: u32, finding: Finding, contribution: F64 }

// The score is from 0 to 1, or none if the pair is incomparable. The coverage is the share of the
// total weight that could be compared. There's a part for each field, in the order declared.
pub data Comparison { score: F64?, coverage: F64, parts: List<Part> }

// The least and the most that the pair could score, or none if it's incomparable.
pub fn Comparison.bounds(self) -> Bounds? {
  claim (result is none) == (@score is none)
  claim if result is some(bounds) { are_bounds_of(bounds, @parts) }

  if @score is none { none } else { bounds_of(@parts) }
}

// Bounds are worked out on request, so that a caller who doesn't want them doesn't pay for them.
fn bounds_of(parts: [Part]) -> Bounds {
  claim are_bounds_of(result, parts)

  tally = Tally.of(parts.map(part => Term { weight: part.weight, finding: part.finding }))
  Bounds { least: tally.least(), most: tally.most() }
}

// Fields that have been fitted to a reference collection. It keeps none of the records.
pub type Scale<R> { fields: List<Field<R>>, pub readonly min_coverage: F64 }

// Measures each numeric field over the reference records, unless its span was stated. The other
// kinds need no fitting.
//
// A pair will be incomparable if the fields that both records have carry less than min_coverage of
// the total weight.
pub fn fit<R>(fields: [Field<R>], reference: [R], min_coverage: F64 = 0.5) -> Scale<R>
    fails SetupError | BadValue {
  claim if succeeds { result.min_coverage == min_coverage }
  claim if succeeds {
    result.fields.size == fields.size
      and every at, field in fields { result.fields[at].is_declared_as(field) }
  }

  // It refuses just the setups that make no sense, and numbers that it can't measure.
  claim succeeds
    == (0.0 <= min_coverage <= 1.0
      and fields.any(field => field.weight > 0)
      and are_different(fields.map(field => field.name))
      and every field in fields { field.is_well_declared() and field.can_fit(reference) })

  if not (0.0 <= min_coverage <= 1.0) { fail SetupError.min_coverage_out_of_range }
  if fields.all(field => field.weight == 0) { fail SetupError.no_weight }
  if first_repeat(fields.map(field => field.name)) is some(name) {
    fail SetupError.repeated_field(name)
  }

  for field in fields { field.check() }
  Scale { fields: fields.map(field => field.fitted(reference)), min_coverage }
}

fn first_repeat(names: [Text]) -> Text? {
  claim (result is none) == are_different(names)

  var seen = Set<Text>()
  for at, name in names {
    invariant every text: Text { seen.has(text) == names[..at].has(text) }

    if not seen.add(name) { return name }
  }

  none
}

// Returns the span that was stated for a numeric field, or else the one that it was fitted to. It's
// none if there was no reference value to fit it to, or if no numeric field has this name.
pub fn Scale.span(self, name: Str) -> Span? {
  field = try @fields.first_where(field => field.name == name)
  if field.kind is :number(_, ruler) { ruler.span() } else { none }
}

// Says how alike two records are, and why. They needn't be from the reference collection.
pub fn Scale.compare(self, target: R, other: R) -> Comparison fails BadValue {
  // These give the whole result. Each part shows its field's name and weight and what that kind's
  // formula gives, and the rest follows from the weights and findings that the parts show.
  claim fails == (@has_bad_value(target) or @has_bad_value(other))
  claim if succeeds { @are_parts_for(result.parts, target, other) }
  claim if succeeds {
    identical(result.coverage, gower.coverage_of(terms_shown(result.parts)))
  }

  claim if succeeds { follows_from_parts(result, @min_coverage) }

  // This is short enough to prove a caller's guards.
  claim if succeeds { result.parts.size == @fields.size }

  // The rest put NOTES.md's rules plainly, which would show up a slip in those formulas.
  claim if succeeds and result.score is some(score) { 0.0 <= score <= 1.0 }

  // A gap in either record is reported, and earns nothing.
  claim if succeeds {
    every at, part in result.parts {
      (part.finding is :missing(_))
          == (@fields[at].is_missing_in(target) or @fields[at].is_missing_in(other))
        and (part.finding is :compared(_) or part.contribution == 0.0)
    }
  }

  // However many gaps there are, a pair that agrees on nothing scores 0.
  claim if succeeds and result.score is some(score) {
    score == 0.0
      or any part in result.parts { part.finding is :compared(similarity) and similarity > 0.0 }
  }

  // There's a score just when enough could be compared.
  claim if succeeds {
    (result.score is not none)
      == (result.parts.any(part => part.finding is :compared(_) and part.weight > 0)
        and result.coverage >= @min_coverage)
  }

  var pair = @read_target(target)
  @read_other(edit pair, other, :other, proof_only(target))
  @explain(pair.terms)
}

fn Scale.explain(self, terms: [Term]) -> Comparison {
  require terms.size == @fields.size
  claim identical(result.coverage, gower.coverage_of(terms))
  claim identical(terms_shown(result.parts), terms)
  claim follows_from_parts(result, @min_coverage)
  claim every at, field in @fields { result.parts[at].field == field.name }

  tally = Tally.of(terms)
  score: F64? = tally.score(@min_coverage)
  parts = List.filled_by(terms.size, at => Part {
    field: @fields[at].name,
    weight: terms[at].weight,
    finding: terms[at].finding,
    contribution: if score is none { 0.0 } else { tally.contribution(terms[at]) },
  })

  Comparison { score, coverage: tally.coverage(), parts }
}

spec fn are_different(names: [Text]) -> Bool {
  every j in 0..names.size {
    every i in 0..j { names[i] != names[j] }
  }
}

spec fn terms_shown(parts: [Part]) -> [Term] {
  parts.map(part => Term { weight: part.weight, finding: part.finding })
}

spec fn are_bounds_of(bounds: Bounds, parts: [Part]) -> Bool {
  terms = terms_shown(parts)
  if gower.compared_weight_of(terms) == 0 { return bounds.least == 0.0 and bounds.most == 1.0 }
  identical(bounds.least, gower.least_of(terms)) and identical(bounds.most, gower.most_of(terms))
}

spec fn follows_from_parts(comparison: Comparison, min_coverage: F64) -> Bool {
  opaque

  terms = terms_shown(comparison.parts)
  if gower.is_comparable(terms, min_coverage) {
    comparison.score is some(score)
      and identical(score, gower.mean_of(terms))
      and every at, part in comparison.parts {
        identical(part.contribution, gower.share_of(terms[at], terms))
      }
  } else {
    comparison.score is none
      and every part in comparison.parts { identical(part.contribution, 0.0) }
  }
}

spec fn Scale.has_bad_value(self, record: R) -> Bool {
  opaque

  any field in @fields { field.is_bad_in(record) }
}

spec fn Scale.terms_for(self, target: R, other: R) -> [Term] {
  opaque

  claim result.size == @fields.size

  @fields.map(field => field.term_for(target, other))
}

spec fn Scale.are_parts_for(self, parts: [Part], target: R, other: R) -> Bool {
  opaque

  parts.size == @fields.size
    and identical(terms_shown(parts), @terms_for(target, other))
    and every at, field in @fields { parts[at].field == field.name }
}
