// Compares records that mix numbers, categories, ordered grades, cyclic values and sets on one
// Gower scale. Declare the fields, fit a Scale to a reference collection, and then compare or rank.

pub module

must only panic explicitly

part fields

import ./score as gower { Tally, Term }

pub type Similarity = gower.Similarity
pub type Side = gower.Side
pub type Finding = gower.Finding

// Why fields couldn't be made into a Scale. The first Text in a case is the field's name.
pub type SetupError = no_weight | min_coverage_out_of_range | repeated_field(Text)

SetupError is Shown {
  fn text(self) -> Text {
    match self {
      :no_weight => "at least one field needs a weight above 0"
      :min_coverage_out_of_range => "min_coverage has to be from 0 to 1"
      :repeated_field(name) => "two fields are named {name}"
    }
  }
}

// What one field added to a score. The contribution is 0 unless the field was compared and the
// pair has a score.
pub data Part { field: Text, weight: u32, finding: Finding, contribution: F64 }

// The score is from 0 to 1, or none if the pair is incomparable. The coverage is the share of the
// total weight that could be compared. There's a part for each field, in the order declared.
pub data Comparison { score: F64?, coverage: F64, parts: List<Part> }

// Fields that are ready to compare records of type R.
pub type Scale<R> { fields: List<Field<R>>, pub readonly min_coverage: F64 }

// A pair will be incomparable if the fields that both records have carry less than min_coverage of
// the total weight.
pub fn fit<R>(fields: [Field<R>], min_coverage: F64 = 0.5) -> Scale<R> fails SetupError {
  claim if succeeds { result.min_coverage == min_coverage }

  if not (0.0 <= min_coverage <= 1.0) { fail :min_coverage_out_of_range }
  if fields.all(field => field.weight == 0) { fail :no_weight }
  if first_repeat(fields.map(field => field.name)) is some(name) { fail :repeated_field(name) }
  Scale { fields: copy fields, min_coverage }
}

fn first_repeat(names: [Text]) -> Text? {
  var seen = Set<Text>()
  for name in names {
    if not seen.add(name) { return name }
  }

  none
}

// Says how alike two records are, and why.
pub fn Scale.compare(self, target: R, other: R) -> Comparison {
  @explain(@fields.map(field => field.term(field.value_in(target), field.value_in(other))))
}

fn Scale.explain(self, terms: [Term]) -> Comparison {
  require terms.size == @fields.size

  tally = Tally.of(terms)
  score = tally.score(@min_coverage)
  parts = List.filled_by(terms.size, at => Part {
    field: @fields[at].name,
    weight: terms[at].weight,
    finding: terms[at].finding,
    contribution: if score is none { 0.0 } else { tally.contribution(terms[at]) },
  })

  Comparison { score, coverage: tally.coverage(), parts }
}
