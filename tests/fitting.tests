// Declaring fields, and the setups that are refused. A number's span is in numbers.tests.
import likeness { BadValue, Field, SetupError }

import ./scales { as_label, grade_scale }
import ./shirts { Shirt, color, shirt_fields }

test "every kind of field has a weight of 1 by default" {
  fields = [
    Field.number("a", no_number),
    Field.category("b", color),
    Field.grade("c", color, ["red", "blue"]),
    Field.cycle("d", no_step, period: 2),
    Field.set("e", no_labels),
  ]

  expect fields.all(field => field.weight == 1)
}

fn no_number(_shirt: Shirt) -> F64? { none }
fn no_step(_shirt: Shirt) -> Int? { none }
fn no_labels(_shirt: Shirt) -> List<Text>? { none }

test "a setup that makes no sense is refused" {
  expect likeness.fit(List<Field<Shirt>>(), []) fails SetupError.no_weight
  expect likeness.fit([Field.category("color", color, weight: 0)], []) fails SetupError.no_weight
  expect likeness.fit(shirt_fields() + shirt_fields(), []) fails SetupError.repeated_field("color")
  expect likeness.fit(
    shirt_fields(),
    [],
    min_coverage: each(-0.1, 1.1, F64.nan()),
  ) fails SetupError.min_coverage_out_of_range
}

test "grades have to make a scale" {
  expect grade_scale(["A"]) fails SetupError.too_few_grades("mark")
  expect grade_scale(["A", ""]) fails SetupError.empty_grade("mark")
  expect grade_scale(["A", "B", "A"]) fails SetupError.repeated_grade("mark", "A")
}

test "fitting reads no grades, so an unknown one is refused when it's compared" {
  scale = likeness.fit([Field.grade("condition", as_label, ["poor", "good"])], ["superb"])
  expect scale.span("condition") is none and scale.compare("good", "good").score == 1.0
  expect scale.rank("good", ["good", "superb"]) fails BadValue {
    field: "condition",
    origin: :candidate(1),
    reason: :unknown_grade("superb"),
  }
}

test "a bad declaration is refused wherever it is among the fields" {
  var fields = shirt_fields()
  fields.insert(each(0..=2), Field.grade("shade", color, ["red"], weight: each(0, 1)))
  expect likeness.fit(fields, []) fails SetupError.too_few_grades("shade")
}

test "a refused setup's message says what to change" {
  (error, message) = each(
    (SetupError.no_weight, "at least one field needs a weight above 0"),
    (SetupError.min_coverage_out_of_range, "min_coverage has to be from 0 to 1"),
    (SetupError.repeated_field("color"), "two fields are named color"),
    (SetupError.too_few_grades("mark"), "mark needs at least two grades"),
    (SetupError.empty_grade("mark"), "mark has an empty grade, which would be read as missing"),
    (SetupError.repeated_grade("mark", "A"), "mark lists the grade A twice"),
    (SetupError.bad_span("size"), "size needs a span with finite ends, and the low below the high"),
  )

  expect "{error}" == message
}
