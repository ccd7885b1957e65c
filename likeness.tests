data Shirt { color: Text? = none, cloth: Text? = none }

fn color(shirt: Shirt) -> Text? { shirt.color }
fn cloth(shirt: Shirt) -> Text? { shirt.cloth }

fn shirt_fields() -> List<Field<Shirt>> {
  [Field.category("color", color, weight: 3), Field.category("cloth", cloth)]
}

const red_silk = Shirt { color: "red", cloth: "silk" }

test "a comparison shows what each field contributed" {
  comparison = fit(shirt_fields(), []).compare(red_silk, Shirt { color: "red", cloth: "wool" })
  expect comparison.score == 0.75 and comparison.coverage == 1.0
  expect comparison.parts == [
    Part { field: "color", weight: 3, finding: :compared(1.0), contribution: 0.75 },
    Part { field: "cloth", weight: 1, finding: :compared(0.0), contribution: 0.0 },
  ]
}

test "a missing value lowers the coverage, and the result says who lacks it" {
  scale = fit(shirt_fields(), [])
  red = Shirt { color: "red" }
  comparison = scale.compare(red_silk, red)
  expect comparison.score == 1.0 and comparison.coverage == 0.75
  expect comparison.parts[1].finding == :missing(:other)
  expect scale.compare(red, red_silk).parts[1].finding == :missing(:target)
}

test "two missing or empty values don't agree" {
  gap: Text? = each(none, some(""))
  red = Shirt { color: "red", cloth: gap }
  comparison = fit(shirt_fields(), []).compare(red, Shirt { color: "blue", cloth: gap })
  expect comparison.score == 0.0 and comparison.parts[1].finding == :missing(:both)
}

test "a pair that shares too little is incomparable, however well that little agrees" {
  silk = Shirt { cloth: "silk" }
  comparison = fit(shirt_fields(), []).compare(red_silk, silk)
  expect comparison.score is none and comparison.coverage == 0.25
  expect comparison.parts[1].finding == :compared(1.0) and comparison.parts[1].contribution == 0.0
  expect fit(shirt_fields(), [], min_coverage: 0.25).compare(red_silk, silk).score == 1.0
}

test "a setup that makes no sense is refused" {
  expect fit(List<Field<Shirt>>(), []) fails SetupError.no_weight
  expect fit([Field.category("color", color, weight: 0)], []) fails SetupError.no_weight
  expect fit(shirt_fields() + shirt_fields(), []) fails SetupError.repeated_field("color")
  expect fit(
    shirt_fields(),
    [],
    min_coverage: each(-0.1, 1.1, F64.nan()),
  ) fails SetupError.min_coverage_out_of_range
}

test "a refused setup's message says what to change" {
  (error, message) = each(
    (SetupError.no_weight, "at least one field needs a weight above 0"),
    (SetupError.min_coverage_out_of_range, "min_coverage has to be from 0 to 1"),
    (SetupError.repeated_field("color"), "two fields are named color"),
    (SetupError.too_few_grades("mark"), "mark needs at least two grades"),
    (SetupError.empty_grade("mark"), "mark has an empty grade, which would be read as missing"),
    (SetupError.repeated_grade("mark", "A"), "mark lists the grade A twice"),
    (SetupError.bad_span("size"), "size needs a span with finite ends, and the low below the high"),
  )

  expect "{error}" == message
}

test "by default, a pair needs half of the weight" {
  red = Shirt { color: "red" }
  for (cloth_weight, is_comparable) in [(u32(1000), true), (u32(1001), false)] {
    fields = [Field.category("color", color, 1000), Field.category("cloth", cloth, cloth_weight)]
    expect (fit(fields, []).compare(red, red).score is not none) == is_comparable
  }
}

test "every kind of field has a weight of 1 by default" {
  fields = [
    Field.number("a", no_number),
    Field.category("b", color),
    Field.grade("c", color, ["red", "blue"]),
    Field.cycle("d", no_step, period: 2),
    Field.set("e", no_labels),
  ]

  expect fields.all(field => field.weight == 1)
}

fn no_number(_shirt: Shirt) -> F64? { none }
fn no_step(_shirt: Shirt) -> Int? { none }
fn no_labels(_shirt: Shirt) -> List<Text>? { none }

data Parcel { mass: F64, label: Text }
type Weight = u32 where it > 0

fn mass(parcel: Parcel) -> F64? { parcel.mass }
fn label(parcel: Parcel) -> Text? { parcel.label }

fn parcel_scale(masses: [Finite], mass_weight: Weight, label_weight: Weight) -> Scale<Parcel> {
  fields = [Field.number("mass", mass, mass_weight), Field.category("label", label, label_weight)]
  fit(fields, masses.map(kilos => Parcel { mass: kilos, label: "box" }))
}

test "an extreme number costs no more than its own field's weight" (
  masses: List<Finite>,
  extreme: Finite,
  mass_weight: Weight,
  label_weight: Weight,
) {
  scale = parcel_scale(masses + [Finite(1.0), Finite(2.0)], mass_weight, label_weight)
  comparison =
    scale.compare(Parcel { mass: 1.0, label: "box" }, Parcel { mass: extreme, label: "box" })
  expect comparison.score is some(score)
    and score >= F64(label_weight) / F64(Int(mass_weight) + label_weight)
}

test "the contributions add up to the score, whichever record comes first" (
  a: i8,
  b: i8,
  mass_weight: Weight,
  label_weight: Weight,
) {
  scale = parcel_scale([Finite(-100.0), Finite(111.0)], mass_weight, label_weight)
  (x, y) =
    (Parcel { mass: F64(a), label: "box" }, Parcel { mass: F64(b), label: each("box", "bag", "") })
  comparison = scale.compare(x, y)
  total = comparison.parts.map(part => part.contribution).sum()
  expect total.is_near(comparison.score else 0.0, 1e-15)
  expect scale.compare(y, x).score == comparison.score
}

fn scaled(value: Int, factor: F64) -> F64? { F64(value) * factor }

test "each numeric field gets its own span, from the whole of a large reference" {
  fields = [Field.number("size in mm", scaled(_, 1000.0)), Field.number("size", scaled(_, 1.0))]
  scale = fit(fields, List.filled_by(100_000, at => Int(at)))
  expect scale.span("size") == Span { low: 0.0, high: 99_999.0 }
  expect scale.span("size in mm") == Span { low: 0.0, high: 99_999_000.0 }
}

test "a bad declaration is refused wherever it is among the fields" {
  var fields = shirt_fields()
  fields.insert(each(0..=2), Field.grade("shade", color, ["red"], weight: each(0, 1)))
  expect fit(fields, []) fails SetupError.too_few_grades("shade")
}
