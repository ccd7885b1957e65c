data Shirt { color: Text? = none, cloth: Text? = none }

fn color(shirt: Shirt) -> Text? { shirt.color }
fn cloth(shirt: Shirt) -> Text? { shirt.cloth }

fn shirt_fields() -> List<Field<Shirt>> {
  [Field.category("color", color, weight: 3), Field.category("cloth", cloth)]
}

const red_silk = Shirt { color: "red", cloth: "silk" }

test "a comparison shows what each field contributed" {
  comparison = fit(shirt_fields(), []).compare(red_silk, Shirt { color: "red", cloth: "wool" })
  expect comparison.score == 0.75 and comparison.coverage == 1.0
  expect comparison.parts == [
    Part { field: "color", weight: 3, finding: :compared(1.0), contribution: 0.75 },
    Part { field: "cloth", weight: 1, finding: :compared(0.0), contribution: 0.0 },
  ]
}

test "a missing value lowers the coverage, and the result says who lacks it" {
  scale = fit(shirt_fields(), [])
  red = Shirt { color: "red" }
  comparison = scale.compare(red_silk, red)
  expect comparison.score == 1.0 and comparison.coverage == 0.75
  expect comparison.parts[1].finding == :missing(:other)
  expect scale.compare(red, red_silk).parts[1].finding == :missing(:target)
}

test "two missing or empty values don't agree" {
  gap: Text? = each(none, some(""))
  red = Shirt { color: "red", cloth: gap }
  comparison = fit(shirt_fields(), []).compare(red, Shirt { color: "blue", cloth: gap })
  expect comparison.score == 0.0 and comparison.parts[1].finding == :missing(:both)
}

test "a pair that shares too little is incomparable, however well that little agrees" {
  silk = Shirt { cloth: "silk" }
  comparison = fit(shirt_fields(), []).compare(red_silk, silk)
  expect comparison.score is none and comparison.coverage == 0.25
  expect comparison.parts[1].finding == :compared(1.0) and comparison.parts[1].contribution == 0.0
  expect fit(shirt_fields(), [], min_coverage: 0.25).compare(red_silk, silk).score == 1.0
}

test "a setup that makes no sense is refused" {
  expect fit(List<Field<Shirt>>(), []) fails SetupError.no_weight
  expect fit([Field.category("color", color, weight: 0)], []) fails SetupError.no_weight
  expect fit(shirt_fields() + shirt_fields(), []) fails SetupError.repeated_field("color")
  expect fit(
    shirt_fields(),
    [],
    min_coverage: each(-0.1, 1.1, F64.nan()),
  ) fails SetupError.min_coverage_out_of_range
}
