// A pair's score, coverage and parts, and when it's incomparable.
import likeness { BadValue, Field, Origin, Part, Scale }

import ./scales { Finite }
import ./shirts { Shirt, cloth, color, shirt_fields }

const red_silk = Shirt { color: "red", cloth: "silk" }

test "a comparison shows what each field contributed" {
  comparison =
    likeness.fit(shirt_fields(), []).compare(red_silk, Shirt { color: "red", cloth: "wool" })
  expect comparison.score == 0.75 and comparison.coverage == 1.0
  expect comparison.parts == [
    Part { field: "color", weight: 3, finding: :compared(1.0), contribution: 0.75 },
    Part { field: "cloth", weight: 1, finding: :compared(0.0), contribution: 0.0 },
  ]
}

test "a missing value lowers the coverage, and the result says who lacks it" {
  scale = likeness.fit(shirt_fields(), [])
  red = Shirt { color: "red" }
  comparison = scale.compare(red_silk, red)
  expect comparison.score == 1.0 and comparison.coverage == 0.75
  expect comparison.parts[1].finding == :missing(:other)
  expect scale.compare(red, red_silk).parts[1].finding == :missing(:target)
}

test "two missing or empty values don't agree" {
  gap: Text? = each(none, some(""))
  red = Shirt { color: "red", cloth: gap }
  comparison = likeness.fit(shirt_fields(), []).compare(red, Shirt { color: "blue", cloth: gap })
  expect comparison.score == 0.0 and comparison.parts[1].finding == :missing(:both)
}

test "a pair that shares too little is incomparable, however well that little agrees" {
  silk = Shirt { cloth: "silk" }
  comparison = likeness.fit(shirt_fields(), []).compare(red_silk, silk)
  expect comparison.score is none and comparison.coverage == 0.25
  expect comparison.parts[1].finding == :compared(1.0) and comparison.parts[1].contribution == 0.0
  expect likeness.fit(shirt_fields(), [], min_coverage: 0.25).compare(red_silk, silk).score == 1.0
}

test "by default, a pair needs half of the weight" {
  red = Shirt { color: "red" }
  for (cloth_weight, is_comparable) in [(u32(1000), true), (u32(1001), false)] {
    fields = [Field.category("color", color, 1000), Field.category("cloth", cloth, cloth_weight)]
    expect (likeness.fit(fields, []).compare(red, red).score is not none) == is_comparable
  }
}

data Parcel { mass: F64, label: Text }
type Weight = u32 where it > 0

fn mass(parcel: Parcel) -> F64? { parcel.mass }
fn label(parcel: Parcel) -> Text? { parcel.label }

fn parcel_scale(masses: [Finite], mass_weight: Weight, label_weight: Weight) -> Scale<Parcel> {
  fields = [Field.number("mass", mass, mass_weight), Field.category("label", label, label_weight)]
  likeness.fit(fields, masses.map(kilos => Parcel { mass: kilos, label: "box" }))
}

test "an extreme number costs no more than its own field's weight" (
  masses: List<Finite>,
  extreme: Finite,
  mass_weight: Weight,
  label_weight: Weight,
) {
  scale = parcel_scale(masses + [Finite(1.0), Finite(2.0)], mass_weight, label_weight)
  comparison =
    scale.compare(Parcel { mass: 1.0, label: "box" }, Parcel { mass: extreme, label: "box" })
  expect comparison.score is some(score)
    and score >= F64(label_weight) / F64(Int(mass_weight) + label_weight)
}

test "the contributions add up to the score, whichever record comes first" (
  a: i8,
  b: i8,
  mass_weight: Weight,
  label_weight: Weight,
) {
  scale = parcel_scale([Finite(-100.0), Finite(111.0)], mass_weight, label_weight)
  (x, y) =
    (Parcel { mass: F64(a), label: "box" }, Parcel { mass: F64(b), label: each("box", "bag", "") })
  comparison = scale.compare(x, y)
  total = comparison.parts.map(part => part.contribution).sum()
  expect total.is_near(comparison.score else 0.0, 1e-15)
  expect scale.compare(y, x).score == comparison.score
}

test "a failure's message names the field, the record and the value" {
  (origin, record) = each(
    (Origin.target, "the target"),
    (Origin.other, "the other record"),
    (Origin.reference(3), "reference record 3"),
    (Origin.candidate(7), "candidate 7"),
  )

  bad_grade = BadValue { field: "mark", origin, reason: :unknown_grade("E") }
  expect "{bad_grade}" == "mark of {record} is \"E\", which isn't one of its grades"
  bad_number = BadValue { field: "size", origin, reason: :not_finite }
  expect "{bad_number}" == "size of {record} isn't a finite number"
}
