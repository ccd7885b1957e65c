// A scale of one field for each kind, whose record is just its one value.
import likeness { Field, Period, Scale, Span }

pub type Finite = F64 where it.is_finite()

pub fn as_number(value: F64?) -> F64? { value }
pub fn as_label(value: Text?) -> Text? { value }
pub fn as_step(value: Int?) -> Int? { value }
pub fn as_labels(value: List<Text>?) -> List<Text>? { value }

pub fn number_scale(reference: [F64?], span: Span? = none) -> Scale<F64?> {
  likeness.fit([Field.number("size", as_number, span: span)], reference)
}

pub fn category_scale(loose: Bool = false) -> Scale<Text?> {
  likeness.fit([Field.category("style", as_label, loose: loose)], [])
}

pub fn grade_scale(grades: List<Text> = ["F", "D", "C", "B", "A"]) -> Scale<Text?> {
  likeness.fit([Field.grade("mark", as_label, grades)], [])
}

pub fn cycle_scale(period: Period) -> Scale<Int?> {
  likeness.fit([Field.cycle("step", as_step, period)], [])
}

pub fn set_scale(loose: Bool = false) -> Scale<List<Text>?> {
  likeness.fit([Field.set("tags", as_labels, loose: loose)], [])
}
