// Why a gap can't help a candidate in the cautious order.

part of likeness

// In the cautious order, erasing values from a candidate never gets it in or moves it up. No other
// candidate's fate or place depends on it. `values` are those of the full record.
pub proof fn erasing_never_helps<R>(
  scale: Scale<R>,
  query: Query,
  position: Int,
  target: R,
  full: R,
  erased: R,
  values: [Value?],
) {
  require scale.fields.size < 1 << 31
  require query.order == :cautious, scale.are_values_of(values, full)
  require every at, field in scale.fields {
    field.is_missing_in(erased) or field.is_value_of(values[at], erased)
  }

  require scale.fate_of(position, target, erased, query) == :ranked
  claim scale.fate_of(position, target, full, query) == :ranked
  claim not comes_before(
    scale.place_for(position, target, erased, :cautious),
    scale.place_for(position, target, full, :cautious),
  )

  thin_terms = scale.terms_for(target, erased)
  full_terms = scale.terms_for(target, full)

  // Erasing only opens gaps, which can't raise the least or the coverage.
  prove gower.is_thinned(thin_terms, full_terms)
  gower.gaps_lower_the_least(thin_terms, full_terms)
  rounding_keeps_order(gower.least_of(thin_terms), gower.least_of(full_terms))

  // A condition that the erased record meets is on a field that it still has.
  prove every condition in query.conditions {
    scale.shortfall_for(condition, target, full) is none
  } by {
    if scale.field_named(condition) is some(at) {
      same_value_same_shortfall(scale.fields[at], condition, values[at], target, erased, full)
    }
  }
}

proof fn same_value_same_shortfall<R>(
  field: Field<R>,
  condition: Condition,
  value: Value?,
  target: R,
  x: R,
  y: R,
) {
  claim if field.is_value_of(value, x) and field.is_value_of(value, y) {
    field.shortfall_for(condition, target, x) == field.shortfall_for(condition, target, y)
  }
}

proof fn rounding_keeps_order(a: F64, b: F64) {
  claim if 0.0 <= a <= b <= 1.0 { rounded_spec(a) <= rounded_spec(b) }
}
