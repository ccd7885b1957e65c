// Reading a target and another record, field by field.

part of likeness

// Each field's two values, and the term that they give. A ranking reads its target once, and then
// reads every candidate into the same Pair, to save allocating.
type Pair { values: List<Values>, terms: List<Term> }
type Values { target: Value?, other: Value? }

// Starts a pair, which has no other record yet. This and read_other are inline, since as calls they
// slow a search by up to a tenth.
inline fn Scale.read_target(self, target: R) -> Pair fails BadValue {
  claim fails == @has_bad_value(target)
  claim if succeeds { @has_target(result, target) }
  claim if succeeds { result.values.size == @fields.size }  // Guards need this as a short claim.

  values = @fields.map(field => Values { target: field.value_in(target, :target), other: none })
  var terms = List<Term>()
  terms.reserve(@fields.size)
  Pair { values, terms }
}

// Puts a record in the pair, in place of any that was there beside the target.
inline fn Scale.read_other(self, edit pair: Pair, other: R, origin: Origin, target: ProofOnly<R>)
    fails BadValue {
  require pair.values.size == @fields.size
  claim fails == @has_bad_value(other)
  claim if succeeds and @has_target(old pair, target) { @is_pair_of(pair, target, other) }

  // Guards need this as a short claim.
  claim if succeeds {
    pair.values.size == @fields.size and pair.terms.size == @fields.size
  }

  pair.terms.clear()
  for at, field in @fields {
    invariant pair.terms.size == at and pair.values.size == @fields.size

    edit values = pair.values[at]
    values.other = field.value_in(other, origin)
    pair.terms.push(field.term(values.target, values.other))
  }
}

spec fn Scale.are_values_of(self, values: [Value?], record: R) -> Bool {
  values.size == @fields.size
    and every at, field in @fields { field.is_value_of(values[at], record) }
}

spec fn Scale.has_target(self, pair: Pair, target: R) -> Bool {
  @are_values_of(pair.values.map(values => values.target), target)
}

spec fn Scale.is_pair_of(self, pair: Pair, target: R, other: R) -> Bool {
  @has_target(pair, target)
    and @are_values_of(pair.values.map(values => values.other), other)
    and identical(pair.terms, @terms_for(target, other))
}
