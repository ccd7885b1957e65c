// The kinds of field: how each is declared, read from a record and compared.

part of likeness

// One thing to compare about records of type R. Each kind takes a function that extracts its value
// from a record, and returns none if the value is missing. Only the ratios of the weights matter,
// and a field of weight 0 is shown in results but doesn't count.
pub type Field<R> { pub readonly name: Text, pub readonly weight: u32, kind: Kind<R> }

// The loose kinds are cases of their own, since testing a flag would slow a ranking by about 2%.
// They differ only in how a text is read, which is in value_in, and for the claims in cell_in.
type Kind<R> =
  | number(fn(R) -> F64?, Ruler)
  | category(fn(R) -> Text?)
  | loose_category(fn(R) -> Text?)
  | grade(fn(R) -> Text?, List<Text>)
  | cycle(fn(R) -> Int?, Period)
  | set(fn(R) -> List<Text>?)
  | loose_set(fn(R) -> List<Text>?)

// A value that was read from a record.
type Value = number(Finite) | category(Text) | grade(Size) | cycle(Int) | set(Labels)

// A measurement in any units, such as an area or a price. Similarity falls evenly from 1 for equal
// numbers to 0 for numbers that differ by the field's Span or more. NaN and infinity are refused.
//
// The span is fitted to the reference unless it's stated here, in the field's units. A stated one
// needs finite ends, with the low below the high. Values may lie outside it.
pub fn Field.number(
  take name: Text,
  take extract: fn(R) -> F64?,
  weight: u32 = 1,
  span: Span? = none,
) -> Field<R> {
  ruler: Ruler = if span is some(stated) { :stated(stated) } else { :fitted(none) }
  Field { name, weight, kind: :number(extract, ruler) }
}

// A label that's either the same or different, such as a color. A blank text is missing, which is
// one of only invisible characters: the controls, white space and zero-width ones that README.md
// lists. No other text is trimmed.
//
// A loose field reads A to Z as a to z. It drops the invisible characters, ASCII punctuation and
// U+2010 to U+2027, such as long dashes and curly quotes, wherever they stand. So "Semi-detached"
// is "semi detached", but "C++" is also "C#", and a text with nothing left, as "-" has, is missing.
pub fn Field.category(
  take name: Text,
  take extract: fn(R) -> Text?,
  weight: u32 = 1,
  loose: Bool = false,
) -> Field<R> {
  Field { name, weight, kind: if loose { :loose_category(extract) } else { :category(extract) } }
}

// One of a list of grades that are in order, such as poor, fair and good. They're evenly spaced,
// and the first and last are nothing alike. A blank text is missing, and any other that isn't in
// the list is refused.
pub fn Field.grade(
  take name: Text,
  take extract: fn(R) -> Text?,
  take grades: List<Text>,
  weight: u32 = 1,
) -> Field<R> {
  Field { name, weight, kind: :grade(extract, grades) }
}

// A value that wraps around after `period` steps, such as a month or a compass bearing. Counting
// can start anywhere, and values that are half a turn apart are nothing alike. For fractions, count
// in finer steps, such as minutes of the day.
pub fn Field.cycle(
  take name: Text,
  take extract: fn(R) -> Int?,
  period: Period,
  weight: u32 = 1,
) -> Field<R> {
  Field { name, weight, kind: :cycle(extract, period) }
}

// Any number of labels, such as tags. Similarity is the share of either record's labels that both
// have, ignoring order, repeats and blank texts. An empty list says that the record is known to
// have no labels, so two of those agree. Return none if they aren't known. A list that has only
// blank texts, as splitting a blank cell gives, is missing too.
//
// A loose set reads each label as a loose category does. Labels that read the same are one label,
// and one with nothing left is blank.
pub fn Field.set(
  take name: Text,
  take extract: fn(R) -> List<Text>?,
  weight: u32 = 1,
  loose: Bool = false,
) -> Field<R> {
  Field { name, weight, kind: if loose { :loose_set(extract) } else { :set(extract) } }
}

fn Field.check(self) fails SetupError {
  claim succeeds == @is_well_declared()

  if @kind is :number(_, :stated(Span { low, high })) {
    if not (low.is_finite() and high.is_finite() and low < high) { fail :bad_span(@name) }
  }

  :grade(_, grades) = @kind else return
  if grades.size < 2 { fail :too_few_grades(@name) }
  if grades.any(grade => is_blank(grade)) { fail :empty_grade(@name) }
  if first_repeat(grades) is some(grade) { fail :repeated_grade(@name, grade) }
}

fn Field.fitted(self, reference: [R]) -> Field<R> {
  claim succeeds == @can_fit(reference)
  claim if succeeds { result.is_declared_as(self) }

  :number(extract, ruler) = @kind else return self
  var numbers = List<Finite>()
  for position, record in reference {
    if extract(record) is some(number) { numbers.push(@finite(number, :reference(position))) }
  }

  // A stated span has no use for the numbers, but a bad one among them is still refused.
  if ruler is :stated(_) { return self }
  Field { ..self, kind: :number(extract, :fitted(Span.fit(numbers))) }
}

fn Field.finite(self, number: F64, origin: Origin) -> Finite {
  Finite.of(number) else fail BadValue { field: @name, origin, reason: :not_finite }
}

fn Field.value_in(self, record: R, origin: Origin) -> Value? {
  claim fails == @is_bad_in(record)
  claim if succeeds { @is_value_of(result, record) }

  match @kind {
    :number(extract, _) => :number(@finite(try extract(record), origin))
    :category(extract) => :category(try unless_blank(extract(record)))
    :grade(extract, grades) => {
      grade = try unless_blank(extract(record))
      :grade(grades.find(grade)
        else fail BadValue { field: @name, origin, reason: :unknown_grade(grade) })
    }
    :cycle(extract, _) => :cycle(try extract(record))
    :set(extract) => :set(Labels.of(try unless_all_blank(try extract(record))))

    // A text is loosened before it's tested for being blank, or "-" would agree with "?".
    :loose_category(extract) => :category(try unless_blank(loosen(try extract(record))))
    :loose_set(extract) => :set(Labels.of(try unless_all_blank(loosen_all(try extract(record)))))
  }
}

// This and Field.compare run for every field of every candidate, where a call costs a few percent.
inline fn Field.term(self, target: Value?, other: Value?) -> Term {
  claim every x: R {
    every y: R {
      if @is_value_of(target, x) and @is_value_of(other, y) { identical(result, @term_for(x, y)) }
    }
  }

  finding: Finding = match (target, other) {
    (some(a), some(b)) => @compare(a, b)
    (none, some(_)) => :missing(:target)
    (some(_), none) => :missing(:other)
    (none, none) => :missing(:both)
  }

  Term { weight: @weight, finding }
}

inline fn Field.compare(self, target: Value, other: Value) -> Finding {
  match (@kind, target, other) {
    (:number(_, ruler), :number(a), :number(b)) =>
      :compared(ruler.similarity(a, b) else return :no_scale)
    (_, :category(a), :category(b)) => :compared(if a == b { 1.0 } else { 0.0 })
    (:grade(_, grades), :grade(a), :grade(b)) if max(a, b) < grades.size =>
      :compared(grade_similarity(a, b, grades.size))
    (:cycle(_, period), :cycle(a), :cycle(b)) => :compared(cycle.similarity(a, b, period))
    (_, :set(a), :set(b)) => :compared(a.similarity(b))
    else => panic("a field only compares values that it read itself")
  }
}

fn grade_similarity(a: Size, b: Size, count: Size) -> Similarity {
  require a < count, b < count

  if a == b { 1.0 } else { gower.fraction(count - 1 - (a - b).abs(), count - 1) }
}

spec fn Field.is_well_declared(self) -> Bool {
  match @kind {
    :number(_, :stated(span)) => -F64.infinity() < span.low < span.high < F64.infinity()
    :grade(_, grades) => grades.size >= 2
      and are_different(grades)
      and every grade in grades { not is_blank_spec(grade) }
    else => true
  }
}

// Fitting reads only the numeric fields.
spec fn Field.can_fit(self, reference: [R]) -> Bool {
  @kind is not :number(_, _) or every record in reference { not @is_bad_in(record) }
}

// Fitting changes nothing about a field but a span that wasn't stated.
spec fn Field.is_declared_as(self, declared: Field<R>) -> Bool {
  @name == declared.name and @weight == declared.weight and match (@kind, declared.kind) {
    (:number(extract, :fitted(_)), :number(declared_extract, :fitted(_))) =>
      identical(extract, declared_extract)
    else => identical(@kind, declared.kind)
  }
}

// What a field finds in a record, before it's tested for being blank or bad.
spec type Cell = number(F64) | category(Text) | grade(Text) | cycle(Int) | set([Text])

// How each kind of field reads a record. The claims see a record only through this, so all that
// they say of an exact field's texts, they say of a loose one's readings.
spec fn Field.cell_in(self, record: R) -> Cell? {
  opaque

  match @kind {
    :number(extract, _) => :number(try extract(record))
    :category(extract) => :category(try extract(record))
    :loose_category(extract) => :category(reading_of(try extract(record)))
    :grade(extract, _) => :grade(try extract(record))
    :cycle(extract, _) => :cycle(try extract(record))
    :set(extract) => :set(try extract(record))
    :loose_set(extract) => :set(readings_of(try extract(record)))
  }
}

// What "missing" means in the claims.
spec fn Field.is_missing_in(self, record: R) -> Bool {
  cell = @cell_in(record) else return true
  match cell {
    :number(_) | :cycle(_) => false
    :category(text) | :grade(text) => is_blank_spec(text)
    :set(given) => given.size > 0 and every label in given { is_blank_spec(label) }
  }
}

// The only values that are refused are a number that isn't finite and an unknown grade.
spec fn Field.is_bad_in(self, record: R) -> Bool {
  match (@kind, @cell_in(record)) {
    (_, some(:number(number))) => not number.is_finite()
    (:grade(_, grades), some(:grade(grade))) => not is_blank_spec(grade) and not grades.has(grade)
    else => false
  }
}

// Says that a value is what the field finds in a record.
spec fn Field.is_value_of(self, value: Value?, record: R) -> Bool {
  known = value else return @is_missing_in(record)
  cell = @cell_in(record) else return false
  not @is_missing_in(record) and match (@kind, cell, known) {
    (_, :number(given), :number(number)) => identical(given, number)
    (_, :category(given), :category(label)) => given == label
    (:grade(_, grades), :grade(given), :grade(at)) => grades.find(given) == at
    (_, :cycle(given), :cycle(step)) => given == step
    (_, :set(given), :set(set)) => identical(set.sorted, labels.members_of(given))
    else => false
  }
}

// What comparing one field of two records has to give. It's the README's table of similarities.
spec fn Field.term_for(self, target: R, other: R) -> Term {
  opaque

  claim result.weight == @weight

  finding: Finding = match (@is_missing_in(target), @is_missing_in(other)) {
    (true, true) => :missing(:both)
    (true, false) => :missing(:target)
    (false, true) => :missing(:other)
    (false, false) => if @similarity_for(target, other) is some(similarity)
        and 0.0 <= similarity <= 1.0 {
      :compared(similarity)
    } else {
      :no_scale
    }
  }

  Term { weight: @weight, finding }
}

spec fn Field.similarity_for(self, x: R, y: R) -> F64? {
  match (@kind, try @cell_in(x), try @cell_in(y)) {
    (:number(_, ruler), :number(a), :number(b)) =>
      F64(try ruler.similarity(try Finite.of(a), try Finite.of(b)))
    (_, :category(a), :category(b)) => if a == b { 1.0 } else { 0.0 }
    (:grade(_, grades), :grade(a), :grade(b)) => {
      steps = ((try grades.find(a)) - (try grades.find(b))).abs()
      if steps == 0 { 1.0 } else { F64(grades.size - 1 - steps) / F64(grades.size - 1) }
    }
    (:cycle(_, period), :cycle(a), :cycle(b)) =>
      cycle.similarity_at(cycle.shorter_way(a, b, period), period)
    (_, :set(a), :set(b)) => labels.jaccard(labels.members_of(a), labels.members_of(b))
    else => none
  }
}
