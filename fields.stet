// The kinds of field: how each is declared, read from a record and compared.

part of likeness

// One thing to compare about records of type R. Each kind takes a function that extracts its value
// from a record, and returns none if the value is missing. Only the ratios of the weights matter,
// and a field of weight 0 is shown in results but doesn't count.
pub type Field<R> { pub readonly name: Text, pub readonly weight: u32, kind: Kind<R> }

type Kind<R> = category(fn(R) -> Text?)

// A value that was read from a record.
type Value = category(Text)

// A label that's either the same or different, such as a color. An empty text is missing.
pub fn Field.category(take name: Text, take extract: fn(R) -> Text?, weight: u32 = 1) -> Field<R> {
  Field { name, weight, kind: :category(extract) }
}

fn Field.value_in(self, record: R) -> Value? {
  match @kind {
    :category(extract) => :category(try unless_empty(extract(record)))
  }
}

// Files and forms give an empty text for what was left out, and two of those mustn't agree.
fn unless_empty(take label: Text?) -> Text? {
  if label == "" { none } else { label }
}

fn Field.term(self, target: Value?, other: Value?) -> Term {
  finding: Finding = match (target, other) {
    (some(a), some(b)) => @compare(a, b)
    (none, some(_)) => :missing(:target)
    (some(_), none) => :missing(:other)
    (none, none) => :missing(:both)
  }

  Term { weight: @weight, finding }
}

fn Field.compare(self, target: Value, other: Value) -> Finding {
  match (@kind, target, other) {
    (:category(_), :category(a), :category(b)) => :compared(if a == b { 1.0 } else { 0.0 })
  }
}
