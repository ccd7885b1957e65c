// The conditions that a search can put on its candidates.

part of likeness

// Something that a candidate has to meet. The Text is a field's name, and a candidate that lacks
// that field fails any condition on it.
pub type Condition =
  // The candidate has a value. This suits any kind of field.
  | present(Text)
  // The similarity is at least this level, from 0 to 1, when both are rounded to twelve decimal
  // places. This suits any kind of field but a number that has no span.
  | alike(Text, F64)
  // A number, a grade or a cyclic value is at most this far from the target's, in the field's units
  // or in steps. A number needs no span, and may go over by rounding.
  | within(Text, F64)
  // A set has every label that the target's has.
  | includes(Text)

// The name of the field that the condition is on.
pub fn Condition.field(self) -> Str {
  match self {
    :present(name) | :alike(name, _) | :within(name, _) | :includes(name) => name
  }
}

// A condition that a candidate failed, because it lacks the field or has a value that won't do. The
// condition is given by its position among the search's, since a copy for each would slow it.
pub data Failure { condition: Size, reason: Shortfall }
pub type Shortfall = missing | unmet

// A candidate that has a score, with every condition that it failed, in the order given.
pub data Rejected { position: Size, failures: List<Failure> }

fn Scale.field_position(self, name: Str) -> Size? {
  @fields.find_where(field => field.name == name)
}

fn Field.check_condition(self, condition: Condition, target: R) fails SearchError | BadValue {
  match condition {
    :present(_) => return
    :alike(_, level) => {
      if not (0.0 <= level <= 1.0) { fail SearchError.level_out_of_range(@name) }
      if @kind is :number(_, ruler) and ruler.span() is none { fail SearchError.no_span(@name) }
    }
    :within(_, amount) => {
      if @kind is :category(_) | :set(_) { fail SearchError.no_distance(@name) }
      if not (amount.is_finite() and amount >= 0.0) { fail SearchError.bad_amount(@name) }
    }
    :includes(_) => if @kind is not :set(_) { fail SearchError.not_a_set(@name) }
  }

  if @value_in(target, :target) is none { fail SearchError.target_lacks(@name) }
}

// Returns the conditions that a candidate fails. `named` has the position of each one's field.
fn Scale.failures(
  self,
  conditions: [Condition],
  named: [Size],
  target: [Value?],
  reading: Reading,
) -> List<Failure> {
  require named.size == conditions.size, every at in named { at < @fields.size }
  require target.size == @fields.size
  require reading.values.size == @fields.size, reading.terms.size == @fields.size

  var failures = List<Failure>()
  for i, condition in conditions {
    at = named[i]
    finding = reading.terms[at].finding
    if @fields[at].shortfall(condition, target[at], reading.values[at], finding) is some(reason) {
      failures.push(Failure { condition: i, reason })
    }
  }

  failures
}

// Returns none if the candidate meets the condition. The finding is that of the two values.
fn Field.shortfall(
  self,
  condition: Condition,
  target: Value?,
  candidate: Value?,
  finding: Finding,
) -> Shortfall? {
  value = candidate else return :missing
  is_met = match (condition, @kind, target, value) {
    (:present(_), _, _, _) => true
    (:alike(_, level), _, _, _) =>
      finding is :compared(similarity) and rounded(similarity) >= rounded(level)
    (:within(_, amount), _, some(:number(a)), :number(b)) => spans.is_within(a, b, amount)
    (:within(_, amount), _, some(:grade(a)), :grade(b)) => is_at_most((a - b).abs(), amount)
    (:within(_, amount), :cycle(_, period), some(:cycle(a)), :cycle(b)) =>
      is_at_most(cycle.steps_between(a, b, period), amount)
    (:includes(_), _, some(:set(wanted)), :set(set)) => set.has_all(wanted)
    else => panic("a condition suits its field, and the target has a value for it")
  }

  if is_met { none } else { :unmet }
}

// This compares whole numbers, since an F64 can't hold every count of steps in a long cycle.
fn is_at_most(steps: Int, amount: F64) -> Bool {
  whole = amount.floor().to_int() else return amount > 0.0
  steps <= whole
}
