// The conditions that a search can put on its candidates.

part of likeness

// Something that a candidate has to meet. The Text is a field's name, and a candidate that lacks
// that field fails any condition on it.
pub type Condition =
  // The candidate has a value. This suits any kind of field.
  | present(Text)
  // The similarity is at least this level, from 0 to 1, when both are rounded to twelve decimal
  // places. This suits any kind of field but a number that has no span.
  | alike(Text, F64)
  // A number, a grade or a cyclic value is at most this far from the target's, in the field's units
  // or in steps. A number needs no span, and may go over by rounding.
  | within(Text, F64)
  // A set has every label that the target's has.
  | includes(Text)

// The name of the field that the condition is on.
pub fn Condition.field(self) -> Str {
  match self {
    :present(name) | :alike(name, _) | :within(name, _) | :includes(name) => name
  }
}

// A condition that a candidate failed, because it lacks the field or has a value that won't do. The
// condition is given by its position among the search's, since a copy for each would slow it.
pub data Failure { condition: Size, reason: Shortfall }
pub type Shortfall = missing | unmet

// A candidate that has a score, with every condition that it failed, in the order given.
pub data Rejected { position: Size, failures: List<Failure> }

fn Scale.field_position(self, name: Str) -> Size? {
  claim if result is some(at) { at < @fields.size }

  @fields.find_where(field => field.name == name)
}

fn Field.check_condition(self, condition: Condition, target: R) fails SearchError | BadValue {
  claim succeeds == @can_take(condition, target)

  match condition {
    :present(_) => return
    :alike(_, level) => {
      if not (0.0 <= level <= 1.0) { fail SearchError.level_out_of_range(@name) }
      if @kind is :number(_, ruler) and ruler.span() is none { fail SearchError.no_span(@name) }
    }
    :within(_, amount) => {
      if @kind is not (:number(_, _) | :grade(_, _) | :cycle(_, _)) {
        fail SearchError.no_distance(@name)
      }

      if not (amount.is_finite() and amount >= 0.0) { fail SearchError.bad_amount(@name) }
    }
    :includes(_) => if @kind is not (:set(_) | :loose_set(_)) { fail SearchError.not_a_set(@name) }
  }

  if @value_in(target, :target) is none { fail SearchError.target_lacks(@name) }
}

// Returns the conditions that a candidate fails.
fn Scale.failures(
  self,
  conditions: [Condition],
  field_positions: [Size],
  pair: Pair,
  target: ProofOnly<R>,
  candidate: ProofOnly<R>,
) -> List<Failure> {
  require field_positions.size == conditions.size, field_positions.all(at => at < @fields.size)
  require pair.values.size == @fields.size, pair.terms.size == @fields.size

  // This isn't a `proved require`, which a caller's release would have to prove again.
  spec is_ready =
    @are_field_positions_of(field_positions, conditions) and @is_pair_of(pair, target, candidate)
  claim if is_ready { @are_failures_of(result, conditions, target, candidate) }

  var failures = List<Failure>()
  for i, condition in conditions {
    // The list is right for the conditions so far.
    invariant if is_ready {
      @are_failures_of(failures, conditions[..i], target, candidate)
    }

    at = field_positions[i]
    if @fields[at].shortfall(condition, pair.values[at], pair.terms[at]) is some(reason) {
      failures.push(Failure { condition: i, reason })
    }
  }

  failures
}

// Returns none if the candidate meets the condition. The term is that of the two values.
fn Field.shortfall(self, condition: Condition, values: Values, term: Term) -> Shortfall? {
  claim every x: R {
    every y: R {
      if @is_value_of(values.target, x)
          and @is_value_of(values.other, y)
          and identical(term, @term_for(x, y)) {
        result == @shortfall_for(condition, x, y)
      }
    }
  }

  value = values.other else return :missing
  is_met = match (condition, @kind, values.target, value) {
    (:present(_), _, _, _) => true
    (:alike(_, level), _, _, _) =>
      term.finding is :compared(similarity) and rounded(similarity) >= rounded(level)
    (:within(_, amount), _, some(:number(a)), :number(b)) => spans.is_within(a, b, amount)
    (:within(_, amount), _, some(:grade(a)), :grade(b)) => is_at_most((a - b).abs(), amount)
    (:within(_, amount), :cycle(_, period), some(:cycle(a)), :cycle(b)) =>
      is_at_most(cycle.steps_between(a, b, period), amount)
    (:includes(_), _, some(:set(wanted)), :set(set)) => set.has_all(wanted)
    else => panic("a condition suits its field, and the target has a value for it")
  }

  if is_met { none } else { :unmet }
}

// This compares whole numbers, since an F64 can't hold every count of steps in a long cycle.
fn is_at_most(steps: Int, amount: F64) -> Bool {
  claim if 0 <= steps < 1 << 53 { result == (F64(steps) <= amount) }

  whole = amount.floor().to_int() else return amount > 0.0
  prove F64(whole) == amount.floor()
  prove if 0 <= steps < 1 << 53 and steps > whole { F64(steps) >= F64(whole) + 1.0 }
  steps <= whole
}

// The conditions that aren't refused.
spec fn Field.can_take(self, condition: Condition, target: R) -> Bool {
  has_value = not @is_missing_in(target) and not @is_bad_in(target)
  match condition {
    :present(_) => true
    :alike(_, level) => has_value and 0.0 <= level <= 1.0 and @kind is not :number(_, :fitted(none))
    :within(_, amount) => has_value
      and 0.0 <= amount < F64.infinity()
      and @kind is :number(_, _) | :grade(_, _) | :cycle(_, _)
    :includes(_) => has_value and @cell_in(target) is some(:set(_))
  }
}

// What each condition means, as the README gives it.
spec fn Field.shortfall_for(self, condition: Condition, target: R, candidate: R) -> Shortfall? {
  opaque

  if @is_missing_in(candidate) { return :missing }
  is_met = match condition {
    :present(_) => true
    :alike(_, level) => @term_for(target, candidate).finding is :compared(similarity)
      and rounded_spec(similarity) >= rounded_spec(level)
    :within(_, amount) => @is_within_for(target, candidate, amount) else false
    :includes(_) => @cell_in(target) is some(:set(wanted))
      and @cell_in(candidate) is some(:set(given))
      and every label in wanted { is_blank_spec(label) or given.has(label) }
  }

  if is_met { none } else { :unmet }
}

spec fn Field.is_within_for(self, x: R, y: R, amount: F64) -> Bool? {
  match (@kind, try @cell_in(x), try @cell_in(y)) {
    (_, :number(a), :number(b)) => spans.is_within(try Finite.of(a), try Finite.of(b), amount)
    (:grade(_, grades), :grade(a), :grade(b)) =>
      is_at_most(((try grades.find(a)) - (try grades.find(b))).abs(), amount)
    (:cycle(_, period), :cycle(a), :cycle(b)) => is_at_most(cycle.shorter_way(a, b, period), amount)
    else => none
  }
}

spec fn Scale.field_named(self, condition: Condition) -> Int? {
  @fields.find_where(field => field.name == condition.field())
}

spec fn Scale.are_field_positions_of(self, positions: [Size], conditions: [Condition]) -> Bool {
  positions.size == conditions.size
    and every i, condition in conditions { @field_named(condition) == positions[i] }
}

spec fn Scale.shortfall_for(self, condition: Condition, target: R, candidate: R) -> Shortfall? {
  opaque

  at = @field_named(condition) else return :missing
  @fields[at].shortfall_for(condition, target, candidate)
}

spec fn Scale.meets_all(self, conditions: [Condition], target: R, candidate: R) -> Bool {
  every condition in conditions { @shortfall_for(condition, target, candidate) is none }
}

// The list has just the conditions that the candidate fails, once each and in order.
spec fn Scale.are_failures_of(
  self,
  listed: [Failure],
  conditions: [Condition],
  target: R,
  candidate: R,
) -> Bool {
  opaque

  claim if result {
    listed.is_empty() == @meets_all(conditions, target, candidate)
  }

  (every failure in listed {
    failure.condition < conditions.size
      and @shortfall_for(conditions[failure.condition], target, candidate) == failure.reason
  })
    and (every j, later in listed {
      every i in 0..j { listed[i].condition < later.condition }
    })
    and every i, condition in conditions {
      @shortfall_for(condition, target, candidate) is none
        or any failure in listed { failure.condition == i }
    }
}
