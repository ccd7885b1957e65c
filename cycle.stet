// Values that wrap around. They're whole numbers, so that wrapping is exact at any size.

import ./score { Similarity, fraction }

// The number of steps in a full turn, such as 12 for months or 360 for degrees.
pub type Period = Int where it >= 2

// Returns the number of steps between two values, going the shorter way around.
pub fn steps_between(a: Int, b: Int, period: Period) -> Int {
  claim 0 <= 2 * result <= period
  claim result == shorter_way(a, b, period)
  claim (a + result).floor_mod(period) == b.floor_mod(period)
    or (b + result).floor_mod(period) == a.floor_mod(period)

  // Wrapping each value first keeps the difference from overflowing.
  apart = (a.floor_mod(period) - b.floor_mod(period)).abs()
  proof wrapped_difference(a, b, period)
  proof wrapped_difference(b, a, period)
  min(apart, period - apart)
}

proof fn wrapped_difference(a: Int, b: Int, period: Period) {
  spec difference = a.floor_mod(period) - b.floor_mod(period)
  claim (a - b).floor_mod(period) == if difference < 0 { difference + period } else { difference }
}

// Values are nothing alike at exactly half a turn. Rounding that down for an odd period would make
// Monday and Thursday score differently when counted in days than in hours.
pub fn similarity(a: Int, b: Int, period: Period) -> Similarity {
  claim identical(result, similarity_at(shorter_way(a, b, period), period))

  fraction(period - 2 * steps_between(a, b, period), period)
}

// The steps forward from a to b, or from b to a if that's fewer.
pub spec fn shorter_way(a: Int, b: Int, period: Period) -> Int {
  min((b - a).floor_mod(period), (a - b).floor_mod(period))
}

// 1 - steps / half the period.
pub spec fn similarity_at(steps: Int, period: Period) -> F64 {
  F64(period - 2 * steps) / F64(period)
}

pub proof fn last_is_next_to_first(first: Int, last: Int, period: Period) {
  require last == first + period - 1

  claim steps_between(last, first, period) == 1 and steps_between(first, last, period) == 1
}

pub proof fn whole_turns_change_nothing(a: Int, turned: Int, turns: Int, b: Int, period: Period) {
  require turned == a + turns * period

  claim steps_between(turned, b, period) == steps_between(a, b, period)
  claim steps_between(b, turned, period) == steps_between(b, a, period)

  prove turned.floor_mod(period) == a.floor_mod(period)
}
