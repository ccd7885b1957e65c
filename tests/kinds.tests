// How alike two categories, grades, cyclic values or sets are. Numbers are in numbers.tests.
import likeness { BadValue }

import ./scales { category_scale, cycle_scale, grade_scale, set_scale }

test "labels agree only if they're exactly the same" {
  (a, b) = each(
    ("red", "Red"),
    ("red", "red "),
    ("red", "reddish"),
    ("é", "e\u{301}"),
    ("1", "01"),
    ("red", "\u{feff}red"),
    ("\u{2060}", "\u{2060} "),
    ("red", "red\r"),
  )

  categories = category_scale()
  expect categories.compare(a, b).score == 0.0 and categories.compare(b, a).score == 0.0
  expect categories.compare(a, a).score == 1.0 and categories.compare(b, b).score == 1.0

  sets = set_scale()
  expect sets.compare([a], [b]).score == 0.0 and sets.compare([a, b], [b]).score == 0.5

  expect grade_scale([a, b]).compare(a, b).score == 0.0
  expect grade_scale([a, "other"]).compare(a, b) fails BadValue { origin: :other, .. }
}

test "grades are evenly spaced, in the order that they were declared" {
  scale = grade_scale()
  scores = ["A", "B", "C", "D", "F"].map(grade => scale.compare("B", grade).score else -1.0)
  expect scores == [0.75, 1.0, 0.75, 0.5, 0.25]
  expect scale.compare("F", "A").score == 0.0
}

test "December is as near to January as February is" {
  scale = cycle_scale(12)
  expect scale.compare(1, 12).score == 5.0 / 6.0 and scale.compare(1, 2).score == 5.0 / 6.0
  expect scale.compare(1, 7).score == 0.0
}

test "on an odd period, no two values are half a turn apart" {
  (day, sevenths) = each((3, 1.0), (4, 1.0), (-1, 5.0), (13, 5.0), (7, 7.0))
  expect cycle_scale(7).compare(0, day).score == sevenths / 7.0
}

test "a set that's known to be empty isn't a missing one" {
  scale = set_scale()
  nothing = List<Text>()
  expect scale.compare(["a", "b"], ["b"]).score == 0.5
  expect scale.compare(nothing, nothing).score == 1.0
  expect scale.compare(nothing, none).score is none and scale.compare(none, none).score is none
}
