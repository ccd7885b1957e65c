// The least and the most that a pair could score.
import likeness { Bounds, Field }

import ./houses { area, house_scale, houses, style, target }

test "a match and a scored comparison give the least and the most that the pair could score" {
  (position, least, score, most) = each(
    (1, 0.5, 1.0, 1.0),
    (3, 0.725, 29.0 / 30.0, 0.975),
    (2, 109.0 / 120.0, 109.0 / 120.0, 109.0 / 120.0),
  )

  matches = house_scale().rank(target, houses).matches
  found = matches.first_where(found => found.position == position) else panic("it's a match")
  expect found.score.is_near(score, 1e-15)
  expect found.bounds().least.is_near(least, 1e-15) and found.bounds().most.is_near(most, 1e-15)
  expect house_scale().compare(target, houses[position]).bounds() == found.bounds()
}

test "an incomparable pair has no bounds" {
  expect house_scale().compare(target, houses[5]).bounds() is none
}

test "a number that has no span is a gap in the bounds" {
  spanless = likeness.fit([Field.number("area", area), Field.category("style", style)], [])
  expect spanless.compare(target, target).bounds() == Bounds { least: 0.5, most: 1.0 }
}
