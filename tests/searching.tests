// A search's positions to skip, order, floor and limit. Its conditions are in conditions.tests.
import likeness { BadValue, Condition, Field, Incomparable, SearchError, Span }

import ./houses {
  House, house_scale, houses, plain_house, plain_scale, positions, same_style_and_near, target,
}
import ./scales { number_scale }

test "with no options, a search gives the ranking" {
  result = house_scale().search(target, houses)
  expect positions(result) == [0, 1, 3, 2, 6, 4]
  expect result.matches == house_scale().rank(target, houses).matches
  expect result.incomparable == [Incomparable { position: 5, coverage: 0.25 }]
  expect result.rejected.is_empty()
  expect result.skipped == 0 and result.under_floor == 0 and result.beyond_limit == 0
}

test "skipping shifts no position, counts a repeat once, and comes before being incomparable" {
  result = house_scale().search(target, houses, skip: [5, 0, 5], limit: 3)
  expect positions(result) == [1, 3, 2] and result.incomparable.is_empty()
  expect result.skipped == 2 and result.beyond_limit == 2
}

test "the matches of one search can be skipped in the next" {
  seen = house_scale().search(target, houses, limit: 2).matches.map(found => found.position)
  expect positions(house_scale().search(target, houses, skip: seen, limit: 2)) == [3, 2]
}

test "a position to skip has to be in the list" {
  position = each(7, -1, Int.max_value())
  expect house_scale()
    .search(target, each(houses, []), skip: [position]) fails SearchError.skip_out_of_range(
      position
    )
  expect house_scale().search(target, [], skip: [0]) fails SearchError.skip_out_of_range(0)
  expect "{SearchError.skip_out_of_range(7)}" == "there's no candidate at position 7 to skip"
}

fn area_unless_flat(house: House) -> F64? {
  if house.style == "flat" { panic("a skipped candidate was read") }
  house.area
}

test "a skipped candidate isn't read" {
  fields = [Field.number("area", area_unless_flat, span: Span { low: 0.0, high: 100.0 })]
  candidates = [House { ..target, style: "flat" }, target]
  expect positions(likeness.fit(fields, []).search(target, candidates, skip: [0])) == [1]
}

test "the cautious order goes by the least, and still reports the score" {
  result = house_scale().search(target, houses, order: :cautious)
  expect positions(result) == [0, 2, 3, 6, 1, 4]
  (full, thin) = (result.matches[3], result.matches[4])
  expect full.bounds().least == 0.5 and thin.bounds().least == 0.5
  expect thin.score == 1.0
}

test "a floor applies to the chosen order's figure, and comes before the limit" {
  cautious =
    house_scale().search(target, houses, skip: [0, 0], order: :cautious, floor: 0.5, limit: 2)
  expect positions(cautious) == [2, 3]
  expect cautious.skipped == 1 and cautious.incomparable.size == 1
  expect cautious.under_floor == 1 and cautious.beyond_limit == 2

  by_score = house_scale().search(target, houses, skip: [0], floor: 0.95)
  expect positions(by_score) == [1, 3] and by_score.under_floor == 3

  // Candidate 1 scores 1, but its least is 0.5.
  expect positions(house_scale().search(target, houses, order: :cautious, floor: 0.95)) == [0]
}

// 10 against 2 scores 0.19999999999999996.
test "a figure and the floor are both rounded to twelve places" {
  (floor, count) = each((0.2, 1), (0.2000000000004, 1), (0.2000000000006, 0), (0.0, 1), (1.0, 0))
  sizes = number_scale([], Span { low: 0.0, high: 10.0 })
  result = sizes.search(2.0, [10.0], order: each(likeness.Order.all), floor: floor)
  expect result.matches.size == count and result.under_floor == 1 - count
}

test "a floor has to be from 0 to 1" {
  floor = each(F64.nan(), -1e-300, 1.0000000000001, F64.infinity())
  expect house_scale()
    .search(target, each(houses, []), floor: floor) fails SearchError.floor_out_of_range
  expect "{SearchError.floor_out_of_range}" == "the floor has to be from 0 to 1"
}

test "a bad value fails the whole search, unless its candidate is skipped" {
  var spoiled = copy houses
  spoiled[4].area = F64.nan()
  expect house_scale().search(target, spoiled, same_style_and_near, skip: [0]) fails BadValue {
    field: "area",
    origin: :candidate(4),
    reason: :not_finite,
  }

  result = house_scale().search(target, spoiled, same_style_and_near, skip: [0, 4])
  expect positions(result) == [2] and result.skipped == 2
  expect house_scale().search(spoiled[4], [], each(same_style_and_near, [])) fails BadValue {
    field: "area",
    origin: :target,
    reason: :not_finite,
  }
}

test "of several faults, a search reports a condition's, then the floor's, then a position's" {
  scale = plain_scale()
  spoiled = [plain_house(F64.nan(), "x")]
  conditions: List<Condition> = [:within("area", -1.0), :present("colour")]
  expect scale.search(target, spoiled, conditions, skip: [5], floor: 2.0) fails :bad_amount("area")

  rest = conditions[1..]
  expect scale.search(target, spoiled, rest, skip: [5], floor: 2.0) fails :unknown_field("colour")
  expect scale.search(target, spoiled, skip: [5], floor: 2.0) fails :floor_out_of_range
  expect scale.search(target, spoiled, skip: [5]) fails :skip_out_of_range(5)
  expect scale.search(target, spoiled) fails BadValue {
    field: "area",
    origin: :candidate(0),
    reason: :not_finite,
  }
}

test "with a limit of 0, a search has no matches, and still accounts for every candidate" {
  candidates = [
    plain_house(55.0, "x"),
    plain_house(80.0, "y"),
    plain_house(50.0, none),
    plain_house(none, none),
    plain_house(10.0, "x"),
    plain_house(50.0, "x"),
  ]

  result = plain_scale()
    .search(target, candidates, [:within("area", 30.0)], skip: [5], floor: 0.5, limit: 0)
  expect result.matches.is_empty() and result.skipped == 1
  expect result.incomparable == [Incomparable { position: 3, coverage: 0.0 }]
  expect result.rejected.map(rejected => rejected.position) == [4]
  expect result.under_floor == 1 and result.beyond_limit == 2
}
