// Searches of seven houses, through what a caller can use.
import likeness {
  BadValue, Bounds, Condition, Field, Incomparable, Scale, SearchError, SearchResult, Span,
}

import ./scales { cycle_scale, grade_scale, number_scale }

data House { area: F64?, style: Text?, month: Int?, tags: List<Text>? }

fn area(house: House) -> F64? { house.area }
fn style(house: House) -> Text? { house.style }
fn month(house: House) -> Int? { house.month }
fn tags(house: House) -> List<Text>? { house.tags }

const target = House { area: 50.0, style: "x", month: 1, tags: ["a"] }

const houses: List<House> = [
  target,
  House { area: 50.0, style: none, month: none, tags: ["a"] },
  House { area: 60.0, style: "x", month: 12, tags: ["a", "b"] },
  House { area: 45.0, style: " ", month: 1, tags: none },
  House { area: 80.0, style: "y", month: 4, tags: ["b"] },
  House { area: none, style: "x", month: none, tags: ["a"] },
  House { area: 50.0, style: "y", month: 7, tags: [] },
]

fn scale() -> Scale<House> {
  fields = [
    Field.number("area", area, weight: 2, span: Span { low: 0.0, high: 100.0 }),
    Field.category("style", style),
    Field.cycle("month", month, period: 12),
    Field.set("tags", tags, weight: 0),
  ]

  likeness.fit(fields, [])
}

test "a match and a scored comparison give the least and the most that the pair could score" {
  (position, least, score, most) = each(
    (1, 0.5, 1.0, 1.0),
    (3, 0.725, 29.0 / 30.0, 0.975),
    (2, 109.0 / 120.0, 109.0 / 120.0, 109.0 / 120.0),
  )

  matches = scale().rank(target, houses).matches
  found = matches.first_where(found => found.position == position) else panic("it's a match")
  expect found.score.is_near(score, 1e-15)
  expect found.bounds().least.is_near(least, 1e-15) and found.bounds().most.is_near(most, 1e-15)
  expect scale().compare(target, houses[position]).bounds() == found.bounds()
}

test "an incomparable pair has no bounds" {
  expect scale().compare(target, houses[5]).bounds() is none
}

test "a number that has no span is a gap in the bounds" {
  spanless = likeness.fit([Field.number("area", area), Field.category("style", style)], [])
  expect spanless.compare(target, target).bounds() == Bounds { least: 0.5, most: 1.0 }
}

fn positions(result: SearchResult) -> List<Int> { result.matches.map(found => Int(found.position)) }

test "with no options, a search gives the ranking" {
  result = scale().search(target, houses)
  expect positions(result) == [0, 1, 3, 2, 6, 4]
  expect result.matches == scale().rank(target, houses).matches
  expect result.incomparable == [Incomparable { position: 5, coverage: 0.25 }]
  expect result.rejected.is_empty()
  expect result.skipped == 0 and result.under_floor == 0 and result.beyond_limit == 0
}

test "skipping shifts no position, counts a repeat once, and comes before being incomparable" {
  result = scale().search(target, houses, skip: [5, 0, 5], limit: 3)
  expect positions(result) == [1, 3, 2] and result.incomparable.is_empty()
  expect result.skipped == 2 and result.beyond_limit == 2
}

test "the matches of one search can be skipped in the next" {
  seen = scale().search(target, houses, limit: 2).matches.map(found => found.position)
  expect positions(scale().search(target, houses, skip: seen, limit: 2)) == [3, 2]
}

test "a position to skip has to be in the list" {
  position = each(7, -1, Int.max_value())
  expect scale()
    .search(target, each(houses, []), skip: [position]) fails SearchError.skip_out_of_range(
      position
    )
  expect scale().search(target, [], skip: [0]) fails SearchError.skip_out_of_range(0)
  expect "{SearchError.skip_out_of_range(7)}" == "there's no candidate at position 7 to skip"
}

fn area_unless_flat(house: House) -> F64? {
  if house.style == "flat" { panic("a skipped candidate was read") }
  house.area
}

test "a skipped candidate isn't read" {
  fields = [Field.number("area", area_unless_flat, span: Span { low: 0.0, high: 100.0 })]
  candidates = [House { ..target, style: "flat" }, target]
  expect positions(likeness.fit(fields, []).search(target, candidates, skip: [0])) == [1]
}

test "the cautious order goes by the least, and still reports the score" {
  result = scale().search(target, houses, order: :cautious)
  expect positions(result) == [0, 2, 3, 6, 1, 4]
  (full, thin) = (result.matches[3], result.matches[4])
  expect full.bounds().least == 0.5 and thin.bounds().least == 0.5
  expect thin.score == 1.0
}

test "a floor applies to the chosen order's figure, and comes before the limit" {
  cautious = scale().search(target, houses, skip: [0, 0], order: :cautious, floor: 0.5, limit: 2)
  expect positions(cautious) == [2, 3]
  expect cautious.skipped == 1 and cautious.incomparable.size == 1
  expect cautious.under_floor == 1 and cautious.beyond_limit == 2

  by_score = scale().search(target, houses, skip: [0], floor: 0.95)
  expect positions(by_score) == [1, 3] and by_score.under_floor == 3

  // Candidate 1 scores 1, but its least is 0.5.
  expect positions(scale().search(target, houses, order: :cautious, floor: 0.95)) == [0]
}

// 10 against 2 scores 0.19999999999999996.
test "a figure and the floor are both rounded to twelve places" {
  (floor, count) = each((0.2, 1), (0.2000000000004, 1), (0.2000000000006, 0), (0.0, 1), (1.0, 0))
  sizes = number_scale([], Span { low: 0.0, high: 10.0 })
  result = sizes.search(2.0, [10.0], order: each(likeness.Order.all), floor: floor)
  expect result.matches.size == count and result.under_floor == 1 - count
}

test "a floor has to be from 0 to 1" {
  floor = each(F64.nan(), -1e-300, 1.0000000000001, F64.infinity())
  expect scale().search(target, each(houses, []), floor: floor) fails SearchError.floor_out_of_range
  expect "{SearchError.floor_out_of_range}" == "the floor has to be from 0 to 1"
}

// Gives a line for each rejected candidate, such as "4: style unmet, area unmet".
fn rejections(result: SearchResult, conditions: [Condition]) -> List<Text> {
  result.rejected.map(rejected => {
    reasons = rejected.failures.map(
      failure => Text("{conditions[failure.condition].field()} {failure.reason.name}")
    )

    Text("{rejected.position}: {reasons.join(", ")}")
  })
}

const same_style_and_near: List<Condition> = [:alike("style", 1.0), :within("area", 10.0)]

test "a rejected candidate has every condition that it failed, and an incomparable one has none" {
  result = scale().search(target, houses, same_style_and_near, skip: [0])
  expect positions(result) == [2] and result.skipped == 1
  expect result.matches[0].parts == scale().compare(target, houses[2]).parts
  expect result.incomparable == [Incomparable { position: 5, coverage: 0.25 }]
  expect rejections(result, same_style_and_near)
    == ["1: style missing", "3: style missing", "4: style unmet, area unmet", "6: style unmet"]
}

test "within goes around a cycle, and a condition applies at weight 0" {
  conditions: List<Condition> = [:within("month", 1.0), :includes("tags")]
  result = scale().search(target, houses, conditions)
  expect positions(result) == [0, 2]
  expect rejections(result, conditions) == [
    "1: month missing",
    "3: tags missing",
    "4: month unmet, tags unmet",
    "6: month unmet, tags unmet",
  ]
}

test "a candidate that lacks the field fails even alike at 0" {
  conditions: List<Condition> = [each(Condition.present("style"), Condition.alike("style", 0.0))]
  result = scale().search(target, houses, conditions)
  expect positions(result) == [0, 2, 6, 4]
  expect rejections(result, conditions) == ["1: style missing", "3: style missing"]
}

test "every set includes one that's known to be empty, but a missing set doesn't" {
  conditions: List<Condition> = [:includes("tags")]
  result = scale().search(houses[6], houses, conditions)
  expect rejections(result, conditions) == ["3: tags missing"]
}

test "a similarity and a level are both rounded to twelve places" {
  (level, count) = each((0.2, 1), (0.2000000000004, 1), (0.2000000000006, 0))
  sizes = number_scale([], Span { low: 0.0, high: 10.0 })
  result = sizes.search(2.0, [10.0], [:alike("size", level)])
  expect result.matches.size == count and result.rejected.size == 1 - count
}

test "within needs no span and allows for rounding, but alike needs one" {
  spanless = likeness.fit([Field.number("area", area), Field.category("style", style)], [])
  one = House { ..target, area: 1.0 }
  candidates = [House { ..target, area: 1.1 }, House { ..target, area: 1.1000001 }]
  conditions: List<Condition> = [:within("area", 0.1), :present("area")]
  result = spanless.search(one, candidates, conditions)
  expect positions(result) == [0] and rejections(result, conditions) == ["1: area unmet"]
  expect result.matches[0].bounds() == Bounds { least: 0.5, most: 1.0 }
  expect spanless.search(one, each(candidates, []), [
    :alike("area", 0.0),
  ]) fails SearchError.no_span("area")
}

test "within counts a grade's steps" {
  conditions: List<Condition> = [:within("mark", each(1.0, 1.5, 1.9999999999999998))]
  result = grade_scale(["poor", "fair", "good"]).search("good", ["fair", "poor"], conditions)
  expect positions(result) == [0] and rejections(result, conditions) == ["1: mark unmet"]
}

test "within counts a cycle's steps exactly, however long it is" {
  long = cycle_scale(Int.max_value())
  steps = 1 << 53
  expect positions(long.search(0, [steps, steps + 1], [:within("step", F64(steps))])) == [0]
  expect long.search(0, [Int.max_value() / 2], [:within("step", 1e300)]).matches.size == 1
}

test "a condition that makes no sense is refused, even with no candidates" {
  refusals: List<(Condition, SearchError)> = [
    (:present("colour"), :unknown_field("colour")),
    (:alike("colour", 1.0), :unknown_field("colour")),
    (:within("style", 1.0), :no_distance("style")),
    (:within("tags", 1.0), :no_distance("tags")),
    (:includes("area"), :not_a_set("area")),
    (:alike("area", 1.5), :level_out_of_range("area")),
    (:alike("area", 1.0000000000001), :level_out_of_range("area")),
    (:alike("style", -0.1), :level_out_of_range("style")),
    (:alike("area", F64.nan()), :level_out_of_range("area")),
    (:within("area", -1.0), :bad_amount("area")),
    (:within("area", F64.nan()), :bad_amount("area")),
    (:within("month", F64.infinity()), :bad_amount("month")),
  ]

  (condition, error) = each(refusals)
  expect scale().search(target, each(houses, []), [:present("area"), condition]) fails SearchError(
    actual
  ) and actual == error
}

test "present is the only condition on a field that the target lacks" {
  candidates = each(houses, [])
  expect scale()
    .search(houses[3], candidates, [:alike("style", 1.0)]) fails SearchError.target_lacks("style")
  expect scale().search(houses[3], candidates, [:includes("tags")]) fails SearchError.target_lacks(
    "tags"
  )
  expect scale()
    .search(houses[1], candidates, [:within("month", 6.0)]) fails SearchError.target_lacks("month")
  expect positions(scale().search(houses[3], candidates, [:present("style")]))
    == if candidates.is_empty() { [] } else { [0, 2, 6, 4] }
}

test "a refused condition's message names the field, and says what's wrong" {
  messages: List<(SearchError, Text)> = [
    (:unknown_field("colour"), "no field is named colour"),
    (:no_distance("style"), "within needs a number, a grade or a cycle, and style isn't one"),
    (:not_a_set("area"), "includes needs a set, and area isn't one"),
    (:level_out_of_range("area"), "the level for area has to be from 0 to 1"),
    (:bad_amount("area"), "the amount for area has to be finite, and not negative"),
    (:no_span("area"), "alike needs a span, and area has none"),
    (:target_lacks("tags"), "the target lacks tags, so the only condition on it can be present"),
  ]

  for (error, message) in messages { expect "{error}" == message }
}

test "a bad value fails the whole search, unless its candidate is skipped" {
  var spoiled = copy houses
  spoiled[4].area = F64.nan()
  expect scale().search(target, spoiled, same_style_and_near, skip: [0]) fails BadValue {
    field: "area",
    origin: :candidate(4),
    reason: :not_finite,
  }

  result = scale().search(target, spoiled, same_style_and_near, skip: [0, 4])
  expect positions(result) == [2] and result.skipped == 2
  expect scale().search(spoiled[4], [], each(same_style_and_near, [])) fails BadValue {
    field: "area",
    origin: :target,
    reason: :not_finite,
  }
}
