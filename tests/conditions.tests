// What each of a search's conditions lets through, and which ones are refused.
import likeness {
  Bounds, Condition, Failure, Field, Incomparable, Rejected, SearchError, SearchResult, Span,
}

import ./houses {
  House, area, house_scale, houses, plain_house, plain_scale, positions, same_style_and_near, style,
  target,
}
import ./scales { cycle_scale, grade_scale, number_scale, set_scale }

// Gives a line for each rejected candidate, such as "4: style unmet, area unmet".
fn rejections(result: SearchResult, conditions: [Condition]) -> List<Text> {
  result.rejected.map(rejected => {
    reasons = rejected.failures.map(
      failure => Text("{conditions[failure.condition].field()} {failure.reason.name}")
    )

    Text("{rejected.position}: {reasons.join(", ")}")
  })
}

test "a rejected candidate has every condition that it failed, and an incomparable one has none" {
  result = house_scale().search(target, houses, same_style_and_near, skip: [0])
  expect positions(result) == [2] and result.skipped == 1
  expect result.matches[0].parts == house_scale().compare(target, houses[2]).parts
  expect result.incomparable == [Incomparable { position: 5, coverage: 0.25 }]
  expect rejections(result, same_style_and_near)
    == ["1: style missing", "3: style missing", "4: style unmet, area unmet", "6: style unmet"]
}

test "a condition that's given twice is listed twice" {
  candidates = [plain_house(55.0, "x"), plain_house(80.0, "y"), plain_house(50.0, none)]
  result = plain_scale().search(target, candidates, same_style_and_near + [:alike("style", 1.0)])
  expect positions(result) == [0] and result.matches[0].score.is_near(0.975, 1e-15)
  expect result.rejected == [
    Rejected {
      position: 1,
      failures: [0, 1, 2].map(at => Failure { condition: at, reason: :unmet }),
    },
    Rejected {
      position: 2,
      failures: [0, 2].map(at => Failure { condition: at, reason: :missing }),
    },
  ]
}

test "within goes around a cycle, and a condition applies at weight 0" {
  conditions: List<Condition> = [:within("month", 1.0), :includes("tags")]
  result = house_scale().search(target, houses, conditions)
  expect positions(result) == [0, 2]
  expect rejections(result, conditions) == [
    "1: month missing",
    "3: tags missing",
    "4: month unmet, tags unmet",
    "6: month unmet, tags unmet",
  ]
}

test "a candidate that lacks the field fails even alike at 0" {
  conditions: List<Condition> = [each(Condition.present("style"), Condition.alike("style", 0.0))]
  result = house_scale().search(target, houses, conditions)
  expect positions(result) == [0, 2, 6, 4]
  expect rejections(result, conditions) == ["1: style missing", "3: style missing"]
}

test "every set includes one that's known to be empty, but a missing set doesn't" {
  conditions: List<Condition> = [:includes("tags")]
  result = house_scale().search(houses[6], houses, conditions)
  expect rejections(result, conditions) == ["3: tags missing"]
}

test "includes doesn't read through a large target for each small candidate" {
  count = 100_000
  wanted = List.filled_by(count, at => "m{at.zero_pad(5)}")
  var candidates: List<List<Text>?> = List.filled(count, ["m00000", "m99999"])
  candidates.push(wanted)
  result = set_scale().search(wanted, candidates, [:includes("tags")])
  expect result.matches.map(found => found.position) == [count] and result.rejected.size == count
}

test "a similarity and a level are both rounded to twelve places" {
  (level, count) = each((0.2, 1), (0.2000000000004, 1), (0.2000000000006, 0))
  sizes = number_scale([], Span { low: 0.0, high: 10.0 })
  result = sizes.search(2.0, [10.0], [:alike("size", level)])
  expect result.matches.size == count and result.rejected.size == 1 - count
}

test "where values are far larger than the span, units can decide a condition at its level" {
  conditions: List<Condition> = [:alike("size", 0.9)]
  dollars = number_scale([], Span { low: 100_000.0, high: 100_001.0 })
  expect positions(dollars.search(100_000.2, [100_000.1, 100_000.3], conditions)) == [0]
  cents = number_scale([], Span { low: 10_000_000.0, high: 10_000_100.0 })
  expect positions(cents.search(10_000_020.0, [10_000_010.0, 10_000_030.0], conditions)) == [0, 1]
}

test "within needs no span and allows for rounding, but alike needs one" {
  spanless = likeness.fit([Field.number("area", area), Field.category("style", style)], [])
  one = House { ..target, area: 1.0 }
  candidates = [House { ..target, area: 1.1 }, House { ..target, area: 1.1000001 }]
  conditions: List<Condition> = [:within("area", 0.1), :present("area")]
  result = spanless.search(one, candidates, conditions)
  expect positions(result) == [0] and rejections(result, conditions) == ["1: area unmet"]
  expect result.matches[0].bounds() == Bounds { least: 0.5, most: 1.0 }
  expect spanless.search(one, each(candidates, []), [
    :alike("area", 0.0),
  ]) fails SearchError.no_span("area")
}

test "within counts a grade's steps" {
  conditions: List<Condition> = [:within("mark", each(1.0, 1.5, 1.9999999999999998))]
  result = grade_scale(["poor", "fair", "good"]).search("good", ["fair", "poor"], conditions)
  expect positions(result) == [0] and rejections(result, conditions) == ["1: mark unmet"]
}

test "within wraps values that are outside a cycle's first turn" {
  conditions: List<Condition> = [:within("step", 1.0)]
  result = cycle_scale(7).search(0, [3, 4, -1, 13, 7], conditions)
  expect positions(result) == [4, 2, 3]
  expect rejections(result, conditions) == ["0: step unmet", "1: step unmet"]
}

test "within counts a cycle's steps exactly, however long it is" {
  long = cycle_scale(Int.max_value())
  steps = 1 << 53
  expect positions(long.search(0, [steps, steps + 1], [:within("step", F64(steps))])) == [0]
  expect long.search(0, [Int.max_value() / 2], [:within("step", 1e300)]).matches.size == 1
}

test "a condition that makes no sense is refused, even with no candidates" {
  refusals: List<(Condition, SearchError)> = [
    (:present("colour"), :unknown_field("colour")),
    (:alike("colour", 1.0), :unknown_field("colour")),
    (:within("style", 1.0), :no_distance("style")),
    (:within("tags", 1.0), :no_distance("tags")),
    (:includes("area"), :not_a_set("area")),
    (:alike("area", 1.5), :level_out_of_range("area")),
    (:alike("area", 1.0000000000001), :level_out_of_range("area")),
    (:alike("style", -0.1), :level_out_of_range("style")),
    (:alike("area", F64.nan()), :level_out_of_range("area")),
    (:within("area", -1.0), :bad_amount("area")),
    (:within("area", F64.nan()), :bad_amount("area")),
    (:within("month", F64.infinity()), :bad_amount("month")),
  ]

  (condition, error) = each(refusals)
  expect house_scale()
      .search(target, each(houses, []), [:present("area"), condition]) fails SearchError(actual)
    and actual == error
}

test "present is the only condition on a field that the target lacks" {
  candidates = each(houses, [])
  expect house_scale()
    .search(houses[3], candidates, [:alike("style", 1.0)]) fails SearchError.target_lacks("style")
  expect house_scale()
    .search(houses[3], candidates, [:includes("tags")]) fails SearchError.target_lacks("tags")
  expect house_scale()
    .search(houses[1], candidates, [:within("month", 6.0)]) fails SearchError.target_lacks("month")
  expect positions(house_scale().search(houses[3], candidates, [:present("style")]))
    == if candidates.is_empty() { [] } else { [0, 2, 6, 4] }
}

test "a refused condition's message names the field, and says what's wrong" {
  messages: List<(SearchError, Text)> = [
    (:unknown_field("colour"), "no field is named colour"),
    (:no_distance("style"), "within needs a number, a grade or a cycle, and style isn't one"),
    (:not_a_set("area"), "includes needs a set, and area isn't one"),
    (:level_out_of_range("area"), "the level for area has to be from 0 to 1"),
    (:bad_amount("area"), "the amount for area has to be finite, and not negative"),
    (:no_span("area"), "alike needs a span, and area has none"),
    (:target_lacks("tags"), "the target lacks tags, so the only condition on it can be present"),
  ]

  for (error, message) in messages { expect "{error}" == message }
}
