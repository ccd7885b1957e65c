// Searches of seven houses, through what a caller can use.
import likeness { Bounds, Field, Scale, Span }

data House { area: F64?, style: Text?, month: Int?, tags: List<Text>? }

fn area(house: House) -> F64? { house.area }
fn style(house: House) -> Text? { house.style }
fn month(house: House) -> Int? { house.month }
fn tags(house: House) -> List<Text>? { house.tags }

const target = House { area: 50.0, style: "x", month: 1, tags: ["a"] }

const houses: List<House> = [
  target,
  House { area: 50.0, style: none, month: none, tags: ["a"] },
  House { area: 60.0, style: "x", month: 12, tags: ["a", "b"] },
  House { area: 45.0, style: " ", month: 1, tags: none },
  House { area: 80.0, style: "y", month: 4, tags: ["b"] },
  House { area: none, style: "x", month: none, tags: ["a"] },
  House { area: 50.0, style: "y", month: 7, tags: [] },
]

fn scale() -> Scale<House> {
  fields = [
    Field.number("area", area, weight: 2, span: Span { low: 0.0, high: 100.0 }),
    Field.category("style", style),
    Field.cycle("month", month, period: 12),
    Field.set("tags", tags, weight: 0),
  ]

  likeness.fit(fields, [])
}

test "a match and a scored comparison give the least and the most that the pair could score" {
  (position, least, score, most) = each(
    (1, 0.5, 1.0, 1.0),
    (3, 0.725, 29.0 / 30.0, 0.975),
    (2, 109.0 / 120.0, 109.0 / 120.0, 109.0 / 120.0),
  )

  matches = scale().rank(target, houses).matches
  found = matches.first_where(found => found.position == position) else panic("it's a match")
  expect found.score.is_near(score, 1e-15)
  expect found.bounds().least.is_near(least, 1e-15) and found.bounds().most.is_near(most, 1e-15)
  expect scale().compare(target, houses[position]).bounds() == found.bounds()
}

test "an incomparable pair has no bounds" {
  expect scale().compare(target, houses[5]).bounds() is none
}

test "a number that has no span is a gap in the bounds" {
  spanless = likeness.fit([Field.number("area", area), Field.category("style", style)], [])
  expect spanless.compare(target, target).bounds() == Bounds { least: 0.5, most: 1.0 }
}
