// Seven houses, for the tests of bounds, searches and conditions.
import likeness { Condition, Field, Scale, SearchResult, Span }

pub data House { area: F64?, style: Text?, month: Int?, tags: List<Text>? }

pub fn area(house: House) -> F64? { house.area }
pub fn style(house: House) -> Text? { house.style }
fn month(house: House) -> Int? { house.month }
fn tags(house: House) -> List<Text>? { house.tags }

pub const target = House { area: 50.0, style: "x", month: 1, tags: ["a"] }

pub const houses: List<House> = [
  target,
  House { area: 50.0, style: none, month: none, tags: ["a"] },
  House { area: 60.0, style: "x", month: 12, tags: ["a", "b"] },
  House { area: 45.0, style: " ", month: 1, tags: none },
  House { area: 80.0, style: "y", month: 4, tags: ["b"] },
  House { area: none, style: "x", month: none, tags: ["a"] },
  House { area: 50.0, style: "y", month: 7, tags: [] },
]

pub const same_style_and_near: List<Condition> = [:alike("style", 1.0), :within("area", 10.0)]

pub fn house_scale() -> Scale<House> {
  fields = [
    Field.number("area", area, weight: 2, span: Span { low: 0.0, high: 100.0 }),
    Field.category("style", style),
    Field.cycle("month", month, period: 12),
    Field.set("tags", tags, weight: 0),
  ]

  likeness.fit(fields, [])
}

pub fn positions(result: SearchResult) -> List<Int> {
  result.matches.map(found => Int(found.position))
}

// A scale of just the area and the style, each of weight 1.
pub fn plain_scale() -> Scale<House> {
  fields = [
    Field.number("area", area, span: Span { low: 0.0, high: 100.0 }),
    Field.category("style", style),
  ]

  likeness.fit(fields, [])
}

pub fn plain_house(size: F64?, label: Text?) -> House {
  House { area: size, style: label, month: none, tags: none }
}
