// Finds the past sales that are most like a house that's about to be listed.
import likeness { Field, Part }

data House {
  address: Text,
  area: F64? = none,
  style: Text? = none,
  condition: Text? = none,
  month: Int? = none,
  features: List<Text>? = none,
}

fn area(house: House) -> F64? { house.area }
fn style(house: House) -> Text? { house.style }
fn condition(house: House) -> Text? { house.condition }
fn month(house: House) -> Int? { house.month }
fn features(house: House) -> List<Text>? { house.features }

const listing = House {
  address: "9 Alder Row",
  area: 120.0,
  style: "terrace",
  condition: "good",
  month: 1,
  features: ["garden", "garage"],
}

const sales: List<House> = [
  House {
    address: "4 Birch Lane",
    area: 95.0,
    style: "flat",
    condition: "fair",
    month: 7,
    features: [],
  },
  House {
    address: "17 Cedar Row",
    area: 128.0,
    style: "terrace",
    condition: "good",
    month: 12,
    features: ["garden"],
  },
  House {
    address: "Elm Manor",
    area: 2400.0,
    style: "detached",
    condition: "good",
    month: 2,
    features: ["garden", "garage", "lake"],
  },
  House { address: "2 Fir Close", area: 110.0, style: "terrace", month: 4 },
  House { address: "31 Hazel Way", style: "terrace", month: 1 },
  House {
    address: "8 Larch Road",
    area: 150.0,
    style: "detached",
    condition: "new",
    month: 10,
    features: ["garage", "garden"],
  },
]

fn percent(share: F64) -> Text { "{(100.0 * share).to_fixed(0)}%" }

fn describe(part: Part) -> Text {
  match part.finding {
    :compared(similarity) =>
      "{part.contribution.to_fixed(3)}  {percent(similarity)} alike, weight {part.weight}"
    :missing(_) => "-      missing"
    :no_scale => "-      no sale to measure it by"
  }
}

fn main() {
  fields = [
    Field.number("area", area, weight: 4),
    Field.category("style", style, weight: 2),
    Field.grade("condition", condition, ["poor", "fair", "good", "new"], weight: 2),
    Field.cycle("month", month, period: 12),
    Field.set("features", features),
  ]

  scale = likeness.fit(fields, sales)
  if scale.span("area") is some(span) {
    Console.print("Areas are judged on a span of {span.low} to {span.high} square meters.")
  }

  ranking = scale.rank(listing, sales, limit: 3)
  Console.print("The sales most like {listing.address}:")
  for found in ranking.matches {
    address = sales[found.position].address
    Console.print(
      "\n{address} scores {found.score.to_fixed(3)}, on {percent(found.coverage)} of the record"
    )
    for part in found.parts { Console.print("  {part.field.pad_end(10)} {describe(part)}") }
  }

  for thin in ranking.incomparable {
    address = sales[thin.position].address
    Console.print("\n{address} is incomparable, with only {percent(thin.coverage)} to go on")
  }
}
