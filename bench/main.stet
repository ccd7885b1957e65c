// Times fitting, ranking and searching on a million made-up parts, each with a field of every kind.
import random

import likeness { Field }

const count = 1_000_000
const metals: List<Text> = ["steel", "brass", "titanium", "aluminum"]
const finishes: List<Text> = ["rough", "machined", "ground", "polished"]
const standards: List<Text> = ["ISO", "DIN", "ANSI", "JIS", "BS", "GOST"]

data Part { mass: F64?, metal: Text?, finish: Text?, keyway: Int?, standards: List<Text>? }

fn mass(part: Part) -> F64? { part.mass }
fn metal(part: Part) -> Text? { part.metal }
fn finish(part: Part) -> Text? { part.finish }
fn keyway(part: Part) -> Int? { part.keyway }
fn standards_met(part: Part) -> List<Text>? { part.standards }

fn made_up_part(edit rng: random.Rng) -> Part {
  Part {
    mass: if rng.chance(0.9) { rng.normal().exp() } else { none },
    metal: if rng.chance(0.9) { rng.choice(metals) } else { none },
    finish: if rng.chance(0.9) { rng.choice(finishes) } else { none },
    keyway: if rng.chance(0.9) { rng.below(360) } else { none },
    standards: if rng.chance(0.9) { rng.sample(standards, 3) } else { none },
  }
}

fn main() {
  var rng = random.new(1)
  parts = List.filled_by(count, _ => made_up_part(edit rng))
  fields = [
    Field.number("mass", mass),
    Field.category("metal", metal),
    Field.grade("finish", finish, finishes),
    Field.cycle("keyway", keyway, period: 360),
    Field.set("standards", standards_met),
  ]

  var start = Clock.monotonic()
  scale = likeness.fit(fields, parts)
  Console.print("fitted {count} records in {Clock.monotonic() - start}")

  for limit in [10, count] {
    start = Clock.monotonic()
    ranking = scale.rank(parts[0], parts, Size(limit))
    Console.print("ranked the best {ranking.matches.size} in {Clock.monotonic() - start}")
  }

  target = Part { mass: 1.0, metal: "steel", finish: "ground", keyway: 90, standards: ["ISO"] }
  conditions: List<likeness.Condition> = [
    :alike("metal", 1.0),
    :within("mass", 0.5),
    :includes("standards"),
  ]

  start = Clock.monotonic()
  result = scale.search(target, parts, conditions, skip: [0], order: :cautious, limit: 10)
  Console.print("searched, rejecting {result.rejected.size}, in {Clock.monotonic() - start}")
}
