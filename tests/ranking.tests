// A ranking's order, limit, refusals and cost.
import likeness { BadValue, Field, Incomparable, Ranking, Scale, Span }

import ./scales { set_scale }

data Bolt { length: F64? = none, metal: Text? = none }

fn length(bolt: Bolt) -> F64? { bolt.length }
fn metal(bolt: Bolt) -> Text? { bolt.metal }

const wanted = Bolt { length: 20.0, metal: "steel" }

const stock: List<Bolt> = [
  Bolt { length: 50.0, metal: "steel" },
  Bolt { metal: "steel" },
  Bolt { length: 20.0 },
  Bolt { length: 10.0, metal: "brass" },
  Bolt { length: 20.0, metal: "steel" },
  Bolt {},
  Bolt { length: 50.0, metal: "steel" },
]

fn bolt_scale() -> Scale<Bolt> {
  likeness.fit([Field.number("length", length, weight: 3), Field.category("metal", metal)], stock)
}

test "the best come first, and a tie goes to the fuller record and then the earlier" {
  matches = bolt_scale().rank(wanted, stock).matches
  expect matches.map(found => found.position) == [4, 2, 3, 0, 6]
  expect matches.map(found => found.score) == [1.0, 1.0, 0.5625, 0.4375, 0.4375]
  expect matches[1].coverage == 0.75
  expect matches[2].parts == bolt_scale().compare(wanted, stock[3]).parts
}

data Case { severity: Text?, month: Int, queue: Text = "x" }

fn severity(case: Case) -> Text? { case.severity }
fn month(case: Case) -> Int? { case.month }
fn queue(case: Case) -> Text? { case.queue }

test "a thinner record doesn't win a tie by a last bit" {
  fields = [
    Field.grade("severity", severity, ["a", "b", "c", "d"], weight: 2),
    Field.cycle("month", month, period: 12),
    Field.category("queue", queue),
  ]

  scale = likeness.fit(fields, [])
  target = Case { severity: "a", month: 1 }
  candidates = [Case { severity: none, month: 2 }, Case { severity: "a", month: 3 }]
  matches = scale.rank(target, candidates).matches
  expect matches.map(found => (found.position, found.coverage)) == [(1, 1.0), (0, 0.5)]
  expect matches.all(found => found.score.is_near(11.0 / 12.0, 1e-15))
  expect scale.rank(target, candidates, limit: 1).matches.map(found => found.position) == [1]
}

type Weight = u32 where 1 <= it <= 4

// The order is worked out in whole sixths, with no rounding. Scores that differ here do so by far
// more than 1e-12.
test "a ranking is in the order of the exact scores, however they were rounded" (
  severity_weight: Weight,
  month_weight: Weight,
  queue_weight: Weight,
) {
  fields = [
    Field.grade("severity", severity, ["a", "b", "c", "d"], severity_weight),
    Field.cycle("month", month, 12, month_weight),
    Field.category("queue", queue, queue_weight),
  ]

  // Each entry has a candidate's position, its agreement in sixths and the weight that it covers.
  var candidates = List<Case>(), exact = List<(Int, Int, Int)>()
  for steps, grade in ["a", "b", "c", "d", ""] {
    for months in 0..=6 {
      for label in ["", "x", "y"] {
        var sixths = month_weight * (6 - months), covered = Int(month_weight)
        if grade != "" {
          sixths += severity_weight * (6 - 2 * steps)
          covered += severity_weight
        }

        if label != "" { covered += queue_weight }
        if label == "x" { sixths += queue_weight * 6 }
        exact.push((candidates.size, sixths, covered))
        candidates.push(Case { severity: Text(grade), month: months, queue: label })
      }
    }
  }

  common = 27_720  // Every weight up to 12 divides this.
  exact.sort_by(((position, sixths, covered)) => (-sixths * common / covered, -covered, position))
  scale = likeness.fit(fields, [], min_coverage: 0.0)
  limit = each(1, 20, candidates.size)
  matches = scale.rank(Case { severity: "a", month: 0 }, candidates, limit).matches
  expect matches.map(found => Int(found.position)) == exact[..limit].map(entry => entry.0)
}

test "scores tie if they're the same to twelve places, and are reported unrounded" {
  fields = [
    Field.number("length", length, span: Span { low: 0.0, high: 1.0 }),
    Field.category("metal", metal),
  ]

  (gap, first) = each((1e-9, 1), (1.2e-12, 1), (0.8e-12, 0))
  candidates = [Bolt { length: gap, metal: "x" }, Bolt { metal: "x" }]
  matches = likeness.fit(fields, []).rank(Bolt { length: 0.0, metal: "x" }, candidates).matches
  expect matches[0].position == first

  (full, thin) = (matches[first], matches[1 - first])
  expect full.score.is_near(1.0 - gap / 2.0, 1e-15) and full.coverage == 1.0
  expect thin.score == 1.0 and thin.coverage == 0.5
}

test "a limit keeps the best matches, and hides no incomparable candidate" {
  limit = each(0..8)
  ranking = bolt_scale().rank(wanted, stock, limit)
  expect ranking.matches == bolt_scale().rank(wanted, stock).matches.first_items(limit)
  expect ranking.incomparable
    == [Incomparable { position: 1, coverage: 0.25 }, Incomparable { position: 5, coverage: 0.0 }]
}

test "there may be no candidates, or nothing known of the target" {
  expect bolt_scale().rank(wanted, []) == Ranking { matches: [], incomparable: [] }
  ranking = bolt_scale().rank(Bolt {}, stock)
  expect ranking.matches.is_empty() and ranking.incomparable.size == stock.size
}

test "a bad candidate is refused, even if it wouldn't have been shown" {
  expect bolt_scale().rank(wanted, [wanted, Bolt { length: F64.nan() }], limit: 1) fails BadValue {
    field: "length",
    origin: :candidate(1),
    reason: :not_finite,
  }
}

test "a bad target is named as the target, even with no candidates" {
  expect bolt_scale().rank(Bolt { length: F64.nan() }, []) fails BadValue { origin: :target, .. }
}

test "a target with many labels isn't read through for each candidate" {
  count = 200_000
  target = List.filled_by(count - 1, at => "word {at}") + ["zebra"]
  candidates: List<List<Text>?> = List.filled(count, ["zebra"])
  ranking = set_scale().rank(target, candidates, limit: 1)
  expect ranking.matches.map(found => (found.position, found.score)) == [(0, 1.0 / F64(count))]
}

// Work for each candidate that grew with the target would take billions of steps here, which is
// far over a test's time limit.
test "a small candidate is cheap, wherever its labels fall among a large target's" {
  count = 100_000
  (words, shared_count) =
    each(("a z", 0), ("m50000! z", 0), ("a m99999", 1), ("m00000 m99999", 2), ("m50000 m50001", 2))

  target = List.filled_by(count, at => "m{at.zero_pad(5)}")
  candidates = List.filled(count, some(words.words().map(word => Text(word))))
  ranking = set_scale().rank(target, candidates)
  expect ranking.matches.size == count
  expect ranking.matches.all(
    found => found.score == F64(shared_count) / F64(count + 2 - shared_count)
  )
}
