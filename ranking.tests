data Bolt { length: F64? = none, metal: Text? = none }

fn length(bolt: Bolt) -> F64? { bolt.length }
fn metal(bolt: Bolt) -> Text? { bolt.metal }

const wanted = Bolt { length: 20.0, metal: "steel" }

const stock: List<Bolt> = [
  Bolt { length: 50.0, metal: "steel" },
  Bolt { metal: "steel" },
  Bolt { length: 20.0 },
  Bolt { length: 10.0, metal: "brass" },
  Bolt { length: 20.0, metal: "steel" },
  Bolt {},
  Bolt { length: 50.0, metal: "steel" },
]

fn bolt_scale() -> Scale<Bolt> {
  fit([Field.number("length", length, weight: 3), Field.category("metal", metal)], stock)
}

test "the best come first, and a tie goes to the fuller record and then the earlier" {
  matches = bolt_scale().rank(wanted, stock).matches
  expect matches.map(found => found.position) == [4, 2, 3, 0, 6]
  expect matches.map(found => found.score) == [1.0, 1.0, 0.5625, 0.4375, 0.4375]
  expect matches[1].coverage == 0.75
  expect matches[2].parts == bolt_scale().compare(wanted, stock[3]).parts
}

test "a limit keeps the best matches, and hides no incomparable candidate" {
  limit = each(0..8)
  ranking = bolt_scale().rank(wanted, stock, limit)
  expect ranking.matches == bolt_scale().rank(wanted, stock).matches.first_items(limit)
  expect ranking.incomparable
    == [Incomparable { position: 1, coverage: 0.25 }, Incomparable { position: 5, coverage: 0.0 }]
}

test "there may be no candidates, or nothing known of the target" {
  expect bolt_scale().rank(wanted, []) == Ranking { matches: [], incomparable: [] }
  ranking = bolt_scale().rank(Bolt {}, stock)
  expect ranking.matches.is_empty() and ranking.incomparable.size == stock.size
}

test "a bad candidate is refused, even if it wouldn't have been shown" {
  expect bolt_scale().rank(wanted, [wanted, Bolt { length: F64.nan() }], limit: 1) fails BadValue {
    field: "length",
    origin: :candidate(1),
    reason: :not_finite,
  }
}

test "a bad target is named as the target, even with no candidates" {
  expect bolt_scale().rank(Bolt { length: F64.nan() }, []) fails BadValue { origin: :target, .. }
}

fn as_words(words: List<Text>) -> List<Text>? { words }

test "a target with many labels isn't read through for each candidate" {
  count = 200_000
  target = List.filled_by(count - 1, at => "word {at}") + ["zebra"]
  candidates: List<List<Text>> = List.filled(count, ["zebra"])
  ranking = fit([Field.set("words", as_words)], []).rank(target, candidates, limit: 1)
  expect ranking.matches.map(found => (found.position, found.score)) == [(0, 1.0 / F64(count))]
}

// Work for each candidate that grew with the target would take billions of steps here, which is
// far over a test's time limit.
test "a small candidate is cheap, wherever its labels fall among a large target's" {
  count = 100_000
  (words, shared_count) =
    each(("a z", 0), ("m50000! z", 0), ("a m99999", 1), ("m00000 m99999", 2), ("m50000 m50001", 2))

  target = List.filled_by(count, at => "m{at.zero_pad(5)}")
  candidates = List.filled(count, words.words().map(word => Text(word)))
  ranking = fit([Field.set("words", as_words)], []).rank(target, candidates)
  expect ranking.matches.size == count
  expect ranking.matches.all(
    found => found.score == F64(shared_count) / F64(count + 2 - shared_count)
  )
}
