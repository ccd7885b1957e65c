// Loose fields, through what a caller can use.
import random

import likeness { BadValue, Condition, Failure, Field, Rejected, Scale, SearchError }

import ./characters { dropped }
import ./scales { category_scale, set_scale }

test "a loose category ignores case, spaces and punctuation" {
  candidates: List<Text?> = ["semi detached", "SEMI_DETACHED", " semidetached. ", "detached"]
  for (loose, scores) in [(true, [1.0, 1.0, 1.0, 0.0]), (false, [0.0, 0.0, 0.0, 0.0])] {
    matches = category_scale(loose).rank("Semi-Detached", candidates).matches
    expect matches.map(found => found.position) == [0, 1, 2, 3]
    expect matches.map(found => found.score) == scores
  }
}

test "digits, accents and other scripts still count, but a code's punctuation doesn't" {
  (a, b, score) = each(
    ("M8 x 40", "m8x40", 1.0),
    ("M8 x 40", "M8x45", 0.0),
    ("C++", "C#", 1.0),
    ("1.5", "15", 1.0),
    ("A+", "A-", 1.0),
    ("<5", ">5", 1.0),
    ("Café", "CAFé", 1.0),
    ("Café", "CAFÉ", 0.0),
    ("Café", "cafe", 0.0),
    ("東京", "東京.", 1.0),
    ("東京", "大阪", 0.0),
  )

  scale = category_scale(loose: true)
  expect scale.compare(a, b).score == score and scale.compare(b, a).score == score
}

test "a pasted label matches a typed one, but no other character is dropped" {
  (a, b, score) = each(
    ("Farmer's", "Farmer\u{2019}s", 1.0),
    ("semi detached", "semi\u{a0}detached", 1.0),
    ("en-suite", "en\u{2013}suite", 1.0),
    ("flat", "\u{feff}\u{201c}Flat\u{201d}", 1.0),
    ("N/A", "N/A", 1.0),
    ("Café", "Cafe\u{301}", 0.0),
    ("5", "5\u{2030}", 0.0),
  )

  scale = category_scale(loose: true)
  expect scale.compare(a, b).score == score and scale.compare(b, a).score == score
}

test "a long dash is missing, as a hyphen is" {
  comparison = category_scale(loose: true).compare("\u{2014}", "\u{2014}")
  expect comparison.score is none and comparison.parts[0].finding == :missing(:both)
}

test "a text that reads as empty is missing, and doesn't agree with another" {
  gap = Text(each("", " ", "-", "?", "$$", " ... \r\n"))
  scale = category_scale(loose: true)
  expect scale.compare(gap, "--").parts[0].finding == :missing(:both)
  expect scale.compare(gap, "flat").parts[0].finding == :missing(:target)
  expect scale.compare("flat", gap).parts[0].finding == :missing(:other)
  expect category_scale(loose: false).compare("-", "-").score == 1.0
}

data Flat { style: Text, code: Text, condition: Text }

fn flat_style(flat: Flat) -> Text? { flat.style }
fn flat_code(flat: Flat) -> Text? { flat.code }
fn flat_condition(flat: Flat) -> Text? { flat.condition }

test "beside a loose field, other categories, grades and field names stay exact" {
  fields = [
    Field.category("style", flat_style, loose: true),
    Field.category("code", flat_code),
    Field.grade("condition", flat_condition, ["poor", "fair", "good"]),
  ]

  scale = likeness.fit(fields, [])
  target = Flat { style: "Flat", code: "ab-1", condition: "good" }
  other = Flat { style: "FLAT", code: "AB1", condition: "good" }
  expect scale.compare(target, other).score == 2.0 / 3.0
  expect scale.compare(target, Flat { ..other, condition: "Good" }) fails BadValue {
    field: "condition",
    origin: :other,
    reason: :unknown_grade("Good"),
  }

  expect scale.search(target, [], [:present("Style")]) fails SearchError.unknown_field("Style")
}

test "in a loose set, labels that read the same are one label" {
  a: List<Text> = ["En-suite", "garden"]
  b: List<Text> = ["en suite", "ENSUITE", "Loft"]
  (loose, score) = each((true, 1.0 / 3.0), (false, 0.0))
  expect set_scale(loose).compare(a, b).score == score
    and set_scale(loose).compare(b, a).score == score
}

test "a label that reads as empty is blank, so a set of only those is missing and not empty" {
  scale = set_scale(loose: true)
  expect scale.compare(["-", "loft"], ["?", "garden"]).score == 0.0
  expect scale.compare(["-", "loft"], ["Loft"]).score == 1.0
  expect scale.compare(["-"], ["-", " ", "?"]).parts[0].finding == :missing(:both)
  expect scale.compare([], ["-"]).parts[0].finding == :missing(:other)
  expect scale.compare([], []).score == 1.0
}

test "in a loose set, pasted labels are read as typed ones" {
  scale = set_scale(loose: true)
  expect scale.compare(["\u{2026}", "\u{2013}"], ["\u{2026}", "\u{2013}"]).score is none
  pasted: List<Text> = ["En\u{2013}suite", "en\u{a0}suite", "\u{2022}"]
  expect scale.compare(["en-suite", "garden"], pasted).score == 0.5
}

data House { style: Text?, features: List<Text> }

fn style(house: House) -> Text? { house.style }
fn features(house: House) -> List<Text>? { house.features }

fn house_scale() -> Scale<House> {
  fields = [
    Field.category("style", style, loose: true),
    Field.set("features", features, loose: true),
  ]

  likeness.fit(fields, [])
}

const wanted = House { style: "End terrace", features: ["En-suite"] }
const conditions: List<Condition> = [:alike("style", 1.0), :includes("features")]

test "a search and its conditions go by the loose reading" {
  houses = [
    House { style: "END-TERRACE", features: ["garden", "ensuite"] },
    House { style: "end terrace", features: ["garden"] },
    House { style: "Mid terrace", features: ["EN SUITE"] },
    House { style: none, features: ["en suite"] },
    House { style: "endterrace", features: ["en.suite"] },
  ]

  result = house_scale().search(wanted, houses, conditions)
  expect result.matches.map(found => (found.position, found.score)) == [(4, 1.0), (0, 0.75)]
  expect result.rejected == [
    Rejected { position: 1, failures: [Failure { condition: 1, reason: :unmet }] },
    Rejected { position: 2, failures: [Failure { condition: 0, reason: :unmet }] },
    Rejected { position: 3, failures: [Failure { condition: 0, reason: :missing }] },
  ]
}

fn as_style(row: (Text, Text)) -> Text? { row.0 }
fn as_heating(row: (Text, Text)) -> Text? { row.1 }

test "a search matches a pasted label, and tells a pasted gap from another label" {
  fields = [Field.category("style", as_style, loose: true), Field.category("heating", as_heating)]
  styles: List<Text> = ["End\u{2013}terrace", "\u{2014}", "\u{a0}", "Mid terrace"]
  rows = styles.map(given => (given, Text("gas")))
  result = likeness.fit(fields, []).search(("End terrace", "gas"), rows, [:alike("style", 1.0)])
  expect result.matches.map(found => (found.position, found.score)) == [(0, 1.0)]
  expect result.rejected == [
    Rejected { position: 1, failures: [Failure { condition: 0, reason: :missing }] },
    Rejected { position: 2, failures: [Failure { condition: 0, reason: :missing }] },
    Rejected { position: 3, failures: [Failure { condition: 0, reason: :unmet }] },
  ]
}

test "a loose field refuses the conditions that an exact one does" {
  name = Text(each("style", "features"))
  expect house_scale().search(wanted, [], [:within(name, 1.0)]) fails SearchError.no_distance(name)
  expect house_scale().search(wanted, [], [:includes("style")]) fails SearchError.not_a_set("style")
}

test "to a condition, what reads as empty is missing too" {
  (name, lacking) = each(
    ("style", House { ..wanted, style: "-" }),
    ("features", House { ..wanted, features: ["?"] }),
  )

  expect house_scale().search(wanted, [lacking], [:present(name)]).rejected
    == [Rejected { position: 0, failures: [Failure { condition: 0, reason: :missing }] }]
  expect house_scale().search(lacking, [], conditions) fails SearchError.target_lacks(name)

  // The target's stray label isn't one that a candidate has to have.
  padded = House { ..wanted, features: ["En-suite", "-"] }
  expect house_scale().search(padded, [wanted], conditions).matches.size == 1
}

fn marks(edit rng: random.Rng) -> Text {
  var text = ""
  while rng.chance(0.3) { text.push_char(dropped[rng.below(dropped.size)]) }
  text
}

// Changes the case of some of the letters A to Z, and puts in characters that are dropped.
fn retyped(text: Str, edit rng: random.Rng) -> Text {
  var typed = marks(edit rng)
  for character in text.chars {
    letter = Text("{character}")
    typed.add(if rng.chance(0.5) { letter.upper_ascii() } else { letter.lower_ascii() })
    typed.add(marks(edit rng))
  }

  typed
}

fn House.retyped(self, edit rng: random.Rng) -> House {
  House {
    style: @style.map(text => retyped(text, edit rng)),
    features: @features.map(text => retyped(text, edit rng)),
  }
}

test "however the labels are retyped, no result changes" (
  given: House,
  others: List<House>,
  seed: u32,
) {
  // The target has both fields, so that the conditions aren't refused, and some candidates agree.
  target = House { style: "Flat{given.style else ""}", features: given.features + ["Loft"] }
  candidates = others
    + others.map(other => House { ..target, features: other.features + target.features })
    + [given, target]

  var rng = random.new(seed)
  new_target = target.retyped(edit rng)
  new_candidates = candidates.map(candidate => candidate.retyped(edit rng))
  scale = house_scale()
  expect scale.compare(given.retyped(edit rng), new_target) == scale.compare(given, target)
  expect scale.rank(new_target, new_candidates) == scale.rank(target, candidates)
  expect scale.search(new_target, new_candidates, conditions)
    == scale.search(target, candidates, conditions)
}
