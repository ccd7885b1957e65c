// Loose fields, through what a caller can use.
import likeness { BadValue, Field, Scale }

fn as_label(label: Text) -> Text? { label }

fn category(loose: Bool = true) -> Scale<Text> {
  likeness.fit([Field.category("style", as_label, loose: loose)], [])
}

test "a loose category ignores case, spaces and punctuation" {
  candidates: List<Text> = ["semi detached", "SEMI_DETACHED", " semidetached. ", "detached"]
  for (loose, scores) in [(true, [1.0, 1.0, 1.0, 0.0]), (false, [0.0, 0.0, 0.0, 0.0])] {
    matches = category(loose).rank("Semi-Detached", candidates).matches
    expect matches.map(found => found.position) == [0, 1, 2, 3]
    expect matches.map(found => found.score) == scores
  }
}

test "digits, accents and other scripts still count, but a code's punctuation doesn't" {
  (a, b, score) = each(
    ("M8 x 40", "m8x40", 1.0),
    ("M8 x 40", "M8x45", 0.0),
    ("C++", "C#", 1.0),
    ("1.5", "15", 1.0),
    ("Café", "CAFé", 1.0),
    ("Café", "CAFÉ", 0.0),
    ("Café", "cafe", 0.0),
    ("東京", "東京.", 1.0),
    ("東京", "大阪", 0.0),
    ("en-suite", "en\u{2013}suite", 0.0),
  )

  expect category().compare(a, b).score == score and category().compare(b, a).score == score
}

test "a text that reads as empty is missing, and doesn't agree with another" {
  gap = Text(each("", " ", "-", "?", " ... \r\n"))
  expect category().compare(gap, "--").parts[0].finding == :missing(:both)
  expect category().compare(gap, "flat").parts[0].finding == :missing(:target)
  expect category().compare("flat", gap).parts[0].finding == :missing(:other)
  expect category(loose: false).compare("-", "-").score == 1.0
}

data Flat { style: Text, code: Text, condition: Text }

fn flat_style(flat: Flat) -> Text? { flat.style }
fn flat_code(flat: Flat) -> Text? { flat.code }
fn flat_condition(flat: Flat) -> Text? { flat.condition }

test "beside a loose field, other categories, grades and field names stay exact" {
  fields = [
    Field.category("style", flat_style, loose: true),
    Field.category("code", flat_code),
    Field.grade("condition", flat_condition, ["poor", "fair", "good"]),
  ]

  scale = likeness.fit(fields, [])
  target = Flat { style: "Flat", code: "ab-1", condition: "good" }
  other = Flat { style: "FLAT", code: "AB1", condition: "good" }
  expect scale.compare(target, other).score == 2.0 / 3.0
  expect scale.compare(target, Flat { ..other, condition: "Good" }) fails BadValue {
    field: "condition",
    origin: :other,
    reason: :unknown_grade("Good"),
  }

  expect scale.search(target, [], [:present("Style")]) fails likeness.SearchError.unknown_field(
    "Style"
  )
}
