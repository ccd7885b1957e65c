// Blank texts, on every kind of field. What else is blank on a loose one is in loose.tests.
import likeness { BadValue, Field, Scale, SetupError }

import ./characters { invisible }
import ./scales { category_scale, grade_scale, set_scale }

test "of all the characters, just the invisible ones are blank" {
  scale = category_scale()
  for code in u32(0)..=0x10FFFF {
    character = Char.of(code) else continue
    finding = scale.compare("{character}", "x").parts[0].finding
    expect (finding == :missing(:target)) == invisible.has(character)
  }
}

data Form { color: Text?, size: Text?, tags: List<Text>? }

fn form_color(form: Form) -> Text? { form.color }
fn form_size(form: Form) -> Text? { form.size }
fn form_tags(form: Form) -> List<Text>? { form.tags }

fn cell_scale() -> Scale<Form> {
  likeness.fit([Field.category("color", form_color), Field.set("tags", form_tags)], [])
}

fn cells(color: Text, tags: List<Text>) -> Form { Form { color, size: none, tags } }

// A position among the invisible characters.
type Space = Size where it < invisible.size

fn blank_of(spaces: [Space]) -> Text { Text.from_chars(spaces.map(space => invisible[space])) }

test "a record that was left blank is like no other, whatever kind of field reads it" (
  spaces: List<Space>,
  more_cells: List<List<Space>>,
  shade: Text?,
  tags: List<Text>?,
  loose: Bool,
) {
  fields = [
    Field.category("color", form_color, loose: loose),
    Field.grade("size", form_size, ["small", "large"]),
    Field.set("tags", form_tags, loose: loose),
  ]

  scale = likeness.fit(fields, [], min_coverage: 0.0)
  cell = each(Text(""), blank_of(spaces))
  blank = Form { color: cell, size: cell, tags: more_cells.map(more => blank_of(more)) + [cell] }
  unknown = Form { color: none, size: none, tags: none }
  other = Form { color: shade, size: each(none, some(""), some("small")), tags }
  expect scale.rank(blank, [blank, other]).matches.is_empty()
  expect scale.compare(blank, other) == scale.compare(unknown, other)
  expect scale.compare(other, blank) == scale.compare(other, unknown)
}

test "two rows of nothing but white space are incomparable" {
  padded = cells(" ", [" ", "\t"])
  comparison = cell_scale().compare(padded, padded)
  expect comparison.score is none and comparison.coverage == 0.0
  expect comparison.parts.all(part => part.finding == :missing(:both))
}

data Home { style: Text, heating: Text }

fn style(home: Home) -> Text? { home.style }
fn heating(home: Home) -> Text? { home.heating }

test "two cells that look empty are missing, and don't agree" {
  cell =
    Text(each("\u{a0}", "\u{3000}", "\u{c}", "\u{0}", "\u{200b}", "\u{feff}", "\u{feff} \u{a0}"))

  scale = likeness.fit([Field.category("style", style), Field.category("heating", heating)], [])
  comparison =
    scale.compare(Home { style: "flat", heating: cell }, Home { style: "house", heating: cell })
  expect comparison.score == 0.0 and comparison.coverage == 0.5
  expect comparison.parts[1].finding == :missing(:both)
}

test "a blank is no label in a set, and can't be declared as a grade" (spaces: List<Space>) {
  blank = blank_of(spaces)
  scale = likeness.fit([Field.set("tags", form_tags)], [])
  expect scale.compare(cells("", ["a", blank]), cells("", [blank, "b"])).score == 0.0
  expect scale.compare(cells("", ["a", blank]), cells("", ["a"])).score == 1.0

  var grades: List<Text> = ["small", "large"]
  grades.insert(each(0..=2), blank)
  expect likeness.fit([Field.grade("size", form_size, grades)], []) fails SetupError.empty_grade(
    "size"
  )
}

test "a label that looks empty is no label in a set" {
  scale = set_scale()
  expect scale.compare(["\u{a0}"], ["\u{a0}"]).score is none
  expect scale.compare(["garden", "\u{200b}"], ["loft", "\u{200b}"]).score == 0.0
  expect scale.compare(["garden", "\u{200b}"], ["garden"]).score == 1.0
}

fn split_tags(cell: Text) -> List<Text>? { cell.split(';').map(tag => Text(tag)) }

test "a set that was split from a blank cell is missing" {
  scale = likeness.fit([Field.set("tags", split_tags)], [])
  blank = Text(each("", ";"))
  expect scale.compare(blank, blank).score is none
  expect scale.compare(blank, "garden").parts[0].finding == :missing(:target)
  expect scale.compare("garden;", "garden").score == 1.0
}

test "an empty grade is missing, and an unknown one is refused" {
  expect grade_scale().compare("", "").parts[0].finding == :missing(:both)
  expect grade_scale().compare("A", "a") fails BadValue {
    field: "mark",
    origin: :other,
    reason: :unknown_grade("a"),
  }
}

test "a grade of white space is as an empty one, but a padded grade is unknown" {
  scale = grade_scale(["poor", "fair", "good"])
  expect scale.compare("good", " ").parts[0].finding == :missing(:other)
  expect scale.compare("good", "good ") fails BadValue { reason: :unknown_grade("good "), .. }
  expect grade_scale(["poor", " ", "good"]) fails SetupError.empty_grade("mark")
}

test "a grade that looks empty is missing, and can't be declared" {
  comparison = grade_scale(["poor", "good"]).compare("good", "\u{a0}")
  expect comparison.score is none and comparison.parts[0].finding == :missing(:other)
  expect grade_scale(["poor", "\u{3000}"]) fails SetupError.empty_grade("mark")
}

test "any other character makes a text a value" {
  for code in u32(0)..=0xFFFF {
    character = Char.of(code) else continue
    if invisible.has(character) { continue }
    for cell in [Text("{character}"), Text(" \u{a0}{character}\u{feff}\r\n")] {
      fields = [
        Field.category("color", form_color),
        Field.grade("size", form_size, [cell, "large"]),
        Field.set("tags", form_tags),
      ]

      form = Form { color: cell, size: cell, tags: [cell] }
      comparison = likeness.fit(fields, []).compare(form, form)
      expect comparison.score == 1.0 and comparison.coverage == 1.0
    }
  }
}

test "a blank cell or label is left out, but no other text is trimmed" {
  plain = cells("x", ["a"])
  blanks = cell_scale().compare(cells("\r", ["a", " "]), plain)
  expect blanks.score == 1.0 and blanks.coverage == 0.5
  padded = cell_scale().compare(cells("x ", [" a"]), plain)
  expect padded.score == 0.0 and padded.coverage == 1.0
}

test "any other text is compared as given, with nothing trimmed" {
  scale = category_scale()
  expect scale.compare("flat", "flat\u{a0}").score == 0.0
  expect scale.compare("\u{2014}", "\u{2014}").score == 1.0
  expect scale.compare("N/A", "N/A").score == 1.0
}
