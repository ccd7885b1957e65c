// Cells that look empty, through what a caller can use.
import likeness { Field, SetupError }

import ./scales { category_scale, grade_scale, set_scale }

data Home { style: Text, heating: Text }

fn style(home: Home) -> Text? { home.style }
fn heating(home: Home) -> Text? { home.heating }

test "two cells that look empty are missing, and don't agree" {
  cell =
    Text(each("\u{a0}", "\u{3000}", "\u{c}", "\u{0}", "\u{200b}", "\u{feff}", "\u{feff} \u{a0}"))

  scale = likeness.fit([Field.category("style", style), Field.category("heating", heating)], [])
  comparison =
    scale.compare(Home { style: "flat", heating: cell }, Home { style: "house", heating: cell })
  expect comparison.score == 0.0 and comparison.coverage == 0.5
  expect comparison.parts[1].finding == :missing(:both)
}

test "a label that looks empty is no label in a set" {
  scale = set_scale()
  expect scale.compare(["\u{a0}"], ["\u{a0}"]).score is none
  expect scale.compare(["garden", "\u{200b}"], ["loft", "\u{200b}"]).score == 0.0
  expect scale.compare(["garden", "\u{200b}"], ["garden"]).score == 1.0
}

test "a grade that looks empty is missing, and can't be declared" {
  comparison = grade_scale(["poor", "good"]).compare("good", "\u{a0}")
  expect comparison.score is none and comparison.parts[0].finding == :missing(:other)
  expect grade_scale(["poor", "\u{3000}"]) fails SetupError.empty_grade("mark")
}

test "any other text is compared as given, with nothing trimmed" {
  scale = category_scale()
  expect scale.compare("flat", "flat\u{a0}").score == 0.0
  expect scale.compare("\u{2014}", "\u{2014}").score == 1.0
  expect scale.compare("N/A", "N/A").score == 1.0
}
