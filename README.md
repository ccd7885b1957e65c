# likeness
This package finds the records that are most like a given one, such as comparable houses, parts or
support cases, and shows why they were chosen. A record can mix numbers, categories, ordered grades,
cyclic values and sets. Each pair gets one score from 0 to 1, by Gower's method. A missing value
never counts as agreement, and a pair with too little in common is reported as incomparable.

Add it to a program with `stet add PATH/TO/likeness vendor/likeness`. It uses no ports.

This page shows how to [rank](#ranking-records) and [search](#searching), says
[what's proved](#whats-proved) and [what's only tested](#whats-only-tested), and ends with the
[exact rules and limits](#exact-rules-and-limits).

## Ranking records
There are three steps.
1. **Declare the fields.** Each has a kind, a name, a function that extracts its value from a record,
   and a weight, which is 1 unless you give one.
2. **Fit a scale** to some reference records, which are often the candidates themselves. This measures
   how much each number varies, so that an area can be weighed against a grade, and it limits the
   pull of extreme numbers.
3. **Rank the candidates** against a target.

```stet
import vendor/likeness { Field }

data House { area: F64?, condition: Text?, month: Int? }

// Each field has a function that extracts its value, or returns none if it's missing.
fn area(house: House) -> F64? { house.area }
fn condition(house: House) -> Text? { house.condition }
fn month(house: House) -> Int? { house.month }

fn main() {
  sales = [
    House { area: 80.0, condition: "poor", month: 6 },
    House { area: 130.0, condition: none, month: 12 },
    House { area: none, condition: "good", month: none },
    House { area: 180.0, condition: "good", month: 3 },
  ]

  fields = [
    Field.number("area", area, weight: 3),
    Field.grade("condition", condition, ["poor", "fair", "good"]),
    Field.cycle("month", month, period: 12),
  ]

  scale = likeness.fit(fields, sales)
  ranking = scale.rank(House { area: 120.0, condition: "good", month: 1 }, sales, limit: 1)
  for found in ranking.matches {
    Console.print("sale {found.position}: {found.score.to_fixed(2)}, coverage {found.coverage}")
    for part in found.parts { Console.print("  {part.field} {part.contribution.to_fixed(2)}") }
  }

  for thin in ranking.incomparable { Console.print("sale {thin.position} is incomparable") }
}
```
```text
sale 1: 0.88, coverage 0.8
  area 0.68
  condition 0.00
  month 0.21
sale 2 is incomparable
```

The matches come best first, and each has its position in your list. Its parts show what each field
added to the score. Its coverage is the share of the total weight that could be compared, which is 0.8
for sale 1 because its condition isn't known. A pair needs a coverage of 0.5 unless you choose another
minimum, so sale 2 gets no score.

To score a single pair, call `scale.compare(target, other)`. demo/main.stet is a longer program, with
a field of every kind.

Two options are worth knowing from the start. Labels are compared exactly, so if several people type
them, make the field [loose](#loose-fields). If a number hardly varies in the reference, or is
computed and so carries noise, [state its span](#stating-a-span).

## Searching
A search is a ranking that can leave candidates out, and says why. This one looks for sales like the
last one, other than itself, that are near it in area and in the time of year.

```stet
import vendor/likeness { Bounds, Condition, Field }

data House { area: F64?, condition: Text?, month: Int? }

fn area(house: House) -> F64? { house.area }
fn condition(house: House) -> Text? { house.condition }
fn month(house: House) -> Int? { house.month }

fn main() {
  sales = [
    House { area: 80.0, condition: "poor", month: 6 },
    House { area: 130.0, condition: none, month: 12 },
    House { area: none, condition: "good", month: none },
    House { area: 180.0, condition: "good", month: 3 },
  ]

  fields = [
    Field.number("area", area, weight: 3),
    Field.grade("condition", condition, ["poor", "fair", "good"]),
    Field.cycle("month", month, period: 12),
  ]

  scale = likeness.fit(fields, sales)
  conditions: List<Condition> = [:within("area", 60.0), :within("month", 3.0)]
  result = scale.search(sales[3], sales, conditions, skip: [3], order: :cautious, floor: 0.25)
  for found in result.matches {
    Bounds { least, most } = found.bounds()
    Console.print("sale {found.position}: from {least.to_fixed(2)} to {most.to_fixed(2)}")
  }

  for rejected in result.rejected {
    for failure in rejected.failures {
      field = conditions[failure.condition].field()
      Console.print("sale {rejected.position}: {field} {failure.reason.name}")
    }
  }
}
```
```text
sale 1: from 0.40 to 0.60
sale 0: area unmet
```

A candidate has to meet every condition, and one that doesn't is listed with those that it failed. A
match's bounds are the least and the most that it could score if its gaps, the fields that couldn't be
compared, were filled in. The cautious order ranks by that least, and here the floor drops any
candidate whose least is under 0.25. The [rules of a search](#rules-of-a-search) give every option
and condition.

**Choose the cautious order when the candidates have gaps and you'll act on the best few.** A score
leaves gaps out, so they can flatter a record: one that agrees on the half that's known scores 1, and
beats a full record that's nearly the same. The cautious order counts a gap as a complete
disagreement, so on the same scale, a gap never moves a candidate up or gets it in. The price is that
a thin record that really is alike sinks. So keep the order by score when you'd rather see those and
look up what they lack. With no gaps, the two orders are the same.

## What's proved
These hold for every input, within the limits that follow the list.
- **Parts.** Each part of a comparison has its field's name and weight, and the similarity that
  [the table](#how-a-pair-is-scored) gives for the two records, from 0 to 1. A field is reported as
  missing exactly when a record lacks it, along with which one. A number that has no span gets no
  similarity.
- **Blank texts.** A text is taken as blank exactly when it has only the
  [invisible characters](#missing-values-and-blank-texts), or on a loose field when its reading does.
  A blank category or grade is missing, and a blank is no label in a set.
- **Scores.** A score is the weighted mean of the parts that were compared, and is from 0 to 1. Each
  contribution is its part's term of that mean. A missing field adds nothing, so a pair that agrees
  on nothing scores 0 if it has a score, however many gaps it has.
- **Coverage.** Only the fields that were compared count toward it. There's a score exactly when some
  weight was compared and the coverage reaches the minimum.
- **Rankings.** Each match has the score, coverage and parts that `compare` gives its candidate, and
  the incomparable list has exactly the candidates that `compare` gives no score. Nobody is listed
  twice. The matches are in [a ranking's order](#the-order-of-a-ranking), there are as many as the
  limit allows, and nobody who's left out comes before one that's shown. No match is ahead of one
  that scores over 1.001e-12 more.
- **Bounds.** A match or a comparison with a score has them, an incomparable pair doesn't, and they're
  the weighted mean of its parts with every gap at 0, or at 1.
- **Searches.** Each count and list has just the candidates that belong in it, and together they add
  up to all of them. Each rejected candidate has just the conditions that it failed, in order and with
  the right reason. Every match meets every condition and reaches the floor, and has its own
  candidate's score, coverage and parts. The matches are in the chosen order, there are as many as the
  limit allows, and nobody who's beyond the limit comes before one of them.
- **Erasing values.** In a cautious search on the same scale, making some of a candidate's fields
  missing never helps it. If it was incomparable, rejected or under the floor, it's still left out,
  and otherwise it's no earlier in the order. It can gain if you fit the scale again without those
  values, or if you only take labels out of a set.
- **Loose fields.** Each text is read with just [the two changes](#loose-fields), and the other rules
  here hold of that reading, including what's missing. Changing the case of A to Z, or putting any of
  the dropped characters anywhere in a text, doesn't change its reading. A blank text stays blank.
- **Cyclic values.** December is as near to January as February is, and likewise for any period.
  Adding whole turns to a value changes no similarity.
- **Stated spans.** Whatever the reference is, the scale reports the span that was stated, and the
  similarity that `compare` reports is the table's formula on that span.
- **Refusals.** `compare` and `rank` fail exactly when a record has a number that isn't finite or an
  unknown grade. `search` fails exactly when the target or a candidate that isn't skipped has one, or
  for a reason that's listed under [Refusals](#refusals).
- **Fitting** keeps the fields and the minimum coverage as they were given, apart from the spans that
  weren't stated. It succeeds exactly when the minimum is from 0 to 1, some field has weight, the
  names differ, each stated span has finite ends with the low below the high, each grade field has
  two or more grades with none blank or repeated, and the reference's numbers are finite.

The proofs stop here:
- Nothing is proved about which span a number is fitted to, or that it gets one. The rules above hold
  for whatever span the scale has.
- A number's formula isn't proved on a span that's wider than the largest F64, or on a fitted one
  whose ends are the same up to rounding, as when the reference never varies.
- The condition `:within` isn't proved for numbers that are more than the largest F64 apart, or for
  2^53 steps or more.
- Formulas are proved as they're worked out in floating point, with no bound on the rounding.
- Each rule is proved for a sample record type or two, and not for yours. Those on cyclic values and
  stated spans are proved for a scale of one field. If a claim of yours rests on one, your release
  proves it again, and may not manage to if one of your extracting functions can panic.
- They say nothing of a call that panics. Three assumptions are checked at run time: that there are
  under 2^31 fields, that a field is only given values that it can compare, and that a condition
  that wasn't refused can be applied.

## What's only tested
Most of these are tested on generated records, some against the plain model in tests/model.tests.
- How a span is fitted, and so the limit on outliers and which differences count as rounding.
- The cases of a number's formula and of `:within` that the proofs leave out.
- That a score stays between its bounds however the gaps are filled in.
- That a search with no options gives the ranking, and that a skipped candidate isn't read.
- That erasing never moves a candidate up the list of matches itself, or inside a limit. The proof
  is about the order that the list is in.
- That units don't change a score, with a stated span or, apart from noisy numbers, a fitted one.
- That the contributions add up to the score, up to rounding, and that a score is the same either
  way round.
- That retyping a loose field's labels leaves a whole comparison, ranking or search as it was. The
  proof is about each text's reading.
- That `Field.number` and the others declare what they're asked to, such as a loose field, and their
  defaults.
- What each failure holds and says.
- That a program which adds the package can be released, and then prints what its ordinary build
  does. slow/release.sh tries this page's examples, the demo, and every call on several record
  types. Run it by hand after a change to generic code, since `stet test --scripts` has only a quick
  check.
- That a target with many labels doesn't slow the ranking or the search of small candidates.

## Exact rules and limits

### The calls
| Call | What it does |
|-|-|
| `fit(fields, reference, min_coverage = 0.5)` | Measures the numeric fields over the reference records, and returns a `Scale`. |
| `scale.compare(target, other)` | Returns the score (none if incomparable), the coverage and a part for each field. |
| `scale.rank(target, candidates, limit = none)` | Returns the matches, best first, and all the incomparable candidates. |
| `scale.search(target, candidates, …)` | Ranks with conditions, positions to skip, an order and a floor. See [its rules](#rules-of-a-search). |
| `found.bounds()`, `comparison.bounds()` | Returns the `least` and the `most` that the pair could score (none if incomparable). |
| `scale.span(name)` | Returns a numeric field's span, whether it was stated or fitted. |

Ranking reads every candidate. bench/main.stet picks the best 10 of a million five-field records in
about 0.4 s, and a search of them with three conditions takes up to a quarter longer.

### How a pair is scored
Each field that both records have gets a similarity from 0 to 1.

| Field | Extracts | Similarity |
|-|-|-|
| `Field.number` | `F64?` | 1 − difference / span, or 0 if the difference is more than the span |
| `Field.category` | `Text?` | 1 if the texts are the same, and otherwise 0 |
| `Field.grade` | `Text?` | 1 − steps apart / steps from the first grade to the last |
| `Field.cycle` | `Int?` | 1 − steps the shorter way around / half the period |
| `Field.set` | `List<Text>?` | labels in both / labels in either, or 1 for two empty sets |

- **The score** is the weighted mean of those similarities. Weights are whole numbers, 1 by default,
  and only their ratios matter. A part's `contribution` is its share of the score.
- **The coverage** is the share of the total weight that was compared. If it's 0 or under
  `min_coverage`, the pair is incomparable.
- **The least and the most** are what the pair would score if every field that wasn't compared had a
  similarity of 0, or of 1. However its gaps are filled in, its score on the same scale stays between
  them, up to rounding.

### Missing values and blank texts
A missing value is `none`, a blank text for a category or a grade, or for a set a list of one or more
blank texts and nothing else, as splitting a blank cell gives. Its field is left out of the mean, and
its part's `finding` says which record lacks it. In a set that has real labels, blank ones are ignored.

A blank text is empty, or has only invisible characters. Any other text is compared exactly as given,
with nothing trimmed, unless its field is [loose](#loose-fields). The invisible characters are:
- the controls, U+0000 to U+001F and U+007F to U+009F, which include tabs and line endings;
- the white space U+0020, U+00A0, U+1680, U+2000 to U+200A, U+2028, U+2029, U+202F, U+205F and U+3000;
- the zero-width U+200B to U+200F, and U+FEFF.

**A placeholder such as "N/A" or "unknown" is an ordinary label,** so two of them agree, even on a
loose field. Have your extracting function turn it into a missing value.

**An accented letter isn't the same as that letter followed by a combining accent,** on any field.
So "é" (U+00E9) differs from "e" and U+0301, though they look alike.

### Loose fields
When several people type the labels, declare a category or a set as loose. It's chosen for each
field, and is off by default.
```stet
import vendor/likeness { Field }

data Listing { style: Text?, features: List<Text>? }

fn style(listing: Listing) -> Text? { listing.style }
fn features(listing: Listing) -> List<Text>? { listing.features }

fn main() {
  fields = [
    Field.category("style", style, loose: true),
    Field.set("features", features, loose: true),
  ]

  ours = Listing { style: "Semi-detached", features: ["En-suite", "garden"] }
  theirs = Listing { style: "SEMI DETACHED", features: ["en suite", "ENSUITE"] }
  for part in likeness.fit(fields, []).compare(ours, theirs).parts {
    if part.finding is :compared(similarity) { Console.print("{part.field} {similarity}") }
  }
}
```
```text
style 1
features 0.5
```
A loose field reads each text, in the target and in the candidates, with two changes:
- The letters A to Z are read as a to z.
- These characters are dropped, wherever they stand:
  - every [invisible character](#missing-values-and-blank-texts);
  - ASCII punctuation, which is the 32 visible ASCII characters that are neither letters nor digits;
  - the 24 characters from U+2010 to U+2027, which include the dashes, curly quotes, bullets and the
    ellipsis.

So "Farmer's" matches "Farmer’s", and "en-suite" matches "en–suite". Every other character is kept,
so "Café" is neither "cafe" nor "CAFÉ". Comparisons, rankings, searches and conditions all go by this
reading, and in a set, labels that read the same are one label. Grades and field names are always
exact.

A text with nothing left, such as "-", "—" or "?", is blank. So it's a missing category, it's no
label in a set, and a set of only such texts is missing.

**Keep codes and ratings in a field that isn't loose.** In a loose one, "C++" and "C#" become the
same, and so do "1.5" and "15", "A+" and "A-", or "<5" and ">5". The price band "$$" is missing.

### Fitted spans
A number's span is the difference at which two values are nothing alike. A fitted one is the range of
the reference values, cut off 1.5 spreads beyond each quartile.

The quartiles are the ends of what's left when a quarter of the values, rounded down, is set aside
from each end. The spread is the distance between them or, if it's more, the median distance from the
median of the values that aren't at it. That keeps a scale for a field that's mostly 0. That median
distance is capped at three times the largest one that's left when the few largest are set aside,
always leaving one. "A few" is the square root of the number of values or a quarter of it, whichever
is less, rounded down.
- So a few outliers can't make the span more than 10 times the range of the other values, as long
  as those vary at all. If they don't, the outliers are the only variation, and set the span. With
  a hundred 2s and two 9999s, 2 scores 0.999 against 10.
- If the reference values are all the same, numbers either match or score 0.
- If there are none, the field isn't compared, and its finding is `:no_scale`.
- More than a few outliers set the span if they're over a quarter of the values at one end, or
  most of the values that differ from the median. With under four values, one is over a quarter.
- If only a few values differ from the usual one, the nearest of them limits the span. A hundred 0s
  with 0.1, 20, 30 and 40 give a span of 0 to 0.45, so 30 and 31 are nothing alike.

**A fitted span can depend on the units.** In fitting, numbers count as the same only if they differ
by at most 1.8e-15 of their size. More noise than that in a field's usual value, as in
9.99999999999998 for 10 or 1e-17 for 0, is taken for real variation, and can shrink the span to
almost nothing. A change of units can move noise across that line, and so change scores a lot. So
state the span, or round computed numbers to the precision that they really have.

### Stating a span
A number's span is fitted to the reference, unless you state it in the field's own units, as in
`Field.number("area", area, weight: 3, span: likeness.Span { low: 40.0, high: 240.0 })`.

State it when the data can't settle it: when nearly all of a field's values are the same, when
they're computed and so carry noise, or when the reference has few or none. State it too if scores
have to stay the same as the reference changes.

- The span is used exactly as given, however narrow, and the reference has no effect on the field's
  similarity. The field is compared even if the reference has no values for it.
- A value outside the span is neither refused nor moved. On 0 to 10, 9998 scores 0.9 against 9999.
- Both ends have to be finite, and the low below the high, even at weight 0. Otherwise `fit` fails
  with `:bad_span`, which names the field.
- A NaN or an infinity is still refused, also in the reference.

### The order of a ranking
A ranking goes by the score rounded to twelve decimal places, then by coverage, and then by position.
The scores and contributions that it reports aren't rounded, so a match can be ahead of one that
scores up to about 1e-12 more. Two nearly equal scores may still round apart, if they lie on either
side of a halfway point, and then the higher comes first whatever its coverage.

### Rules of a search
| Option | Default | What it does |
|-|-|-|
| `conditions` | `[]` | A candidate has to meet them all. |
| `skip` | `[]` | The candidates at these positions aren't read. |
| `order` | `:by_score` | `:cautious` ranks by the least. Ties go by coverage and then position in both. |
| `floor` | `none` | Drops the candidates whose figure in that order is under it. It's from 0 to 1. |
| `limit` | `none` | Keeps only that many matches. |

| Condition | Suits | The candidate has a value, and |
|-|-|-|
| `:present(field)` | any kind | nothing more is asked |
| `:alike(field, level)` | any kind | the similarity is at least the level, which is from 0 to 1 |
| `:within(field, amount)` | a number, a grade or a cycle | it's at most that far from the target's, in the field's units or in steps, the shorter way around a cycle |
| `:includes(field)` | a set | it has every label that the target has |

A field may have several conditions. They apply at weight 0 too, and change no score. Similarities,
levels, figures and the floor are rounded to twelve places before they're compared. Within needs no
span, and lets a number go over by rounding, which is 1.8e-15 of the larger value's size.

**Units can decide a condition that's right at its level,** where the values are far larger than the
span. On a stated span of 100000 to 100001, with the target 100000.2, alike at 0.9 lets 100000.1
through and rejects 100000.3, though in cents both get through.

The result puts each candidate in the first of these that fits. Positions are those of the given list.
1. `skipped`, a count, in which a repeated position counts once.
2. `incomparable`, listed as in a ranking.
3. `rejected`, listed by position. Each has its `failures`, in the order given. A failure has the
   `condition`'s position in your list, and a `reason` of `:missing` or `:unmet`.
4. `under_floor`, a count.
5. `beyond_limit`, a count.
6. `matches`, as in a ranking. They report the score in either order.

### Refusals
`fit` fails with a `SetupError` if the declarations make no sense. The minimum coverage has to be from
0 to 1, some field needs a weight above 0, and the fields need different names. A grade field needs at
least two grades, with none blank or repeated, and a stated span needs [proper ends](#stating-a-span).

A NaN, an infinity or an unknown grade fails the call that reads it with a `BadValue`, which names the
field and the record. One bad value fails a whole ranking or search, even in a candidate that a
condition, the floor or the limit would have left out. Only a skipped candidate isn't read.

Even with no candidates, a search fails with a `SearchError` for:
- an unknown field, or a condition that doesn't suit its kind;
- a level or a floor that isn't from 0 to 1, or an amount that's negative or not finite;
- a position to skip that isn't in the list;
- any condition but present on a field that the target lacks, or alike on a number that has no span.
