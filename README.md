# likeness
Compares records that mix numbers, categories, ordered grades, cyclic values and sets on one Gower
scale, with honest handling of missing fields. Use it to find comparable houses, parts or support
cases, and to see why they were chosen.

Add it to a program with `stet add PATH/TO/likeness vendor/likeness`. It uses no ports.

```stet
import vendor/likeness { Field }

data House { area: F64?, condition: Text?, month: Int? }

// Each field has a function that extracts its value, or returns none if it's missing.
fn area(house: House) -> F64? { house.area }
fn condition(house: House) -> Text? { house.condition }
fn month(house: House) -> Int? { house.month }

fn main() {
  sales = [
    House { area: 80.0, condition: "poor", month: 6 },
    House { area: 130.0, condition: none, month: 12 },
    House { area: none, condition: "good", month: none },
    House { area: 180.0, condition: "good", month: 3 },
  ]

  fields = [
    Field.number("area", area, weight: 3),
    Field.grade("condition", condition, ["poor", "fair", "good"]),
    Field.cycle("month", month, period: 12),
  ]

  scale = likeness.fit(fields, sales)
  ranking = scale.rank(House { area: 120.0, condition: "good", month: 1 }, sales, limit: 1)
  for found in ranking.matches {
    Console.print("sale {found.position}: {found.score.to_fixed(2)}, coverage {found.coverage}")
    for part in found.parts { Console.print("  {part.field} {part.contribution.to_fixed(2)}") }
  }

  for thin in ranking.incomparable { Console.print("sale {thin.position} is incomparable") }
}
```
```text
sale 1: 0.88, coverage 0.8
  area 0.68
  condition 0.00
  month 0.21
sale 2 is incomparable
```
demo/main.stet is a longer program, with a field of every kind.

| Call | What it does |
|-|-|
| `fit(fields, reference, min_coverage = 0.5)` | Measures the numeric fields over the reference records, and returns a `Scale`. |
| `scale.compare(target, other)` | Returns the score (none if incomparable), the coverage and a part for each field. |
| `scale.rank(target, candidates, limit = none)` | Returns the matches, best first, and all the incomparable candidates. |
| `scale.span(name)` | Returns the range that a numeric field was fitted to. |

`fit` fails with a `SetupError` if the declarations make no sense. A NaN, an infinity or an unknown
grade fails the call that reads it with a `BadValue`, which names the field and the record.

## How a pair is scored
Each field that both records have gets a similarity from 0 to 1.

| Field | Extracts | Similarity |
|-|-|-|
| `Field.number` | `F64?` | 1 − difference / span, or 0 if the difference is more than the span |
| `Field.category` | `Text?` | 1 if the texts are exactly the same, and otherwise 0 |
| `Field.grade` | `Text?` | 1 − steps apart / steps from the first grade to the last |
| `Field.cycle` | `Int?` | 1 − steps the shorter way around / half the period |
| `Field.set` | `List<Text>?` | labels in both / labels in either, or 1 for two empty sets |

- **The score** is the weighted mean of those similarities. Weights are whole numbers, 1 by default,
  and only their ratios matter. A part's `contribution` is its share of the score.
- **A missing value** is `none`, or an empty text for a category or a grade. Its field is left out
  of the mean, and its part's `finding` says which record lacks it.
- **The coverage** is the share of the total weight that was compared. If it's 0 or under
  `min_coverage`, the pair is incomparable. `score * coverage` is what the score would be if every
  gap hid a complete disagreement.
- **Equal scores** are ranked by coverage, and then by position.
- **A number's span** is the range of its reference values, cut off 1.5 spreads beyond each quartile.
  The quartiles are the ends of what's left when a quarter of the values, rounded down, is set aside
  from each end. The spread is the distance between them or, if it's more, the median distance from
  the median of the values that aren't at it. That keeps a scale for a field that's mostly 0. That
  median distance is capped at three times the largest one that's left when the few largest are set aside,
  always leaving one. "A few" is the square root of the number of values or a quarter of it,
  whichever is less, rounded down.
  - So a few outliers can't make the span more than 10 times the range of the other values, as long
    as those vary at all. If they don't, the outliers are the only variation, and set the span.
  - If the reference values are all the same, numbers either match or score 0.
  - If there are none, the field isn't compared, and its finding is `:no_scale`.
  - More than a few outliers set the span if they're over a quarter of the values at one end, or
    most of the values that differ from the median. With under four values, one is over a quarter.

Ranking reads every candidate. bench/main.stet picks the best 10 of a million five-field records in
about 0.3 s.

## What's proved
- `compare` reports a field as missing exactly when one of the records lacks it, and such a field's
  contribution is 0. Only the fields that were compared count toward the coverage.
- `compare` gives a score exactly when some weight was compared and the coverage reaches the minimum.
- A ranking is in order of score, has no match under the minimum coverage, and has as many matches
  as the limit and the incomparable candidates leave. The step that applies the limit drops nobody
  who beats a match that it keeps.
- The steps between two cyclic values are counted the shorter way around. The last value is one step
  from the first, and whole turns change nothing.
- Each field's similarity is from 0 to 1.

The proofs about `compare` and `rank` cover calls that succeed, and are checked with Int as the
record type.

That a score is from 0 to 1 is checked on every call. The rest is only tested, mostly on generated
records against the plain model in tests/model.tests: each kind's formula, that the score is the sum
of the contributions, that a ranking's entries are what `compare` gives, the order of ties, that
units don't matter, the limit on outliers, and which inputs are refused.
