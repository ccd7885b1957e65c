// Compares the package with a plain model that's written from the README, and shares no code with
// it.
import likeness { Condition, Failure, Field, Order, Scale, SearchError, SearchResult, Span }

// There are few values of each kind, so that records often agree.
type Word = a | b | c | d

// The first is blank on any field. A loose field reads the last five as a, b, c, nothing and
// nothing.
table Label | text: Str {
  unseen    | "\u{a0}\u{200b}"
  a         | "a"
  b         | "b"
  c         | "c"
  d         | "d"
  capital_a | "A"
  padded_b  | " b."
  pasted_c  | "\u{feff}\u{201c}C\u{201d}"
  dash      | "-"
  long_dash | "\u{2014}"
}

data Item { size: i8?, color: Label?, grade: Word?, hour: i8?, tags: List<Label>? }
type Weight = u32 where it <= 4
type Percent = Int where 0 <= it <= 100

data Ends { low: i8, high: i8 } where low < high

data Setup {
  weights: [Weight; 5],
  min_percent: Percent,
  stated: Ends?,
  reference: List<Item>,
  is_color_loose: Bool,
  are_tags_loose: Bool,
} where weights.any(weight => weight > 0)

fn size(item: Item) -> F64? { item.size.map(size => F64(size)) }
fn color(item: Item) -> Text? { Text((try item.color).text) }
fn grade(item: Item) -> Text? { Text((try item.grade).name) }
fn hour(item: Item) -> Int? { Int(try item.hour) }
fn tags(item: Item) -> List<Text>? { (try item.tags).map(tag => Text(tag.text)) }

fn Setup.scale(self) -> Scale<Item> {
  span = @stated.map(ends => Span { low: F64(ends.low), high: F64(ends.high) })
  fields = [
    Field.number("size", size, @weights[0], span),
    Field.category("color", color, @weights[1], @is_color_loose),
    Field.grade("grade", grade, ["a", "b", "c", "d"], @weights[2]),
    Field.cycle("hour", hour, 24, @weights[3]),
    Field.set("tags", tags, @weights[4], @are_tags_loose),
  ]

  likeness.fit(fields, @reference, F64(@min_percent) / 100.0)
}

fn Label.read(self, is_loose: Bool) -> Label? {
  match self {
    :unseen => none
    :capital_a if is_loose => :a
    :padded_b if is_loose => :b
    :pasted_c if is_loose => :c
    :dash | :long_dash if is_loose => none
    else => self
  }
}

// The item as its fields read it.
fn Setup.read(self, given: Item) -> Item {
  var item = copy given
  if given.color is some(label) { item.color = label.read(@is_color_loose) }
  if given.tags is some(labels) and not labels.is_empty() {
    left = labels.filter_map(label => label.read(@are_tags_loose))
    item.tags = if left.is_empty() { none } else { left }
  }

  item
}

fn size_distance(reference: [Item], x: Item, y: Item, stated: Ends? = none) -> F64? {
  gap = F64((Int(try x.size) - Int(try y.size)).abs())
  if stated is some(ends) { return min(gap / (F64(ends.high) - F64(ends.low)), 1.0) }

  sizes = reference.filter_map(item => item.size).map(size => F64(size)).sorted()
  (least, most) = (try sizes.first(), try sizes.last())
  if least == most { return min(gap, 1.0) }

  var middle = copy sizes
  for _ in 0..sizes.size / 4 { middle = copy middle[1..middle.size - 1] }
  (low, high) = (middle[0], middle[middle.size - 1])
  while middle.size > 2 { middle = copy middle[1..middle.size - 1] }
  median = middle.sum() / F64(middle.size)
  departures = sizes.filter(size => size != median).map(size => (size - median).abs()).sorted()
  var kept = copy departures
  for aside in 1..=sizes.size / 4 {
    if aside * aside <= sizes.size and kept.size > 1 { _ = kept.pop() }
  }

  typical = min(departures[departures.size.ceil_div(2) - 1], 3.0 * kept[kept.size - 1])
  reach = 1.5 * max(high - low, typical)
  min(gap / (most.clamp(low - reach, high + reach) - least.clamp(low - reach, high + reach)), 1.0)
}

fn color_distance(x: Item, y: Item) -> F64? {
  if (try x.color) == (try y.color) { 0.0 } else { 1.0 }
}

fn grade_distance(x: Item, y: Item) -> F64? {
  F64((Int(try x.grade) - Int(try y.grade)).abs()) / 3.0
}

fn hour_distance(x: Item, y: Item) -> F64? {
  gap = Int(try x.hour) - Int(try y.hour)
  var steps = 0
  while (gap + steps) % 24 != 0 and (gap - steps) % 24 != 0 { steps += 1 }
  F64(steps) / 12.0
}

fn tags_distance(x: Item, y: Item) -> F64? {
  (xs, ys) = (try x.tags, try y.tags)
  either = Label.all.count(label => xs.has(label) or ys.has(label))
  if either == 0 {
    0.0
  } else {
    F64(Label.all.count(label => xs.has(label) != ys.has(label))) / F64(either)
  }
}

fn Setup.distances(self, x: Item, y: Item) -> List<F64?> {
  [
    size_distance(@reference, x, y, @stated),
    color_distance(@read(x), @read(y)),
    grade_distance(x, y),
    hour_distance(x, y),
    tags_distance(@read(x), @read(y)),
  ]
}

test "a comparison agrees with the model" (setup: Setup, x: Item, y: Item) {
  distances = setup.distances(x, y)
  comparison = setup.scale().compare(x, y)
  expect comparison.parts.map(part => part.field) == ["size", "color", "grade", "hour", "tags"]

  var total = 0, known = 0
  for at, weight in setup.weights {
    total += weight
    if distances[at] is not none { known += weight }
  }

  is_comparable = known > 0 and 100 * known >= setup.min_percent * total
  expect comparison.coverage == F64(known) / F64(total)
  expect (comparison.score is not none) == is_comparable

  var score = 0.0
  for at, part in comparison.parts {
    var contribution = 0.0
    if distances[at] is some(distance) {
      expect part.finding is :compared(similarity) and similarity.is_near(1.0 - distance, 1e-14)
      if is_comparable {
        contribution = (1.0 - distance) * F64(setup.weights[at]) / F64(known)
      }
    } else {
      expect part.finding is not :compared(_)
    }

    expect part.weight == setup.weights[at] and part.contribution.is_near(contribution, 1e-14)
    score += contribution
  }

  if comparison.score is some(actual) { expect actual.is_near(score, 1e-14) }

  expect (comparison.bounds() is not none) == is_comparable
  if comparison.bounds() is some(bounds) {
    expect bounds.least.is_near(setup.score_with_gaps_at(1.0, distances), 1e-14)
    expect bounds.most.is_near(setup.score_with_gaps_at(0.0, distances), 1e-14)
  }
}

fn Setup.score_with_gaps_at(self, gap_distance: F64, distances: [F64?]) -> F64 {
  var sum = 0.0, total = 0.0
  for at, weight in @weights {
    sum += F64(weight) * (1.0 - (distances[at] else gap_distance))
    total += F64(weight)
  }

  sum / total
}

fn Item.filled_from(self, spare: Item) -> Item {
  Item {
    size: @size else spare.size,
    color: @color else spare.color,
    grade: @grade else spare.grade,
    hour: @hour else spare.hour,
    tags: @tags else spare.tags,
  }
}

test "however a pair's gaps are filled in, its score stays between its least and its most" (
  setup: Setup,
  x: Item,
  y: Item,
  x_spare: Item,
  y_spare: Item,
) {
  scale = setup.scale()
  bounds = scale.compare(x, y).bounds() else return

  // A gap may be left, or filled with the other record's value, or with any other.
  filled_x = x.filled_from(each(x, y, x_spare))
  filled_y = y.filled_from(each(y, filled_x, y_spare))
  expect scale.compare(filled_x, filled_y).score is some(score)
    and bounds.least <= score <= bounds.most + 1e-15
}

type Repeats = Size where it <= 60

fn sized(size: i8) -> Item {
  Item { size, color: none, grade: none, hour: none, tags: none }
}

test "a number agrees with the model where most of the reference is the same" (
  usual: i8,
  repeats: Repeats,
  others: List<i8>,
  x: i8,
) {
  reference = (List.filled(repeats + 1, usual) + others).map(size => sized(size))
  comparison = likeness.fit([Field.number("size", size)], reference).compare(sized(usual), sized(x))
  distance = size_distance(reference, sized(usual), sized(x)) else panic("both have a size")
  expect comparison.score is some(score) and score.is_near(1.0 - distance, 1e-14)
}

test "a score is the same either way round, and exactly 1 for a record and itself" (
  setup: Setup,
  x: Item,
  y: Item,
) {
  scale = setup.scale()
  expect scale.compare(x, y).score == scale.compare(y, x).score
  if scale.compare(x, x).score is some(score) { expect score == 1.0 }
}

// These are small, so that they often fall inside a generated list.
type Limit = Size where it <= 4
type Position = Size where it <= 4

test "a ranking is what comparing each candidate would give" (
  setup: Setup,
  target: Item,
  candidates: List<Item>,
  limit: Limit?,
) {
  scale = setup.scale()
  var matches = List<likeness.Match>(), incomparable = List<likeness.Incomparable>()
  for position, candidate in candidates {
    likeness.Comparison { score, coverage, parts } = scale.compare(target, candidate)
    match score {
      some(value) => matches.push(likeness.Match { position, score: value, coverage, parts })
      none => incomparable.push(likeness.Incomparable { position, coverage })
    }
  }

  matches.sort_by(found => (-(found.score * 1e12).round(), -found.coverage, found.position))
  if limit is some(count) { matches.truncate(count) }
  expect scale.rank(target, candidates, limit.map(count => Size(count)))
    == likeness.Ranking { matches, incomparable }
}

type Column = size | color | grade | hour | tags
type Twelfths = Int where 0 <= it <= 12

// A condition, with levels and amounts that a pair often meets exactly.
type Wish = present(Column) | alike(Column, Twelfths) | within(Column, Twelfths) | includes(Column)

data Request {
  wishes: List<Wish>,
  skip: List<Position>,
  order: Order,
  floor: Twelfths?,
  limit: Limit?,
}

fn Wish.column(self) -> Column {
  match self {
    :present(column) | :alike(column, _) | :within(column, _) | :includes(column) => column
  }
}

fn Wish.condition(self) -> Condition {
  name = Text(@column().name)
  match self {
    :present(_) => :present(name)
    :alike(_, level) => :alike(name, F64(level) / 12.0)
    :within(_, halves) => :within(name, F64(halves) / 2.0)
    :includes(_) => :includes(name)
  }
}

fn Item.has(self, column: Column) -> Bool {
  match column {
    :size => @size is not none
    :color => @color is not none
    :grade => @grade is not none
    :hour => @hour is not none
    :tags => @tags is not none
  }
}

fn Item.without(self, column: Column) -> Item {
  match column {
    :size => Item { ..self, size: none }
    :color => Item { ..self, color: none }
    :grade => Item { ..self, grade: none }
    :hour => Item { ..self, hour: none }
    :tags => Item { ..self, tags: none }
  }
}

fn Setup.allows(self, wish: Wish, target: Item) -> Bool {
  match wish {
    :present(_) => true
    :alike(column, _) => @distances(target, target)[Int(column)] is not none
    :within(column, _) => column is :size | :grade | :hour and target.has(column)
    :includes(column) => column is :tags and @read(target).has(column)
  }
}

// Figures that differ here do so by far more than 1e-9.
fn reaches(figure: F64, level: Twelfths) -> Bool { figure > F64(level) / 12.0 - 1e-9 }

// Returns none if the candidate lacks the field.
fn Setup.grants(self, wish: Wish, target: Item, candidate: Item) -> Bool? {
  if not @read(candidate).has(wish.column()) { return none }
  distance = @distances(target, candidate)[Int(wish.column())]
  match wish {
    :present(_) => true
    :alike(_, level) => reaches(1.0 - (try distance), level)
    :within(:size, halves) => 2 * (Int(try target.size) - Int(try candidate.size)).abs() <= halves
    :within(:grade, halves) => 2.0 * (3.0 * (try distance)).round() <= F64(halves)
    :within(_, halves) => 2.0 * (12.0 * (try distance)).round() <= F64(halves)
    :includes(_) => {
      own = try @read(candidate).tags
      (try @read(target).tags).all(tag => own.has(tag))
    }
  }
}

// Leaves out what a search would refuse, which has a test of its own.
fn Setup.allowed(self, request: Request, target: Item, count: Size) -> Request {
  Request {
    ..request,
    wishes: request.wishes.filter(wish => @allows(wish, target)).first_items(3),
    skip: request.skip.filter(position => position < count).first_items(3),
  }
}

fn Setup.search(self, target: Item, candidates: [Item], request: Request) -> SearchResult {
  @scale().search(
    target,
    candidates,
    request.wishes.map(wish => wish.condition()),
    request.skip.map(position => Int(position)),
    request.order,
    request.floor.map(level => F64(level) / 12.0),
    request.limit.map(count => Size(count)),
  )
}

fn Setup.model_search(self, target: Item, candidates: [Item], request: Request) -> SearchResult {
  scale = @scale()
  var result = SearchResult {
    skipped: 0,
    incomparable: [],
    rejected: [],
    under_floor: 0,
    beyond_limit: 0,
    matches: [],
  }

  var ranked = List<(F64, likeness.Match)>()
  for position, candidate in candidates {
    likeness.Comparison { score, coverage, parts } = scale.compare(target, candidate)
    var failures = List<Failure>()
    for condition, wish in request.wishes {
      match @grants(wish, target, candidate) {
        none => failures.push(Failure { condition, reason: :missing })
        some(false) => failures.push(Failure { condition, reason: :unmet })
        some(true) => {}
      }
    }

    if request.skip.any(skipped => skipped == position) {
      result.skipped += 1
    } else if score is some(value) {
      least = @score_with_gaps_at(1.0, @distances(target, candidate))
      figure = if request.order == :cautious { least } else { value }
      if not failures.is_empty() {
        result.rejected.push(likeness.Rejected { position, failures })
      } else if request.floor is some(level) and not reaches(figure, level) {
        result.under_floor += 1
      } else {
        ranked.push((figure, likeness.Match { position, score: value, coverage, parts }))
      }
    } else {
      result.incomparable.push(likeness.Incomparable { position, coverage })
    }
  }

  ranked.sort_by(((figure, found)) => (-(figure * 1e12).round(), -found.coverage, found.position))
  for (_, found) in ranked {
    if request.limit == result.matches.size {
      result.beyond_limit += 1
    } else {
      result.matches.push(found)
    }
  }

  result
}

test "a search agrees with the model" (
  setup: Setup,
  given: Item,
  others: List<Item>,
  wanted: Request,
) {
  // Records with few gaps, and near copies of the target, are likelier to get through.
  target =
    given.filled_from(each(given, Item { size: 0, color: :a, grade: :b, hour: 23, tags: [:a] }))
  candidates = others + others.map(other => other.filled_from(target))
  request = setup.allowed(wanted, target, candidates.size)
  expect setup.search(target, candidates, request)
    == setup.model_search(target, candidates, request)
}

test "a search refuses just the conditions that the model does" (
  setup: Setup,
  target: Item,
  wish: Wish,
) {
  if setup.allows(wish, target) {
    expect setup.scale().search(target, [], [wish.condition()]).matches.is_empty()
  } else {
    expect setup.scale().search(target, [], [wish.condition()]) fails SearchError(error)
      and "{error}".contains(wish.column().name)
  }
}

fn place_of(position: Size, result: SearchResult) -> Size? {
  result.matches.find_where(found => found.position == position)
}

test "in the cautious order, erasing a value never moves a candidate up or gets it in" (
  setup: Setup,
  target: Item,
  others: List<Item>,
  wanted: Request,
) {
  // Each candidate has a twin, so that a last bit would be enough to move it.
  twins = others.first_items(4).map(other => other.filled_from(target))
  candidates = twins + twins
  request = Request { ..setup.allowed(wanted, target, candidates.size), order: :cautious }
  before = setup.search(target, candidates, request)
  for position, candidate in candidates {
    for column in Column.all {
      var erased = copy candidates
      erased[position] = candidate.without(column)
      if place_of(position, setup.search(target, erased, request)) is some(after) {
        expect place_of(position, before) is some(place) and place <= after
      }
    }
  }
}
