#!/bin/sh
# Adds the package to new programs, as a user would, and releases each. The package's own checks
# can't stand in for this, since a release proves generic code's guards again for the caller's
# types. Run it from the package's folder. Most of its time goes on the first `stet add`.
set -eu

package=$PWD
work=$(mktemp -d)
trap 'rm -rf "$work"' EXIT
cd "$work"

# Makes a program of the source on standard input. Its release has to print what its ordinary build
# does, which is left in NAME/printed.
release() (
  echo "releasing $1"
  stet new "$1" tool empty > /dev/null
  cd "$1"
  cat > src/main.stet
  stet add "$package" vendor/likeness > /dev/null
  stet build
  stet release > report 2>&1 || { cat report; exit 1; }
  tmp/main > printed
  test -s printed
  out/main | diff printed -
)

# A caller's release takes none of the package's claims on trust, and may not find the proof of a
# long one for its own types. So no guard in generic code may need more than a short claim. If one
# does, the verdict goes on to say that it's left for `stet prove`.
stet new guards tool empty > /dev/null
(
  cd guards
  stet add "$package" vendor/likeness > /dev/null
  stet check -v deps/vendor.likeness/likeness.stet > report 2>&1 || true
  grep -qx 'check: passed\.' report || { cat report; exit 1; }
)

# Every stet block in README.md is a whole program, and the text block after it is what it prints.
mkdir readme
awk '
  $0 == "```" { file = "" }
  file { print > file }
  $0 == "```stet" { file = "readme/example" ++count ".stet" }
  $0 == "```text" { file = "readme/example" count ".text" }
' "$package/README.md"

for source in readme/*.stet; do
  name=$(basename "$source" .stet)
  release "$name" < "$source"
  diff "readme/$name.text" "$name/printed"
done

for use in '.rank(' '.search(' '.compare(' 'loose: true'; do
  grep -qF "$use" readme/*.stet || { echo "No example in README.md has $use"; exit 1; }
done

sed 's|^import likeness|import vendor/likeness|' "$package/demo/main.stet" | release demo

release numbers <<'STET'
import vendor/likeness { Field }

fn size(record: Int) -> F64? { F64(record) }

fn main() {
  records: List<Int> = [0, 10, 30, 40]
  scale = likeness.fit([Field.number("size", size)], records)
  Console.print("{scale.compare(0, 10).score else -1.0}")
  Console.print("{scale.rank(28, records).matches.map(found => found.position)}")
  result = scale.search(28, records, [:within("size", 12.0)])
  Console.print("{result.matches.map(found => found.position)}")
}
STET
printf '0.75\n[2, 3, 1, 0]\n[2, 3]\n' | diff - numbers/printed

release records <<'STET'
import vendor/likeness { Condition, Field, Span }

// Makes every call, with a field of every kind. The second record has to be unlike the first.
fn try_out<R>(records: [R], take key: fn(R) -> Int) {
  fields = [
    Field<R>.number("fitted", number(_, key)),
    Field<R>.number("stated", number(_, key), span: Span { low: 0.0, high: 1.0 }),
    Field<R>.category("category", label(_, key)),
    Field<R>.category("loose category", label(_, key), loose: true),
    Field<R>.grade("grade", label(_, key), ["0", "1"]),
    Field<R>.cycle("cycle", step(_, key), period: 2),
    Field<R>.set("set", labels(_, key)),
    Field<R>.set("loose set", labels(_, key), loose: true),
  ]

  scale = likeness.fit(fields, records)
  conditions: List<Condition> =
    [:present("grade"), :alike("category", 1.0), :within("cycle", 0.0), :includes("set")]
  high = scale.span("fitted")?.high else -1.0
  most = scale.compare(records[0], records[1]).bounds()?.most else -1.0
  ranked = scale.rank(records[1], records).matches.map(found => found.bounds().least)
  result = scale.search(records[1], records, conditions, order: :cautious, floor: 0.5, limit: 1)
  Console.print("{high} {most} {ranked} {result.matches.map(found => found.position)}")
}

fn number<R>(record: R, key: fn(R) -> Int) -> F64? { F64(key(record)) }
fn label<R>(record: R, key: fn(R) -> Int) -> Text? { "{key(record)}" }
fn step<R>(record: R, key: fn(R) -> Int) -> Int? { key(record) }
fn labels<R>(record: R, key: fn(R) -> Int) -> List<Text>? { ["{key(record)}"] }

data Borrowed { text: Str }
unique type Ticket { seat: Int }
type Tree = leaf | branch(List<Tree>)

fn of_float(record: F64) -> Int { record.to_int() else panic("it's whole") }
fn of_optional(record: Int?) -> Int { record else 0 }
fn of_tuple(record: (Text, Int)) -> Int { record.1 }
fn of_map(record: Map<Text, Int>) -> Int { record.size }
fn of_row(record: Int, column: List<Int>) -> Int { column[record] }
fn of_borrowed(record: Borrowed) -> Int { record.text.size }
fn of_ticket(record: Ticket) -> Int { record.seat }
fn of_tree(record: Tree) -> Int {
  if record is :branch(trees) { 1 + trees.sum(tree => of_tree(tree)) } else { 0 }
}

// A claim of the program's own, whatever it's about, sets the prover to work on the whole release.
claim every record: Int? { of_optional(record) == (record else 0) }

fn main() {
  try_out<F64>([0.0, 1.0], of_float)
  try_out<Int?>([none, 1], of_optional)
  try_out<(Text, Int)>([("a", 0), ("b", 1)], of_tuple)
  try_out<Map<Text, Int>>([Map(), Map.of_pairs([("a", 1)])], of_map)
  try_out<Int>([1, 0], of_row(_, [1, 0]))
  try_out<Borrowed>([Borrowed { text: "" }, Borrowed { text: "a" }], of_borrowed)
  try_out<Ticket>([Ticket { seat: 0 }, Ticket { seat: 1 }], of_ticket)
  try_out<Tree>([:leaf, :branch([:leaf])], of_tree)
}
STET
yes '1 0 [1, 0] [1]' | head -n 8 | diff - records/printed

# The package has to leave that release nothing to prove, since a proof that's found for these types
# may not be for others. So only the program's own claim is counted.
grep -q '^Proved  *1 claim' records/report || { cat records/report; exit 1; }

# That count leaves out the claims on a type. Proving those again shows only in the lines that say
# what a long search is for, so this proves the program afresh.
(cd records && stet prove --fresh > proving 2>&1) || { cat records/proving; exit 1; }
if grep 'deps/vendor.likeness.*in the code it calls' records/proving; then exit 1; fi
