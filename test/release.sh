#!/bin/sh
# Adds the package to new programs, as a user would, and releases each. The package's own checks
# can't stand in for this, since a release proves generic code's guards again for the caller's types.
set -eu

package=$PWD
work=$(mktemp -d)
trap 'rm -rf "$work"' EXIT
cd "$work"

# Makes a program of the source on standard input. Its release has to print what its ordinary build
# does, which is left in NAME/printed.
release() (
  echo "releasing $1"
  stet new "$1" tool empty > /dev/null
  cd "$1"
  cat > src/main.stet
  stet add "$package" vendor/likeness > /dev/null
  stet build
  stet release
  tmp/main > printed
  test -s printed
  out/main | diff printed -
)

# Prints README.md's Nth block in a language.
readme() {
  awk -v fence="\`\`\`$1" -v n="$2" '
    $0 == "```" { inside = 0 }
    inside { print }
    $0 == fence && ++seen == n { inside = 1 }
  ' "$package/README.md"
}

readme stet 1 | release first
readme text 1 | diff - first/printed

{ readme stet 1 | sed '$d'; readme stet 2 | sed 's/^./  &/'; echo '}'; } | release search
{ readme text 1; readme text 2; } | diff - search/printed

readme stet 3 | release loose
readme text 3 | diff - loose/printed

sed 's|^import likeness|import vendor/likeness|' "$package/demo/main.stet" | release demo

release numbers <<'STET'
import vendor/likeness { Field }

fn size(record: Int) -> F64? { F64(record) }

fn main() {
  records: List<Int> = [0, 10, 30, 40]
  scale = likeness.fit([Field.number("size", size)], records)
  Console.print("{scale.compare(0, 10).score else -1.0}")
  Console.print("{scale.rank(28, records).matches.map(found => found.position)}")
  result = scale.search(28, records, [:within("size", 12.0)])
  Console.print("{result.matches.map(found => found.position)}")
}
STET
printf '0.75\n[2, 3, 1, 0]\n[2, 3]\n' | diff - numbers/printed
