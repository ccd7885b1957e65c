#!/bin/sh
# A quick look for the usual ways to stop a caller's release, which the top of likeness.stet lists.
# It sees only some of them, so run slow/release.sh after a change to generic code.
set -eu

# The generic code is all in likeness.stet and its parts.
parts=$(grep -l '^part of likeness$' *.stet)
report=$(stet check -v 2>&1)

for file in likeness.stet $parts; do
  # fields.stet has such a guard in grade_similarity, which isn't generic.
  if [ "$file" != fields.stet ] && echo "$report" | grep "^$file:.*prover of claims"; then
    echo "A guard in generic code needs a long claim."
    exit 1
  fi

  if grep -Hn '^ *proved require' "$file"; then
    echo "Generic code has a proved require to meet."
    exit 1
  fi
done
