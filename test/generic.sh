#!/bin/sh
# A quick look for the usual ways to stop a caller's release, which the top of likeness.stet lists.
# It sees only some of them, so run slow/release.sh after a change to generic code.
set -eu

report=$(stet check -v 2>&1)
if echo "$report" | grep -E '^(conditions|likeness|ranking|search)\.stet:.*prover of claims'; then
  echo "A guard in generic code needs a long claim."
  exit 1
fi

if grep -n '^ *proved require' conditions.stet fields.stet likeness.stet ranking.stet search.stet; then
  echo "Generic code has a proved require to meet."
  exit 1
fi
