#!/bin/sh
# Accepts every suggestion on the large town, for crews of several sizes, and times each search.
# Run it after `stet build`.
set -e
project=$(cd "$(dirname "$0")/.." && pwd)
scratch=$(mktemp -d)
trap 'rm -r "$scratch"' EXIT
cd "$scratch"
for workers in 12 15 17; do
  PROGRAM="$project/tmp/main" "$project/test/town.py" 120 "$workers" --all
done
