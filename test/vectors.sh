#!/bin/sh
# $PROGRAM is a development build, which has no vector instructions. This makes the optimized
# builds, with and without AVX-512, and compares their reports with its. On a processor that has no
# AVX-512, both of them run the version without it.
set -eu

project=$(cd "$(dirname "$0")/.." && pwd)
stet build "$project/src/main.stet" -o widest
stet build "$project/src/main.stet" -o no_avx512 --no-avx512

# Two logs have scenes for the parser to learn, one with passes. The third has many sparse tiles.
python3 "$project/bench/nightly.py" 20000 > nightly
python3 "$project/bench/nightly.py" 20000 13 0.27 > passes
python3 "$project/test/common/stories.py" > wide

for log in nightly passes wide "$project/samples/wedding.log"; do
  known=$(tail -n 1 "$log" | grep -o '@[^ ]*' | tail -n 1)
  for options in "--top 200" "--without $known"; do
    "$PROGRAM" "$log" $options > expected
    grep -q ' score ' expected
    for build in widest no_avx512; do
      "./$build" "$log" $options > "$build.report"
      cmp expected "$build.report"
    done
  done
done
