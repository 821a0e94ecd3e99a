#!/bin/sh
# Checks that the tests reach sheets on which the allowance for rounding decides a pixel. It builds
# the program without that allowance in one module at a time, and that module's test has to fail.
# Run it from the project's top, after a change to those tests, to patches.stet or to seams.stet.
set -eu

work=$(mktemp -d)
trap 'rm -rf "$work"' EXIT

for pair in patches:rounding seams:crowded; do
  module=${pair%:*}
  mkdir "$work/$module"
  cp -R src package.stet "$work/$module"
  sed '/^import/s/, roundoff//' "src/$module.stet" > "$work/$module/src/$module.stet"
  echo 'const roundoff: F32 = 0.0' >> "$work/$module/src/$module.stet"
  (cd "$work/$module" && stet build -o marble > /dev/null 2>&1)

  PROGRAM="$work/$module/marble" "test/${pair#*:}.py" 2> "$work/report" || true
  printf 'With no allowance in %s.stet: ' "$module"
  grep -E 'sheets differ$|: the images differ' "$work/report" || { echo 'no sheet differs'; exit 1; }
done
