#!/bin/sh
# Compares the vector version with the plain one in the built program, where the vector instructions
# and the threads are real.
set -eu

compare() {
  "$PROGRAM" render recipe -o fast.png "$@"
  "$PROGRAM" render recipe -o plain.png --plain "$@"
  cmp fast.png plain.png
}

# A typical sheet, with 4.3 million pixels and about a hundred drops and strokes.
"$PROGRAM" sample 1 --pattern bouquet > recipe
compare --smooth 1

for pattern in stone curl chevron nonpareil bouquet feather; do
  "$PROGRAM" sample 2 --pattern "$pattern" > recipe
  echo 'stylus at 100 70 angle 30 distance 40 width 3 wave 5 every 50' >> recipe
  for smoothing in 1 2 3 4; do
    compare --dpi 17 --smooth "$smoothing"
  done
done

# The widest row, with numbers at the ends of their ranges.
cat > recipe <<'END'
sheet 10000 0.02
ink black #000000
ink red #ff0000
drop black at 10000 0 radius 10000
drop red at 5000 0 radius 2000
drop black at 0 0 radius 0.01
swirl at -10000 10000 radius 10000 turns -100 width 0.01
comb at 10000 -10000 angle 360 distance 10000 width 0.01 gap 10000 wave 0.04 every 0.01
stylus at 0 0 angle -77 distance -10000 width 0.01
END
compare --dpi 2400 --smooth 4
