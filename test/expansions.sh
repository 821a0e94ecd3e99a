#!/bin/sh
# Checks in the built program that a recipe's image is its expansion's, up to the most drops that
# sprinkles and rows may make.
set -eu

# Takes the number of drops that the recipe has, and then options for `render`.
compare() {
  "$PROGRAM" expand recipe > expansion
  test "$(grep -c '^drop' expansion)" = "$1"
  shift
  "$PROGRAM" render - -o recipe.png "$@" < recipe
  "$PROGRAM" render expansion -o expansion.png --plain "$@"
  cmp recipe.png expansion.png
  "$PROGRAM" render recipe -o recipe.png --keep-recipe "$@"
  "$PROGRAM" render expansion -o expansion.png --keep-recipe "$@"
  cmp recipe.png expansion.png
  "$PROGRAM" recipe recipe.png | cmp - expansion
  rm recipe.png expansion.png
}

cat > recipe <<'END'
ink madder #9c2b24
ink gold #d9a441
sprinkle madder count 60 radius 3 to 7 seed 1
sheet 80 60
row gold count 5 radius 4 from 10 30 to 70 30
comb at 0 0 angle 90 distance 9 width 1 gap 6
sprinkle gold count 40 radius 0.3 to 1 seed 2 over 85 65 to 40 -5
END
compare 105 --dpi 100

cat > recipe <<'END'
sheet 40 30
ink gold #d9a441
sprinkle gold count 15000 radius 0.1 to 0.2 seed 3
drop gold at 5 5 radius 1
row gold count 5000 radius 0.05 from 0 0 to 40 30
drop gold at 9 9 radius 1
END
compare 20002 --dpi 10 --smooth 1

code=0
"$PROGRAM" expand recipe > /dev/full 2> err || code=$?
test "$code" = 3
grep -q "couldn't write the recipe" err
