#!/bin/sh
# However a recipe reaches the program, and however the image would reach the recipe's file, the
# render is refused and the file is left alone. The same ways all work with another file.
set -eu

printf '// A title\nsheet 3 2\nink red #aa0000\ndrop red at 1 1 radius 1\n' > original
"$PROGRAM" render original -o wanted.png
ln -s recipe recipe.link
ln -s other other.link

marble() { "$PROGRAM" render "$@"; }

# Each has OUT where the image's arguments go.
cat > readings <<'END'
marble recipe OUT
marble recipe.link OUT
marble - OUT < recipe
marble - OUT 0<> recipe
marble /dev/stdin OUT < recipe
{ read -r title; marble - OUT; } < recipe
cat recipe | marble - OUT
cat recipe | marble /dev/stdin OUT
END

cat > writings <<'END'
-o FILE
-o ./FILE.link
-o FILE.twin
-o - >> FILE
-o - 1<> FILE
-o /dev/stdout >> FILE
END

# Sends the image to this file, by this reading and this writing. Sets `command` and `code`.
try() {
  command=$(echo "$reading" | sed "s|OUT|$writing|; s|FILE|$1|")
  cat original > recipe
  : > other
  rm -f $1.twin
  ln $1 $1.twin
  code=0
  eval "$command" 2> err || code=$?
}

failed=0
complain() { echo "$1, with exit code $code: $command"; failed=1; }

while read -r reading; do
  while read -r writing; do
    try recipe
    cmp -s recipe original && cmp -s recipe.twin original || complain "the recipe was lost"
    test $code = 2 && grep -q 'its own recipe' err || complain "it wasn't refused"

    try other
    test $code = 0 && { cmp -s other wanted.png || cmp -s other.twin wanted.png; } \
      || complain "there's no image"
  done < writings
done < readings

exit $failed
