#!/bin/sh
# Tests the built program, $PROGRAM, with real files and pipes. It runs in an empty folder.
set -eu

printf 'sheet 30 20\nink red #aa0000\ndrop red at 10 10 radius 5\n' > recipe
"$PROGRAM" render recipe -o saved.png
"$PROGRAM" render - -o - < recipe > piped.png
cmp saved.png piped.png

code=0
"$PROGRAM" render recipe -o - > /dev/full 2> err || code=$?
test "$code" = 3
grep -q "couldn't write the image" err

code=0
"$PROGRAM" render - -o recipe < recipe 2> err || code=$?
test "$code" = 2
grep -q 'would replace its own recipe' err
grep -q '^sheet' recipe

"$PROGRAM" --help | grep -q usage
