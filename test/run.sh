#!/bin/sh
# Tests the built program, $PROGRAM, with real files and pipes. It runs in an empty folder.
set -eu

printf 'sheet 30 20\nink red #aa0000\ndrop red at 10 10 radius 5\n' > recipe
"$PROGRAM" render recipe -o saved.png
"$PROGRAM" render - -o - < recipe > piped.png
cmp saved.png piped.png

code=0
"$PROGRAM" render recipe -o - > /dev/full 2> err || code=$?
test "$code" = 3
grep -q "couldn't write the image" err

code=0
"$PROGRAM" render - -o recipe < recipe 2> err || code=$?
test "$code" = 2
grep -q 'would replace its own recipe' err
grep -q '^sheet' recipe

"$PROGRAM" --help | grep -q usage

# An image that's large enough to be synced on the way is the same as one that's piped.
printf 'sheet 60 40\nink red #aa0000\ndrop red at 10 10 radius 5\n' > larger
"$PROGRAM" render larger -o large.png --dpi 2400
"$PROGRAM" render larger -o - --dpi 2400 | cmp - large.png

# A link stays a link, and a redirected /dev/stdout is written in place.
ln -s large.png link.png
"$PROGRAM" render recipe -o link.png
test -L link.png
cmp saved.png large.png
"$PROGRAM" render recipe -o /dev/stdout > redirected.png
cmp saved.png redirected.png
"$PROGRAM" render recipe -o /dev/null
ln -s /dev/null null.png
"$PROGRAM" render recipe -o null.png

# A save that fails partway, while other cores are still painting, leaves the old image.
code=0
(trap '' XFSZ; ulimit -f 4096; exec "$PROGRAM" render larger -o large.png --dpi 2400) 2> err \
  || code=$?
test "$code" = 3
grep -q "couldn't write the image" err
cmp saved.png large.png

# A render that's stopped takes its unfinished image with it.
mkdir stopped
"$PROGRAM" sample 1 --width 700 --height 500 > poster
"$PROGRAM" render poster -o stopped/poster.png --plain --smooth 1 &
for _ in $(seq 200); do test -n "$(ls -A stopped)" && break; sleep 0.05; done
kill $!
wait $! || true
test -z "$(ls -A stopped)"
