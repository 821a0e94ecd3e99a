#!/bin/sh
# Runs the built program with no room for its image. It has to say so, and lose no file.
set -eu

expect_failure() {
  code=0
  "$@" 2> err || code=$?
  test "$code" = 3
  grep -q "couldn't write the image" err
}

with_small_files() (trap '' XFSZ; ulimit -f 4096; exec "$@")

printf 'sheet 60 40\nink red #aa0000\ndrop red at 10 10 radius 5\n' > recipe
expect_failure "$PROGRAM" render recipe -o - > /dev/full

# A save that fails partway, while other cores are still painting, leaves the old image.
"$PROGRAM" render recipe -o old.png
cp old.png copy.png
expect_failure with_small_files "$PROGRAM" render recipe -o old.png --dpi 2400
cmp old.png copy.png
