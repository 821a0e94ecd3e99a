#!/bin/sh
# Sends an image to each kind of destination in the built program, with real files and pipes.
set -eu

printf 'sheet 30 20\nink red #aa0000\ndrop red at 10 10 radius 5\n' > recipe
"$PROGRAM" render recipe -o saved.png

# Standard output gets the same image, whether it's called `-` or by its name.
"$PROGRAM" render - -o - < recipe > printed.png
cmp saved.png printed.png
"$PROGRAM" render recipe -o /dev/stdout > redirected.png
cmp saved.png redirected.png

# An image that's large enough to be synced on the way is the same as one that's piped.
printf 'sheet 60 40\nink red #aa0000\ndrop red at 10 10 radius 5\n' > larger
"$PROGRAM" render larger -o large.png --dpi 2400
"$PROGRAM" render larger -o - --dpi 2400 | cmp - large.png

# A link stays a link, and its file is replaced.
ln -s large.png link.png
"$PROGRAM" render recipe -o link.png
test -L link.png
cmp saved.png large.png

# A device takes an image by its own name or through a link.
"$PROGRAM" render recipe -o /dev/null
ln -s /dev/null null.png
"$PROGRAM" render recipe -o null.png
