# Notes

## Rules that must always hold
1. My image is identical to the one I'd get by tracing each pixel alone with the same formulas,
   whatever shortcuts are taken.
2. Before edge smoothing, every pixel is one of my recipe's inks or the color of my paper.
3. A stroke that moves no distance changes no pixel. A kept recipe still has its line.
4. Ink ends up where my drops and strokes would have moved it, however many drops there are: tracing
   backward undoes each one.
5. The same seed always gives me the same sample recipe, and I can always render it.
6. I get a whole image that prints at my sheet's size, or I'm told why not and lose no file.
7. An image never replaces a named file of mine that holds anything but a PNG, or, without
   `--keep-recipe`, one that holds a recipe.
8. A render that I stop once leaves no unfinished file. What it has already sent to a pipe, a device
   or a descriptor, such as standard output, stays sent.
9. My recipe gives the same image, or the same mistake, whichever way its lines end. Its expansion
   gives that image too, byte for byte.
10. A sprinkle's drops never change because I edit another line, unless I resize the sheet that it
    covers.
11. The recipe that I get back from an image gives the same file, byte for byte, with the same options
    and the same version of the program. An earlier version's image still gives its recipe back,
    though a new render of it may differ by rounding.
12. Nothing of my recipe is stored in the image without `--keep-recipe`, and that option never changes
    a pixel, or the size at which the sheet prints.

## Other rules

### The bath and the image
- The bath has no walls. Drops and strokes may lie off the sheet, and strokes can pull in ink or bare
  paper from beyond its edges.
- A stroke runs right across the bath. Its distance is how far it moves the ink, and not a length of
  track with two ends.
- A point exactly on a drop's rim has that drop's ink.
- A sheet is refused if either side rounds to no pixels.
- Smoothing averages the sRGB values as they're stored, and not in linear light.

### Recipes
- The words on a recipe's line come in a fixed order. A second `sheet` or `paper`, or a second ink
  of the same name, is a mistake. Only the first mistake is reported.
- A count or a seed is written in digits alone, so `3.0`, `+3` and `1e3` are mistakes.
- A sprinkle's R1 and R2 are compared as they're written, before any rounding.
- A sprinkle with no `over` has the same drops as one that's over the sheet's own corners.
- `expand` keeps a byte-order mark that begins the recipe, and so does `--keep-recipe`.
- `recipe` prints a kept recipe that's whole, even if the image's pixels are damaged or cut off. A
  PNG that's broken before its pixels, and yields no recipe, is called damaged, since one may have
  been stored.
- `recipe` reads a pipe to its end if it holds a PNG, so that whatever writes to it doesn't fail.

### Samples
- Without `--scale`, a sample has about a hundred drops and strokes, whatever its sheet. Stone, which
  isn't combed, has about three hundred drops.
- With `--scale`, a sample's combs are those of the same seed's 210 by 148 sample, scaled. Its ink
  covers at least 115 mm each way at scale 100, so it goes beyond a small or narrow sheet's edges.
  Those drops count toward the 20000. Even the smallest curl has a swirl.

### Where the image goes
- A mistake in the recipe is reported first, then "the image would replace its own recipe", and then
  a file that isn't a PNG or that has a kept recipe. Its own recipe is any file that ends with the
  very text that was read, so an exact copy counts too, and so does a file that standard output is
  sent to.
- The file that `-o` names, directly or through links, is checked before the image is painted and
  again afterward. One that can't be read is left alone even if it's empty.
- The image goes to the folder and the name that `-o` led to when the painting began, even if that
  folder is renamed or a link is changed meanwhile. A link that's put at that name is left alone.
- Standard output and standard error are written even if they're sent to a file that isn't a PNG, or
  that has a kept recipe. They're known by name: `-`, /dev/stdout, /dev/stderr, 1 or 2 in /dev/fd or
  /proc/self/fd, or a link straight to one of those paths. Any other way to that file counts as
  naming it.
- After a second Ctrl-C, `kill -9`, a power cut or a disk that stalls for five seconds, an unfinished
  image may stay in a hidden file until that name is next rendered.
