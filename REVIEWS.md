# Reviews

## 2027-01-07, after `--keep-recipe`

One bug, and a mild one. No lost file, panic or wrong recipe was seen.

### Bug: after thousands of drops, ink is out of place
Rule 4 in NOTES.md says that ink ends up where the drops would have carried it, and README.md gave
0.02 mm for whole samples on sheets up to 10 m. Render this with `--smooth 1`:

    sheet 700 4
    ink black #000000
    ink gold #d9a441
    drop black at 670 2 radius 1
    sprinkle gold count 20000 radius 0.1 to 0.5 seed 1 over 0 -98 to 200 102

- **The right answer:** the black drop is centered at x = 671.81 mm. That's from pushing its center
  forward through each drop that `expand` prints, from d to sqrt(d² + r²), in 64-bit floats.
- **What it did:** it's at 671.99 mm, two pixels off at 300 dpi, with no warning. `--plain` is as far off.
- **It grows with the sheet.** With `sheet 2000 4`, the drop at 1970 and radii of 0.5 to 1.5, it's at
  1976.33 and should be at 1975.79. With `sheet 10000 4`, the drop at 9900 and radii of 3 to 6, it's
  at 9923.90 and should be at 9921.41.
- **The program's own samples have it.** This is how far 60000 random pixels of each were from their
  color in a 64-bit model, at `--smooth 1` and 20 or 30 dpi:

| `sample 2 --pattern stone` | Drops | Over 0.02 mm | Worst |
|-|-|-|-|
| `--width 700 --height 500 --scale 100` | 3244 | none | 0.006 mm |
| `--width 700 --height 500 --scale 45` | 16017 | 85 | 0.06 mm |
| `--width 10000 --height 100 --scale 100` | 10618 | 1650 | 0.7 mm |

### For the owner to decide
README.md or NOTES.md names each of these gaps. Each was tried, and could hurt.
1. **A sprinkle's or a row's line doesn't come back from an image.** `sprinkle gold count 2 radius 1
   to 2 seed 77` comes back as two `drop` lines, and `render` doesn't warn of it. The ticket wants
   the recipe back as "how I know what I did", and a scaled sample's drops are all sprinkles. They
   can't then be given a new count or spread over a slipcase's larger sheet. This is NOTES.md's open
   question.
2. **A render can erase the only copy of a recipe.** `marble recipe a.png | marble render - -o a.png
   --dpi 600` succeeds, and `marble recipe a.png` then says "no recipe". Should replacing a PNG that
   has a recipe, by one that hasn't, be refused?
3. **An image doesn't say which `--smooth` made it,** and `recipe` doesn't print its `--dpi`. To get
   the same file again, you have to remember them.
4. **Some fine recipes take minutes, with no warning.** These are 700 by 500 mm, with the default
   options, on four cores:
   - `sample 2 --pattern stone --scale 45` is accepted, and hadn't rendered after 400 s.
   - `sample 2 --pattern bouquet --scale 100` takes 4 s. With a last line of `sprinkle highlight
     count 1000 radius 0.3 to 1 seed 2`, like the one in README.md's example, it takes 71 s.
   - With a stylus ahead of its drops, where there's no ink to move, that bouquet takes 61 s.

### What was tried, and held
- 2500 recipes kept and recovered, with odd ink names, control characters, other alphabets, mixed
  line ends, and comments that look like PNG chunks. Each gave the same file again, and differed from
  the file without the option only by its recipe. Recipes at the edges of the 1 MiB pieces came
  back whole. Two byte-order marks come back as one, which does no harm.
- One kept image cut at every byte, and with each bit ahead of its pixels flipped. `recipe` always
  gave the right text, or exit code 2.
- Links, named pipes, closed and full streams, a limit on file size, long and non-UTF-8 names, six
  renders to one name at once, and the program piped into itself.
- About 9800 generated recipes of up to 210 drops and strokes, with values at the limits, from 1 to
  2400 dpi. All were identical to `--plain`.
- Samples in every pattern and at four scales, on seven sheets from 10 mm to 10 m. At a low
  resolution, each was identical to `--plain`, or was refused for having over 20000 drops.

## 2027-01-07, a second look

One new bug. It loses a file, but takes an unlikely pair of changes during a render. The review
above still stands, since the code hasn't changed.

### Bug: a file that isn't a PNG is replaced, if its folder or link is changed during the render
This render takes about 20 s:

    marble sample 2 --pattern stone --width 700 --height 500 --scale 100 > r.txt
    mkdir job
    marble render r.txt -o job/sheet.png &
    sleep 10; mv job bronte; echo 'my notes' > bronte/sheet.png; wait $!

- **The right answer:** bronte/sheet.png still says "my notes", and the render fails. Rule 7 in
  NOTES.md says that an image never replaces a named file that holds anything but a PNG, and the
  file is to be checked again after painting. Without the `mv`, notes in job/sheet.png do survive,
  with exit code 2.
- **What it did:** it exited with 0 and no message. bronte/sheet.png is the image, and the notes are
  gone.
- **A link does the same.** Here a.png loses its notes, and latest.png leads to no file. So does
  `rm latest.png` in place of the second `ln`.

      ln -s a.png latest.png
      marble render r.txt -o latest.png &
      sleep 10; echo 'my notes' > a.png; ln -sf b.png latest.png; wait $!

### For the owner to decide
README.md or NOTES.md names both of these gaps. The times are for 700 by 500 mm, on four cores.
1. **One Ctrl-C can leave the hidden, unfinished image behind.** With `sample 2 --pattern stone
   --scale 45`, or `--pattern bouquet --scale 100` and `--plain`, the five seconds ran out in six
   tries of eight. It printed "the grace period after a signal ran out", once with a 25-line stack
   dump. With `--keep-recipe`, the stone's hidden file held the recipe, so it would go along if the
   folder were sent to a print shop. NOTES.md allows this, but README.md says without exception that
   Ctrl-C removes it. These are the slow renders, which are the ones most likely to be stopped.
2. **Many shades of ink make a fine pattern up to 16 times as slow.** That bouquet's 1080 drops, each
   given a color at random, take 4 s with 14 colors, 18 s with 20, and 62 s with 30.

### What was tried, and held
- 322 recipes of 300 to 3000 drops, of which 187 had enough to be charted in stages. They had rings
  around one center, grids, rows, spirals and drops within drops, in up to 25 colors. Each was
  identical to a separate program that traces every point with the same formulas in 32-bit floats.
- So were 1280 recipes with up to 60 million points, on sheets from thin strips to 10 m, with tiny,
  huge and distant drops. None panicked, and none that took over a second was much slower than that
  tracing.
- The same file came from one to four cores, and from valgrind's processor, which has no AVX-512.
- About 2500 samples, on 13 sheets and at up to `--scale 400`, all rendered. Without `--scale`, a
  very thin strip is often bare: about a quarter of 3000 by 30 mm, and two thirds of 10000 by 10.
- A million typed drops, 300000 inks, and 10 m strips at 2400 dpi with `--smooth 4`.
- A full disk, and a failed sync or rename, partway through a save. Each exited with 3, and left the
  old image or the whole new one.
- Pipes that stall for 200 s, non-blocking ones, `nohup`, /dev/fd/3, and files named like the hidden
  one. A replaced image kept its permissions.
- During a render: editing the recipe, removing the hidden file, and putting a text file, a link or
  a folder at the image's name.
- Odd spellings of options, seeds, numbers and colors.
