# Notes

## Open questions
None so far.

## Rules that must always hold
1. My image is identical to the one I'd get by tracing each pixel alone with the same formulas.
2. Before edge smoothing, every pixel is one of my recipe's inks or the color of my paper.
3. A stroke that moves no distance changes nothing.
4. Ink ends up where my drops and strokes would have carried it: tracing backward undoes each one.
5. The same seed always gives me the same sample recipe, and I can always render it.
6. I get a whole image that prints at my sheet's size, or I'm told why not and lose no file.
