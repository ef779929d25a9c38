# Notes

## Open questions
- **How bright should a swatch be?** The spec doesn't say. A soap film reflects 8% of the light at
  most, so its true colours are nearly black on a screen. By default the chart is brightened, as an
  eye adapts to a bubble against a dark ground. `--exposure 1` gives the true brightness.
- **May a range start and end at the same thickness?** The spec refuses only an end that comes
  before the start, so it may. It still gets a swatch for each step, and they're all alike.

## Rules that must always hold
1. I get exactly as many swatches as the steps that I asked for.
2. They run row by row from the thinnest film to the thickest, and match the table.
3. The image opens: the width and height in its header match its pixels.
4. Every colour channel is a whole number from 0 to 255.
5. An index below one, or a range that ends before it starts, is refused and nothing is written.
6. A film never reflects less than none of the light, or more than all of it.
7. A swatch has the colour that the film really takes in daylight.
