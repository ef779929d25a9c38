# Notes

## Open questions
- **How bright should a swatch be?** The spec doesn't say. A soap film reflects 8% of the light at
  most, so its true colours are nearly black on a screen. By default the chart is brightened, as an
  eye adapts to a bubble against a dark ground. `--exposure 1` gives the true brightness.
- **May a range start and end at the same thickness?** The spec refuses only an end that comes
  before the start, so it may. It still gets a swatch for each step, and they're all alike.
- **Should a huge chart be refused?** The spec gives no limit, so it isn't, and a slip of the finger
  can fill the disk or the memory. `--size 8000` asks for an image of 11 GB, and 100 million steps
  need about 3.5 GB of memory. A limit would stop that, but would also refuse some charts that
  could be made.
- **Should `--out` take a pipe?** It has to be a file, or /dev/null, so that it's saved whole or not
  at all. `--out >(pnmtopng > soap.png)` fails with exit code 1. A pipe could be allowed, but
  standard output already has the table.
- **Should it refuse to put the image and the table in one file?** `--out x > x` exits with 0, and
  leaves just the image. To notice that, the program would need access to standard output's file.

## Rules that must always hold
1. I get exactly as many swatches as the steps that I asked for.
2. They run row by row from the thinnest film to the thickest, and match the table.
3. The image opens: the width and height in its header match its pixels.
4. Every colour channel is a whole number from 0 to 255.
5. An index below one, or a range that ends before it starts, is refused and nothing is written.
6. A film never reflects less than none of the light, or more than all of it.
7. A swatch has the colour that the film really takes in daylight.

## Other rules
- The light is unpolarised, and comes from the viewer's side. The angle is measured in that medium.
- A single step shows the start of the range. Other steps are rounded to 0.001 nm.
- Past a path difference of 40 µm (a soap film 15 µm thick), the fringes are averaged to a grey.
- Past a critical angle, light is totally reflected, or tunnels through the film if it's thin.
- The automatic exposure doesn't depend on the range, so a thickness keeps its colour across charts.
- A colour that sRGB can't show has each channel clamped.
- Swatches have a grey outline and are 8 pixels apart. The rest of a short last row is left empty.
- The image replaces any file of that name. It's saved first, and if that fails no table is printed.
- An index above a million, or a count or size above a billion, is refused so that nothing overflows.
