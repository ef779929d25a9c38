# Notes

## Open questions
1. May a few reflected colours change, so that rule 6 holds for every single film? A film that's
   almost a mirror can need about two levels in place of one, at the thicknesses that give it a line
   much narrower than a nanometre. That was found from about 89.85° for indexes up to 4, within
   0.00001° of a critical angle, and at other angles for far higher indexes. At exposure 1,
   `--film 2.4 --angle 89.99 --at 138.651` passes #140000, which is right, and reflects #fcffff,
   which should be #feffff. Finer sampling would mend it. But a single film's colours and speed
   were to stay as they are, so they have.
2. Is a few levels close enough for transmitted light at the largest exposures? At 10,000, most
   coatings are within one level, but not all. The filter that slow/accuracy.py makes from seed 233
   shows #5c00d0, and should be #5900ca. It's accepted, as the limit says.

## Rules that must always hold
1. I get exactly as many swatches as the steps that I asked for, or the thicknesses that I listed.
2. They run row by row from the thinnest film to the thickest, and match the table. That goes for a
   list too, in whatever order I write it.
3. The image opens: the width and height in its header match its pixels.
4. Every colour channel is a whole number from 0 to 255.
5. An index below one, or a range that ends before it starts, is refused and nothing is written.
6. No light is made or lost. At every wavelength, the reflected and the transmitted fractions are
   each from 0 to 1. For a stack, or a film that has faded to grey, they add up to 1 at every
   wavelength. For any other single film, the two colours at exposure 1 add up to white as linear
   light, allowing one level in each channel of each. A channel that's clamped in either is left
   out. (See open question 1.)
7. A swatch has the colour that the coating really takes in daylight. For a stack at exposure 1,
   with indexes up to 4, each channel is within one level of it.
8. The same coating has the same colour however I write it. At exposure 1, spelling out a repeat,
   splitting a layer in two, or adding a layer of no thickness moves no channel by more than one
   level.
9. An index below one in any layer is refused before anything is written.
10. Each thickness that I list is shown as many times as I list it, and no other is shown.
11. A listed thickness has exactly the colour that it has in a range, with the same other options.
12. Transmitted light with an exposure above 10,000 is refused before anything is written.
13. The program changes no file but the chart and its own unfinished copies of it, and never spoils
    another run's save. It may not list the chart's folder, even to free disk space.

## Other rules
- The light is unpolarised. Reflected light comes from the viewer's side, and transmitted light from
  the medium below. Either way, the angle is measured in the viewer's medium.
- Transmitted light is the fraction of the power that gets through. It isn't dimmed or brightened
  for unlike media.
- A range may have equal ends. It still gets a swatch for each step, and they're all alike.
- A single step shows the start of the range. Other steps are rounded to 0.001 nm.
- Past a path difference of 40 µm (a soap film 15 µm thick), a single film's fringes are averaged to
  a grey, in either light. A stack's never are.
- Past a critical angle, light is totally reflected, or tunnels through a layer if it's thin.
- A layer's index and thickness are written as for `--film` and `--from`, so `1e2` and `1.5000` are
  thicknesses. The list has no spaces, and its `x` is in lower case. A second `--layers` replaces
  the first.
- Each entry of `--at` is written as for `--from` too, and a second `--at` replaces the first.
- `--at` is refused beside `--from`, `--to` or `--steps`, even one that's given its default value.
  That refusal names `--at`, and so does that of an empty or malformed list.
- A stack of exactly 20,000 nm is accepted, even where the sum rounds to a hair above that.
- The automatic exposure doesn't depend on the range, so a thickness keeps its colour across charts.
- Where no light gets through, the swatch is black at every exposure that's accepted.
- A colour that sRGB can't show has each channel clamped.
- Swatches have a grey outline and are 8 pixels apart. The rest of a short last row is left empty.
- The image replaces any file of that name. It's saved first, and if that fails no table is printed.
- An index above a million, or a count or size above a billion, is refused so that nothing overflows.
- A chart's size has no other limit, so a slip of the finger can fill the disk or the memory.
- `--out` has to be a file or /dev/null. A pipe fails with exit code 1.
- Sending the table to the image's own file goes unchecked: `--out x > x` leaves just the image.
