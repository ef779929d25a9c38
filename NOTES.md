# Notes

## Rules that must always hold
1. I get exactly the swatches that I asked for: one for each step of a range, or one for each entry
   of a list, repeats included, and no others.
2. They run row by row from the thinnest film to the thickest, and match the table. That goes for a
   list too, in whatever order I write it.
3. The image opens: the width and height in its header match its pixels, and every colour channel is
   a whole number from 0 to 255.
4. A request is refused before anything is written if any index is below one, in the film, a layer
   or a medium, if its range ends before it starts, or if it gives transmitted light an exposure
   above 10,000.
5. A swatch has the colour that the coating really takes in daylight. For a stack at exposure 1,
   with indexes up to 4, each channel is within one level of it. For transmitted light near an
   exposure of 10,000, a few levels is close enough.
6. No light is made or lost. At every wavelength, the reflected and the transmitted fractions are
   each from 0 to 1. For a stack, or a film that has faded to grey, they add up to 1 at every
   wavelength. For any other single film, the two colours at exposure 1 add up to white as linear
   light, allowing one level in each channel of each. A channel that's clamped in either is left
   out.
7. With the same other options, a thickness has exactly the same colour in every range and list,
   even at the automatic exposure.
8. The same coating has the same colour however I write it. At exposure 1, spelling out a repeat,
   splitting a layer in two, or adding a layer of no thickness moves no channel by more than one
   level.
9. The program changes no file but the chart and its own unfinished copies of it, and never spoils
   another run's save. It may not list the chart's folder, even to free disk space.

**The limit of rules 6 and 8.** A single film that's almost a mirror may be about two levels out in
reflected light, at the thicknesses that give it a line much narrower than a nanometre. That has
been found from about 89.85° for indexes up to 4, within 0.00001° of a critical angle, and at other
angles for far higher indexes. At exposure 1, `--film 2.4 --angle 89.99 --at 138.651` gives #fcffff,
and the true #feffff with `--layers 1:0`.

## Other rules
- The light is unpolarised. Reflected light comes from the viewer's side, and transmitted light from
  the medium below. Either way, the angle is measured in the viewer's medium.
- Transmitted light is the fraction of the power that gets through. It isn't dimmed or brightened
  for unlike media.
- A single film fades to grey, in either light, past a path difference of 40 µm. That's a soap film
  15 µm thick.
- Past a critical angle, light is totally reflected, or tunnels through a layer if it's thin.
- A colour that sRGB can't show has each channel clamped.
- A range may have equal ends, and then its swatches are all alike.
- The numbers in `--layers` and `--at` are written as for `--film` and `--from`, so `1e2` and
  `1.5000` are thicknesses. Neither list has spaces, and a layer's `x` is in lower case.
- A second `--layers` or `--at` replaces the first.
- `--at` is refused beside `--from`, `--to` or `--steps` even if that's given its default value.
  The refusal names `--at`, and so does that of an empty or malformed list.
- A stack of exactly 20,000 nm is accepted, even where the sum rounds to a hair above that.
- An index above a million, or a count or size above a billion, is refused so that nothing
  overflows. A chart's size has no other limit, so a slip of the finger can fill the disk or the
  memory.
- Swatches have a grey outline and are 8 pixels apart. The rest of a short last row is left empty.
- `--out` has to be a file or /dev/null. A pipe fails with exit code 1.
- Sending the table to the image's own file goes unchecked: `--out x > x` leaves just the image.
