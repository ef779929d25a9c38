# Reviews

## 2027-01-07, at e98ff09

No bug was found. Three things are left for the owner to decide, below.

**Tried**
- `--at`: about 35 odd or malformed entries, each beside the same text as `--from`; a second `--at`;
  clashes with the range; and 65,534 entries. On 300 random lists with ties, the table was the
  sorted list, the image matched it, and the thickest swatch had the colour that it has in a range.
- Colours: 1,900 coatings in both lights against slow/true_levels.c, given an exposure. They had
  single films on both sides of the fade to grey, indexes up to 200, angles up to 89.999°, and
  brightened films and stacks. All were within one level, once the model was sampled finely enough.
- Splitting a layer and adding an empty one, on 6,000 coatings with indexes up to a million, at
  critical and grazing angles. No channel moved by more than one level, and none panicked or was slow.
- Saving: links, a folder, a pipe, odd names, a full output, a file size limit, six runs at once on
  one file, and a kill while saving. The chart was always the old one or a whole new one.

**For the owner to decide**

1. **Should a huge exposure be refused for a stack, since its colour can be wrong without warning?**
   README.md names this gap, and one level is only promised at exposure 1. Here are two air gaps
   between prisms:

       --film 1 --layers 1.5:1000,1:1x --above 1.5 --below 1.5 --angle 60 --light transmitted

   | With | Light that gets through | Right colour | Shown |
   |-|-|-|-|
   | `--at 1000 --exposure 8e6` | 4e-8 | #e77600 | #e77700 |
   | `--at 1100 --exposure 5e7` | 6e-9 | #ef7800 | #f16f00 |
   | `--at 1500 --exposure 6e10` | 5e-12 | #f57300, bright orange | #2b0d00, nearly black |

   The right colours come from summing the cavity's resonances in closed form, which agrees with the
   program at seven gaps from 400 to 1,000 nm. NOTES.md only warns of light below 1e-16. Nothing went
   wrong below an exposure of ten million, so few users will meet this.

2. **Does rule 6 in NOTES.md need to hold at each wavelength for a single film?** It says that the
   two lights add up to 1 at every wavelength. For a single film that hasn't faded to grey, the two
   spectra that the program works out don't. Their sum runs from 0.94 to 1.03 for
   `--film 2.3 --at 8000`, and from 0.93 to 1.02 for `--film 1.33 --angle 85 --at 5000`. It evens
   out across the spectrum: both films' colours are within half a level in both lights, and no
   spectrum is ever printed. README.md called this sum tested, but the test only checks its average
   over all wavelengths, on films up to 400 nm.

3. **Should a chart's size still have no limit?** This was settled before, and is listed only
   because it can hurt. `--film 1.33 --size 80000` asks for over a terabyte. Stopped after 5 seconds,
   it left a hidden file of 1.3 GB, as README.md warns.

## 2027-01-07, at f05ba14

One small bug was found, in saving. No wrong colour was found. The three questions above are still
open.

**Bug: an interrupted run's hidden file is never removed, if another run was saving at the time.**

- Input, in an empty folder, with `main` as the built program:

      for i in 1 2; do timeout 1 main --film 1.33 --size 3000 --out c.ppm & done; wait
      main --film 1.33 --out c.ppm > /dev/null
      ls -lA

- Right answer: only c.ppm is left. README.md says of the hidden, unfinished file, "The next run
  with the same `--out` removes it", with no exception.
- What it did: `.c.ppm.2898c49af8d5155b-2.saving~`, of 150 MB, was still there after ten more runs,
  each of which exited with 0 and gave no warning. Three interrupted runs leave two such files.
  One interruption is enough: start a second run while the first is saving, stop the second with
  Ctrl-C, and let the first finish. That left a file in three tries out of three.
- The harm is only hidden disk space. The chart itself was whole, and the file of a run that was
  interrupted alone was always removed.

**Tried, with nothing found**
- A search that kept changing a coating to make its error larger, against slow/true_levels.c at
  exposure 1: about 48,000 single films and 20,000 stacks of up to 24 layers. All were within one
  level.
- The same search for a slow stack, over 5,800 coatings of up to 100 layers. The slowest took 0.23 s
  for both lights. A million steps took 7 s and 34 MB, which is within what README.md says.
- The automatic exposure, against a peak that was worked out separately, on 6,358 films. They
  included faint ones, anti-reflection coatings, Brewster's angle, and paths up to ten times that of
  the fade to grey. The worst error was 0.59 of a level.
- 600 ranges, up to the largest thickness that can be written, against exact fractions. Each image
  matched one that was drawn separately, byte for byte, with its outlines and background.
- 400 stacks of exactly 20,000 nm, which mixed fixed layers and multiples. Each was accepted, and
  was refused with 0.001 nm more in its last layer.
- About 170 odd command lines: infinities, NaN, -0, and huge, tiny or oddly written numbers for the
  indexes, angle, exposure and counts, as well as repeated, joined and shortened options.
- SIGINT, SIGTERM and SIGHUP while computing and saving, and the first two while printing; a slow
  reader; a closed standard output; a hard link; a file's mode; and names of 255 bytes or not in
  UTF-8.
