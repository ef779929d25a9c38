# Reviews

## 2027-01-07, at e98ff09

No bug was found. Three things are left for the owner to decide, below.

**Tried**
- `--at`: about 35 odd or malformed entries, each beside the same text as `--from`; a second `--at`;
  clashes with the range; and 65,534 entries. On 300 random lists with ties, the table was the
  sorted list, the image matched it, and the thickest swatch had the colour that it has in a range.
- Colours: 1,900 coatings in both lights against slow/true_levels.c, given an exposure. They had
  single films on both sides of the fade to grey, indexes up to 200, angles up to 89.999°, and
  brightened films and stacks. All were within one level, once the model was sampled finely enough.
- Splitting a layer and adding an empty one, on 6,000 coatings with indexes up to a million, at
  critical and grazing angles. No channel moved by more than one level, and none panicked or was slow.
- Saving: links, a folder, a pipe, odd names, a full output, a file size limit, six runs at once on
  one file, and a kill while saving. The chart was always the old one or a whole new one.

**For the owner to decide**

1. **Should a huge exposure be refused for a stack, since its colour can be wrong without warning?**
   README.md names this gap, and one level is only promised at exposure 1. Here are two air gaps
   between prisms:

       --film 1 --layers 1.5:1000,1:1x --above 1.5 --below 1.5 --angle 60 --light transmitted

   | With | Light that gets through | Right colour | Shown |
   |-|-|-|-|
   | `--at 1000 --exposure 8e6` | 4e-8 | #e77600 | #e77700 |
   | `--at 1100 --exposure 5e7` | 6e-9 | #ef7800 | #f16f00 |
   | `--at 1500 --exposure 6e10` | 5e-12 | #f57300, bright orange | #2b0d00, nearly black |

   The right colours come from summing the cavity's resonances in closed form, which agrees with the
   program at seven gaps from 400 to 1,000 nm. NOTES.md only warns of light below 1e-16. Nothing went
   wrong below an exposure of ten million, so few users will meet this.

2. **Does rule 6 in NOTES.md need to hold at each wavelength for a single film?** It says that the
   two lights add up to 1 at every wavelength. For a single film that hasn't faded to grey, the two
   spectra that the program works out don't. Their sum runs from 0.94 to 1.03 for
   `--film 2.3 --at 8000`, and from 0.93 to 1.02 for `--film 1.33 --angle 85 --at 5000`. It evens
   out across the spectrum: both films' colours are within half a level in both lights, and no
   spectrum is ever printed. README.md called this sum tested, but the test only checks its average
   over all wavelengths, on films up to 400 nm.

3. **Should a chart's size still have no limit?** This was settled before, and is listed only
   because it can hurt. `--film 1.33 --size 80000` asks for over a terabyte. Stopped after 5 seconds,
   it left a hidden file of 1.3 GB, as README.md warns.
