# Reviews

## 2027-01-07, of 429e72b

### Bugs, worst first
**1. An event that comes close twice can be dated at the wrong approach, weeks from its height.**
Change the sample's `conjunction 1` to `conjunction 5`, and run it with `--from 587 --years 1 --step 1440`.
Cinder and Veil stay within 5° for 53 days. The right entry is the one that `--step 1` gives:

    20 Embers 587      14:25  Conjunction of Cinder and Veil, 0.02° apart, 18° from Aurel (16 Embers 20:47 to 23 Frostgate 21:38)

The program, with or without `--plain`, writes one that's 29 days later:

     3 Frostgate 587   09:00  Conjunction of Cinder and Veil, 0.14° apart, 10° from Aurel (16 Embers 20:47 to 23 Frostgate 21:38)

A separate model gives 0.016° and 0.139° for those two minutes. The preface says that each entry is
dated at its height, and README.md that events which are found are timed to the minute. The warning
doesn't cover this, since the event is neither short nor two listed as one.

The unchanged sample does it with `--from 1057 --years 1 --step 1440`: 27 Deepwinter, and not 14. It's
rare at the default step. There I saw it only in generated skies, such as one with two moons of about
0.8 days and `conjunction 28`, where a height was 17 hours early, at 4.08° apart and not 2.68°.

**2. Two moons that stay exactly the threshold apart get 199,472 conjunctions in a century.**
Add a twin, one degree ahead of Sela on the same circle, to README.md's whole description, and run it
with no options:

    moon Twin
      orbits Ilmere
      radius 1790
      distance 388000
      period 27.8
      inclination 5
      phase 1

The gap never changes. So there's one conjunction, from "before this almanac to after this almanac",
as with `phase 0.999`, or else none, as with `phase 1.001`. SPEC.md and rule 4 want each event listed
once. The program, with or without `--plain`, lists about five a day, with beginnings and ends at which
nothing happens in the sky:

    1 Light 1  03:00  Conjunction of Sela and Twin, 1.00° apart, 179° from Aurel (01:22 to 03:03)
    1 Light 1  04:30  Conjunction of Sela and Twin, 1.00° apart, 178° from Aurel (04:15 to 05:46)

It takes an exact tie, but round numbers make one. `phase 5` with `conjunction 5` does the same, and so
do 2, 10 and 60.

### Known gaps, for the owner to decide
- **With `--at`, a conjunction's gap isn't the one that the place sees.** It's measured from the world's
  center, as README.md says, but the almanac doesn't. Of the 787 conjunctions from Greyford in the
  sample's century, 323 are over the preface's 1° as seen from there, at the minute that's listed.
  Marrow and Korrin, "0.24° apart" on 6 Harvest 484, look 2.04° apart.
- **A brief totality is listed as Partial, whatever the step.** From Greyford, 31 Long Gold 5233 reads
  "Partial … 99% hidden", and is Total with the finer minutes of `hours 1000`. That's one of 36 total
  eclipses in 5,000 years. Only README.md warns of it.
- **The default step misses 20 of the sample century's 1,554 eclipses,** all Partial or Penumbral. The
  almanac warns of that. But `--step 1` finds them in 0.01 s, so it could be the default.
- **`--at` is slow on a crowded sky.** A century of test/large.sh's 200 extra planets takes 38 s from
  Greyford, and 0.4 s without `--at`.

### What else I tried, with no bug found
- The ordinary search against `--plain`, byte for byte, on 6,314 generated skies with 60 million entries.
  They had realistic, round and extreme numbers, steps from 1 minute to 6e15, days of 1 to 1,000 hours,
  years near 1,000,000, `--at` and `--local`. None differed or panicked.
- A model written for this review, at every minute of 514 skies (17,480 entries), with and without `--at`
  and `--local`. Heights, first and last times, figures, directions and a place's kinds of solar eclipse
  all agreed. It didn't check the other kinds of eclipse.
- `--step 60` against `--step 1`, on 10,000 years of the sample. Every entry that both have is the same.
  For two slow outer planets, the heights differed by a minute in 1381, and by up to three near 900,000.
- Odd and very long names, odd numbers, CR LF, CR, a byte order mark, UTF-16, a file cut short or given
  twice, a link, a pipe, the almanac as its own input, and a full or closed output.

## 2027-01-07, a second look, of 04bae9b

The code is the same as in the review above, so its two bugs still stand. I found one more, a small one.

### Bug
**With `--at`, a conjunction whose gap never changes is dated at an arbitrary minute, decades late.**
Take the twin in bug 2 above, but with `phase 0.9`, so that it's well inside the threshold. Add this
place, and run with `--at X --only conjunctions`:

    place X
      latitude 40

The gap is always 0.9°, so every seen minute ties. README.md says that the height is then the earliest,
which is 1 Light 1 at 00:00, when both moons are full and up. The program, with or without `--plain`,
writes this, under Year 79:

    90 Light 79  11:52  Conjunction of Sela and Twin, 0.90° apart, 83° from Aurel, 5° up in the W (before this almanac to 182 Dark 100 14:17)

With `--years 10` it's on 101 Dark 10. README.md warns that rounding can move a height "by minutes",
and says that with `--at` it's "always the earliest of the greatest".

### More on bug 1 above
At the default step, 40 of 5,363 generated centuries had a conjunction whose height was over an hour
from the one that `--step 1` gives, with another gap. It doesn't take a wide threshold: I saw it twice
with `conjunction 1`, for two moons. One was two hours late, at 0.38° apart and not 0.25°.

### Gaps, for the owner to decide
- **With `--local`, a year's almanac leaves out some hours of the local year, and doesn't say so.** Add
  a place X at latitude 35, longitude 150 to the sample. `--at X --local --from 490 --years 1` lacks the
  conjunction of Old King and Korrin on 1 Deepwinter 490 at 01:38, which ends the almanac of 489. The
  ticket asks for that, but an author who checks New Year's night finds nothing.
- **An eclipse that's total for an hour can be listed as Annular,** since it's named at its height. Give
  the sample's Korrin `radius 900` and `eccentricity 0.5`. "37 Embers 414 03:11 Annular" is total
  somewhere on Ilmere for 67 minutes, just before that. Only NOTES.md says so. I saw no such entry in
  1,000 years of the unchanged sample.
- **`inclination` isn't measured from the home world's orbit, and README.md doesn't say from what.** It
  says that a moon with no tilt makes eclipses every month. In its whole description, an untilted Sela
  makes 2,419 in a century, but only 331 once Ilmere has `inclination 7`.
- **Two lines that are run together can be taken as a name,** despite rule 7. In the sample,
  `month Thaw 45 month Seedfall 46` makes one month, and a year that's 45 days short. `era AF hours 30`
  keeps a day of 24 hours. The only sign is the odd name in the almanac.
- **A no-break space, as in pasted text, is refused with a baffling message,** though "indentation doesn't
  matter". Indenting with it gives "the almanac can't have `  home`. It can have: home, …".

### What else I tried, with no bug found
- The kinds of eclipse without `--at`, which the last review left out. A model of what observers around
  the eclipsed body see agreed at the heights of 112,995 eclipses: 1,000 years of the sample, and 2,335
  skies with dwarf and giant suns, and moons larger than the home world. In 300 years of the sample, none
  of 168 places saw a deeper kind than the whole almanac gave.
- The program against itself on those 5,363 centuries, with 147 million entries. The three kinds of
  `--only` add up to the whole, and the default step misses nothing that lasts an hour at `--step 1`.
  A shorter range of years gives the same entries, but for four brief events in its last minute.
- The same bytes with `STET_CORES` from 1 to 64, without AVX-512 (under valgrind), through a non-blocking
  pipe, and after being stopped and continued. A reader that stalls doesn't make memory grow.
- Time and memory. A million years of the sample take 11 s and under 15 MB. Comets, a counter-Earth, a
  skimming, stationary or giant moon, fixed stars, 100 moons and 500 asteroids each take under 3 s for a
  century with no options. Only the known gap was slow: `--at` took 30 s on the asteroids.
- 1,500 pairs of very slow planets near the threshold. `--step 1` split none of their conjunctions.
- Repeated and malformed options, numbers with units or separators, and months named like keywords.
