# Reviews

## 2027-01-07, of 429e72b

### Bugs, worst first
**1. An event that comes close twice can be dated at the wrong approach, weeks from its height.**
Change the sample's `conjunction 1` to `conjunction 5`, and run it with `--from 587 --years 1 --step 1440`.
Cinder and Veil stay within 5° for 53 days. The right entry is the one that `--step 1` gives:

    20 Embers 587      14:25  Conjunction of Cinder and Veil, 0.02° apart, 18° from Aurel (16 Embers 20:47 to 23 Frostgate 21:38)

The program, with or without `--plain`, writes one that's 29 days later:

     3 Frostgate 587   09:00  Conjunction of Cinder and Veil, 0.14° apart, 10° from Aurel (16 Embers 20:47 to 23 Frostgate 21:38)

A separate model gives 0.016° and 0.139° for those two minutes. The preface says that each entry is
dated at its height, and README.md that events which are found are timed to the minute. The warning
doesn't cover this, since the event is neither short nor two listed as one.

The unchanged sample does it with `--from 1057 --years 1 --step 1440`: 27 Deepwinter, and not 14. It's
rare at the default step. There I saw it only in generated skies, such as one with two moons of about
0.8 days and `conjunction 28`, where a height was 17 hours early, at 4.08° apart and not 2.68°.

**2. Two moons that stay exactly the threshold apart get 199,472 conjunctions in a century.**
Add a twin, one degree ahead of Sela on the same circle, to README.md's whole description, and run it
with no options:

    moon Twin
      orbits Ilmere
      radius 1790
      distance 388000
      period 27.8
      inclination 5
      phase 1

The gap never changes. So there's one conjunction, from "before this almanac to after this almanac",
as with `phase 0.999`, or else none, as with `phase 1.001`. SPEC.md and rule 4 want each event listed
once. The program, with or without `--plain`, lists about five a day, with beginnings and ends at which
nothing happens in the sky:

    1 Light 1  03:00  Conjunction of Sela and Twin, 1.00° apart, 179° from Aurel (01:22 to 03:03)
    1 Light 1  04:30  Conjunction of Sela and Twin, 1.00° apart, 178° from Aurel (04:15 to 05:46)

It takes an exact tie, but round numbers make one. `phase 5` with `conjunction 5` does the same, and so
do 2, 10 and 60.

### Known gaps, for the owner to decide
- **With `--at`, a conjunction's gap isn't the one that the place sees.** It's measured from the world's
  center, as README.md says, but the almanac doesn't. Of the 787 conjunctions from Greyford in the
  sample's century, 323 are over the preface's 1° as seen from there, at the minute that's listed.
  Marrow and Korrin, "0.24° apart" on 6 Harvest 484, look 2.04° apart.
- **A brief totality is listed as Partial, whatever the step.** From Greyford, 31 Long Gold 5233 reads
  "Partial … 99% hidden", and is Total with the finer minutes of `hours 1000`. That's one of 36 total
  eclipses in 5,000 years. Only README.md warns of it.
- **The default step misses 20 of the sample century's 1,554 eclipses,** all Partial or Penumbral. The
  almanac warns of that. But `--step 1` finds them in 0.01 s, so it could be the default.
- **`--at` is slow on a crowded sky.** A century of test/large.sh's 200 extra planets takes 38 s from
  Greyford, and 0.4 s without `--at`.

### What else I tried, with no bug found
- The ordinary search against `--plain`, byte for byte, on 6,314 generated skies with 60 million entries.
  They had realistic, round and extreme numbers, steps from 1 minute to 6e15, days of 1 to 1,000 hours,
  years near 1,000,000, `--at` and `--local`. None differed or panicked.
- A model written for this review, at every minute of 514 skies (17,480 entries), with and without `--at`
  and `--local`. Heights, first and last times, figures, directions and a place's kinds of solar eclipse
  all agreed. It didn't check the other kinds of eclipse.
- `--step 60` against `--step 1`, on 10,000 years of the sample. Every entry that both have is the same.
  For two slow outer planets, the heights differed by a minute in 1381, and by up to three near 900,000.
- Odd and very long names, odd numbers, CR LF, CR, a byte order mark, UTF-16, a file cut short or given
  twice, a link, a pipe, the almanac as its own input, and a full or closed output.
