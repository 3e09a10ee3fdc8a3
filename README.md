# Almanac for Invented Skies

This command is for a fantasy author who needs to know when both moons will be full, or whether an
eclipse could fall on the day of a battle. You describe a sun, its planets and moons, and your calendar.
It then writes a dated almanac of the eclipses, conjunctions and double full moons that are seen from
your home world.

## Writing an almanac
Build the command, and run it on the sample sky. In these examples, `...` stands for lines left out.

    $ stet build -o tmp/almanac
    $ tmp/almanac skies/ilmere.sky
    The Almanac of Ilmere, for the years 401 to 500 AF
    ...
    Year 401 AF
       6 Deepwinter 401  17:28  Partial eclipse of Aurel by Sela (16:17 to 18:39)
      21 Deepwinter 401  05:04  Total eclipse of Sela (02:14 to 07:53)
    ...
       5 Thaw 401        02:30  Double full moon, Sela 99.9% and Korrin 99.6% lit (4 Thaw 20:49 to 5 Thaw 08:18)
      18 Thaw 401        14:36  Conjunction of Marrow and Sela, 0.51° apart, 33° from Aurel (12:48 to 16:24)
    ...

Each entry is dated at its event's **height**, which is its greatest minute, and then says when the event
begins and ends. An eclipse is named for what it is at its height, so an Annular one can be total for
part of its time.

The sky is checked once an hour, and **an event that's shorter than that may be missed.** This checks
every minute of one year for eclipses:

    $ tmp/almanac skies/ilmere.sky --from 401 --years 1 --only eclipses --step 1
    ...
      34 Long Gold 401   19:38  Total eclipse of Aurel by Sela (17:17 to 22:00)
    ...

| Option | What it does |
|-|-|
| `--from YEAR`, `--years N` | These choose the years. The default is 100 years from the description's epoch. |
| `--step MINUTES` | This is how often the sky is checked, and is 60 by default. Events that are found are timed to the minute. |
| `--only KIND` | This lists just `eclipses`, `full-moons` or `conjunctions`. |
| `--at PLACE` | This lists just what's seen from one of the description's places. |
| `--local` | This gives every date and time on that place's own clock, and needs `--at`. |
| `--plain` | This searches one date at a time. It's slower, and writes the same almanac. |

The file may be `-`, for standard input. The exit code is 1 if the description is refused, 2 for a
bad option, an unknown place or a file that can't be read, and 3 if the almanac couldn't be written.
A closed pipe, as with `| head`, ends it quietly with 141.

## Describing a sky
A description is a text file of sections. This is a whole one, and skies/ilmere.sky is a larger one.
Sections may come in any order, indentation doesn't matter, and `#` starts a comment. Names may have
spaces. If there's a mistake, the command says what it is and writes no almanac.

    $ cat skies/one-moon.sky
    almanac
      home Ilmere
    calendar
      month Light 182
      month Dark 182
    sun Aurel
      radius 696000
    planet Ilmere
      radius 6500
      distance 1 au
      period 364
    moon Sela
      orbits Ilmere
      radius 1790
      distance 388000
      period 27.8
      inclination 5

| Section | Line | Meaning | Default |
|-|-|-|-|
| `almanac` | `home` | The planet that the sky is seen from | |
| | `epoch` | The year at whose first midnight each `phase` applies | 1 |
| | `conjunction` | How close two bodies have to come, from 0.001 to 90 degrees | 1 |
| | `full` | How much of a full moon is lit, from 50 to 100 percent | 99 |
| | `tilt` | How far the home world's axis leans, from 0 to 90 degrees | 0 |
| | `midsummer` | The north's midsummer day in the epoch year, as in `midsummer 23 Highsun`. A tilt above 0 needs it. | none |
| `calendar` | `month` | A name and its days. Give one line for each month, in order. | |
| | `hours` | The hours in a day, each of 60 minutes | 24 |
| | `leap` | `leap Thaw every 4` adds a day to Thaw in years 4, 8, 12 … | none |
| | `era` | What to write after a year | none |
| `sun`, `planet`, `moon` | `radius` | In km, or followed by `au` | |
| `planet`, `moon` | `distance` | Half the orbit's long axis, in km or `au` | |
| | `period` | The days of your calendar that one orbit takes, against the stars. A moon's month, from full to full, differs a little. | |
| | `eccentricity` | From 0, a circle, to 0.99. More is refused as too elongated. | 0 |
| | `inclination` | The orbit's tilt from the fixed plane, from 0 to 180 degrees. Over 90, it runs backward. | 0 |
| | `node` | The longitude at which the orbit crosses that plane going north, in degrees | 0 |
| | `periapsis` | The degrees from there to the closest approach | 0 |
| | `phase` | How far the body is past its closest approach at the epoch, where 360 is a whole period | 0 |
| `moon` | `orbits` | Its planet | |
| `place` | `latitude` | From -89.9 to 89.9 degrees, north positive | |
| | `longitude` | From -180 to 180 degrees, east positive | 0 |

Every `inclination` is measured from one fixed plane, and not from the home world's orbit. If neither a
moon nor the home world has any, the moon makes eclipses every month. Once the home world is inclined,
that moon may make far fewer.

## The sky from a place
A description can have any number of places, and the sample has one named Greyford. With `--at`, the
almanac keeps just the part of each event that's seen from there, and says where to look:

    $ tmp/almanac skies/ilmere.sky --years 1 --at Greyford
    ...
      21 Deepwinter 401  05:04  Total eclipse of Sela, 16° up in the W (02:14 to 06:46)
    ...
      19 Seedfall 401    04:02  Total eclipse of Korrin, 0° up in the SW (03:05 to 04:02)
    ...

To add a place, give it a section, with a name that no other place or body has. This makes a copy of the
sample with a place in the far north. From there, part of the sun is hidden late in the year:

    $ printf 'place Cold Harbor\nlatitude 67\nlongitude -83\n' | cat skies/ilmere.sky - > tmp/north.sky
    $ tmp/almanac tmp/north.sky --years 1 --at 'Cold Harbor'
    ...
      21 Deepwinter 401  05:04  Total eclipse of Sela, 38° up in the S (02:14 to 07:53)
    ...
      20 Embers 401      17:44  Partial eclipse of Aurel by Korrin, 13% hidden, 9° up in the S (17:28 to 18:01)
    ...

**All of those times are on the clock of longitude 0,** wherever the place is. With `--local`, the entries
are the same ones in the same order, but their dates and times are on the place's own clock:

    $ tmp/almanac tmp/north.sky --years 1 --at 'Cold Harbor' --local
    ...
    Each is just the part that's seen from Cold Harbor. Times are local, 5:32 behind longitude 0.
    ...
      20 Deepwinter 401  23:32  Total eclipse of Sela, 38° up in the S (20 Deepwinter 20:42 to 21 Deepwinter 02:21)
    ...

## How far you can trust it
Some of the program is proved for every input, and the rest is only tested. In short:
- It's **proved** that the dates which are worked out exist in your calendar, and name the right minute.
- It's **proved** that `--plain` finds whatever is happening at a step, in exactly one event, and makes up
  nothing. That takes the program's own geometry as right.
- It's **checked on every call** that the solutions of Kepler's equation behind the almanac are within
  1e-12 radians.
- It's **only tested** that the ordinary, fast search writes the same almanac as `--plain`, that the
  geometry matches a textbook's, and that your description is read and the entries are worded correctly.

The last section has the full list. The sections before it have details and limits that few will need.

## Details and limits
### What counts as seen
`--at` works with every other option. It takes the events that the almanac finds without it, and
lists those that have a seen minute. Every minute of an event counts, whatever the step, though an
event that's shorter than the step may still not be found. A body is up if its center, viewed from
the place, is above the horizon. A minute is seen if the event is happening and:

| Event | Condition |
|-|-|
| Eclipse of the sun | The sun is up, and the moon's disk overlaps it, viewed from the place. |
| Eclipse of a moon, or double full moon | Each moon that's named is up. |
| Conjunction | Both bodies are up, and the sun's center is at least 6° below the horizon. Two of the home world's moons need no darkness. |

An entry runs from its first seen minute to its last, even across several nights. Its height is its
greatest seen minute, or the earliest of those that tie, as all of a steady conjunction's do. Its date,
order, kind and figures are that minute's. It says where to look then for the first body that it names,
to the nearest degree and the nearest of eight compass points. It says "before this almanac" or "after
this almanac" only if it's seen in both the almanac's outermost minute and the one beyond.

An eclipse of the sun is greatest when the two centers are closest, viewed from the place. It's Total
if the sun is then covered, Annular if the moon is wholly inside it, and otherwise Partial. What's
hidden is a part of the sun's area, rounded down, taking the disks as flat. **Totality can fall between
two minutes,** and the eclipse is then listed as Partial. So can a brief ring. Other events keep their
measures, kinds and figures from the world's center. So a conjunction can look wider or narrower from
the place than its entry says, and the preface warns of that.

The world is a ball with a fixed axis, and no refraction. North is the side from which its orbit runs
counterclockwise. The north pole leans by `tilt` straight toward the sun at the midnight that begins
`midsummer` in the epoch year, and the world turns evenly eastward, the way it orbits. The calendar's
clock is mean solar time at longitude 0: the mean sun runs along the equator, as far from the equinox
as the sun's mean longitude, and crosses longitude 0 at midday.

### A place's own clock
A place's clock is ahead of longitude 0's by longitude / 360 of a day, to the nearest minute, with a
half going away from zero. So 180 is half a day ahead, and -180 is half a day behind.

The place uses the same calendar, and its days begin at its own midnight. Each entry goes under its
local year, which can be the one before or after those in the title, since the almanac still covers
longitude 0's years. "Before this almanac", "after this almanac", `epoch` and `midsummer` go by
longitude 0's clock too. A calendar has no year 0, so west of longitude 0, the first hours of an almanac
of year 1 are written like this:

    $ printf 'place Camp\nlatitude 0\nlongitude -30\n' | cat skies/one-moon.sky - > tmp/camp.sky
    $ tmp/almanac tmp/camp.sky --years 1 --at Camp --local
    ...
    Before year 1
      day before year 1  22:00  Total eclipse of Sela, 60° up in the E (before this almanac to 1 Light 1 00:59)
    ...

### An event's height
An entry is dated at its event's greatest minute, however many peaks it has, as long as the event grows
for two steps up to that minute and shrinks for two steps after, or as far as the event goes. A peak
that's narrower than that can lose to a lesser one, and a shorter `--step` finds it. If bodies move so
slowly that rounding hides the change from one minute to the next, then rounding decides the height.

A conjunction is **steady** if its gap changes by no more than the allowance below. It's dated at its
first minute in the almanac, or with `--at`, its first seen minute. The gap is compared at each step,
and at the beginning, the end and the peak beside the best step. With `--at`, it's compared in every
minute of the event, seen or not.

### The allowance for rounding
A gap that equals the `conjunction` threshold is within it. Since the arithmetic rounds, so is one
that's up to **0.00000001°** (1e-8) wider. So two moons that stay exactly the threshold apart have one
conjunction. Now and then, the allowance also adds a minute to an ordinary one. It has these limits:
- Rounding grows with the time from the epoch. The allowance is enough while neither body has made over
  30,000 orbits, which is 2,300 years for a moon of 28 days. Well beyond that, a gap that stays at the
  threshold can be listed many times, and one that never changes can be dated at any minute. An `epoch`
  near the years that you want avoids that.
- Gaps are compared by their cosines, which are coarse near 0°. So a narrow gap can change by a little
  more and still be steady: by twice the allowance at 0.001°, and by up to 0.000005° at 0°.
- A gap that stays at the allowance's own edge, as with `phase 1.00000001`, can be listed many times too.
- A double full moon gets no allowance. So two moons that stay exactly as lit as `full` asks, which
  takes periods of exactly a year, can be listed many times.

### Lines that are refused
Two lines that are run together are refused. That's any line that can be cut, between words, into a
whole line and a remainder that begins with one of that section's own keywords and ends in a number,
such as `era AF hours 30` or `moon Sela inclination 5`. A line is whole if it has the names and numbers
that it needs, even if they're out of range. Keywords are lowercase, and are those in the second column
of the table in "Describing a sky". So `month Second month 182` and `era of the long hours` are accepted,
and a capital gets any other name past the rule, as in `era of Hours 30`.

A no-break space, which pasted text often has, doesn't part words. So a line that's indented with one is
refused, with a message that its section can't have that keyword. Use ordinary spaces or tabs.

### Speed
| The sample, checked hourly | Time | Memory |
|-|-|-|
| A century | 0.004 s, or 1.1 s with `--plain` | 4 MB |
| 10,000 years, on four cores with AVX-512 | 0.06 s | 9 MB |
| The same with only AVX2 | 0.07 s | 9 MB |
| The same on one core | 0.18 s | 4 MB |
| 150,000 years | 0.7 s | 11 MB |

From Greyford, on four cores, a century takes 0.02 s, or 1.3 s with `--plain`, and 10,000 years take 2 s.
`--local` adds nothing to that.

The shortcuts help little or not at all if the step is longer than the orbits, if two bodies stay
together forever, or if a planet is in the very same place as the home world. A wide `conjunction` is
slower too, since more events have several peaks: at 90°, a century of the sample takes 0.1 s.

With `--at`, the time grows with how long the events last. Two bodies that stay together for a whole
century add about a second, and **a crowded sky is slow.** With 200 more planets, as in test/large.sh, a
century of the sample takes about 40 s from Greyford on four cores, and under 1 s without `--at`.

## How it works
The almanac is what you'd get by checking every step, as `--plain` does, but most of that work can
be ruled out or done more cheaply:
1. The timeline is cut into spans, which the cores share. Each span's events are written as soon as
   those before them have been (src/spans.stet, src/pages.stet). The few that cross from one span to
   the next are found first, and each span searches only between them (src/crossings.stet).
2. A rough sketch of the sky, every week or so, rules out the steps at which two bodies can't be in
   line (src/sieve.stet).
3. Near the steps that are left, one solution of Kepler's equation gives a Taylor series for the
   hours around it (src/forecast.stet). A moon's pass is timed from a checked guess (src/passes.stet),
   and anything else by the plain search's own bisection (src/fast_search.stet, src/timing.stet).
   If an event's steps may rise more than once, they're all measured, to find each peak
   (src/fast_heights.stet). src/heights.stet says how a height is chosen from those.

Each of those shortcuts comes with a limit on its error, and any call that's closer than that is
made with the plain arithmetic. Kepler's equation is solved by Newton steps, to within 1e-12 radians,
for 64 dates at once. Sine and cosine are polynomials, so those loops and the geometry after them
become vector instructions. The sketch solves it more loosely, and counts that in its error.

With `--at`, every minute of each event is then worked out in full, 64 at once (src/fast_sighting.stet),
or one at a time with `--plain` (src/sighting.stet).

To read the code, start at src/main.stet, and follow `--plain` through src/events.stet. A module's tests
are beside it, and the scripts in test/ run the built command. `stet prove --thorough` checks the proofs,
and `stet test --thorough --scripts` runs all of the tests.

## What's proved, checked and tested
The proofs stop at three places, and what lies beyond them is only tested:
- **The sky.** Whether an event is happening, a body is up, the sky is dark, or the sun is overlapped or
  covered is what the program's own arithmetic says. It isn't proved to match the real geometry. Nor is
  it proved that the allowance for rounding is enough, or is rightly turned from degrees into a cosine.
- **Your description.** The proofs take the orbits, the calendar and a place's clock as they were read.
- **The printed page.** The proofs are about the list of events and their dates. They don't cover
  printing each entry once and in order, or its wording, kind, figures and direction, except as below.

**Proved for every run:**
- Each entry's dates exist in your calendar, and name the right minute on the clock that they were
  worked out for. A time on the day before year 1 has no date, and names the right minute too. Choosing
  the right clock for `--local` is only tested.
- The steps include the first and last minutes, and anything that lasts a whole step has one in it.
- Each moon's eclipses and each pair of bodies are looked for exactly once, if they can be listed at
  all and `--only` allows them.
- No conjunction is happening while either body's center is inside the home world.
- The percentage of the sun that's hidden is from 0 to 100, and is 100 just when the sun is covered.
- `midsummer` is turned into that day's first minute, or into none if the year has no such day.
- Solving Kepler's equation for many dates at once gives exactly the answers of solving it for one at a
  time, wherever both give one. That leaves out the quicker solver that the shortcuts use.

**Proved with `--plain`:**
- Whatever is happening at a step is in exactly one event, and every event has such a step.
- An event is happening at its beginning, height and end, though it may pause between two steps. It
  isn't happening in the minute before or after, unless it says that the almanac cuts it off.
- An event's height is as great as its greatest minute, however many peaks it has, if it grows with
  every minute for two steps up to that one and shrinks with every minute for two after, or as far as
  the event goes. The one exception is a conjunction that's dated at its first minute, whose gap then is
  within the allowance of the narrowest at any step. If it has just one peak, it's within the allowance
  of that too.
- A conjunction whose gap changes by no more than the allowance is dated at its first minute.
- The events are in the order of their heights. The order of those that tie is only tested.
- With `--at`, a minute counts as seen exactly when the table in "What counts as seen" says so.
- With `--at`, each of those events that has a seen minute gets one entry, and no other does. It runs
  from the first seen minute to the last, and its height is the earliest of the greatest, or the first
  if it's a steady conjunction. It says that the almanac cuts it off just if the event is cut off,
  and is seen on both sides of the cut. The entries are in the order of their own heights.

**Proved without `--plain`:**
- Two entries for the same thing, such as one moon's eclipses, never overlap or touch. That's the proved
  part of "each event is listed once". That no event is split in two, with a gap, is only tested.
- The entries are in the order of their heights, and sorting loses none.
- Each entry's beginning, height and end are in that order.
- Cutting the search into pieces loses no step that it was given. That it's given the right steps is
  only tested.

So without `--plain`, it isn't proved that every event is found, that its minutes are right, or that
`--at` leaves out nothing that's seen. That's tested, below.

**Checked on every call,** so that the program stops rather than go on:
- Each solution of Kepler's equation is within the tolerance, by the program's own sine. It's proved to
  be within it by the true sine too, if the angle is in range and the program's sine is as accurate as
  it's tested to be. The rough sketch's solutions aren't checked, since they only rule dates out.
- Without `--plain`, the steps at which something happens are gathered in order. The proof that entries
  never overlap needs that.
- With `--at`, each entry is seen at all three of its times, with or without `--plain`.
- No orbit has an eccentricity over 0.99.

**Only tested:**
- The polynomials are within 2e-15 of the true sine and cosine, and Newton's method converges for
  every orbit that's allowed.
- The fast search finds exactly the plain one's events, and writes the same bytes, on generated
  skies and the sample. The limits on its shortcuts' errors are argued in the comments, and tested,
  also at dates so late that rounding is most of the error. A few small allowances are hidden by
  larger ones beside them, so no test would miss them.
- Those events are the ones that a separately written textbook model gives, each once.
- Both searches date an event that has several peaks at the minute that looking at every minute gives,
  within the limit of two steps.
- Two moons that stay exactly the threshold apart have one conjunction, at any threshold and for 30,000
  orbits. Two that stay 2e-8° wider have none. Any fixed gap is dated at its first minute, or its first
  seen one, and a gap that changes by a fifth more than the allowance keeps its height.
- With `--at`, the two searches write the same bytes too. The entries, their minutes and where to look
  are the textbook model's, at any tilt and place, and the hidden area is what adding up strips gives.
- With `--local`, the two searches write the same bytes, and the almanac is what converting each entry
  by hand gives, with its heading and brackets. A place's offset is rounded as exact arithmetic says.
- The kinds of eclipse are what people on the eclipsed world would see, for suns and moons of very
  different sizes.
- The refusals and their explanations, and the warning about short events. No two lines of a section
  can be run together without a refusal, and nor can a line and the next heading.
