// The command with --local. Generated almanacs are converted by hand in local_time.tests.
import server/scenarios { run_command }
import ./examples { bare_world, camp, home_moon, inner_ilmere, oth }
import ./main { after_preface, with_tool, year_from }

test "a whole almanac on a place's own clock" with scenarios {
  expected = """
    The Almanac of Ilmere, seen from Cold Harbor, for the year 401 AF (eclipses only)

    Warning: the time step is 60 minutes. Events shorter than that may be missed,
    and two of a kind with a shorter gap between them may be listed as one.

    Each entry is dated at its height, and then says when it begins and ends.
    Each is just the part that's seen from Cold Harbor. Times are local, 5:32 behind longitude 0.
    A full moon is at least 99% lit, and a conjunction is within 1°.
    Gaps are measured from Ilmere's center, and can look wider or narrower from Cold Harbor.
    Kepler's equation is solved to within 1e-12 radians.

    Year 401 AF
       6 Deepwinter 401  12:07  Partial eclipse of Aurel by Sela, 8% hidden, 3° up in the S (11:17 to 12:57)
      20 Deepwinter 401  23:32  Total eclipse of Sela, 38° up in the S (20 Deepwinter 20:42 to 21 Deepwinter 02:21)
      18 Seedfall 401    23:03  Total eclipse of Korrin, 6° up in the S (18 Seedfall 21:33 to 19 Seedfall 00:32)
      37 Seedfall 401    14:08  Partial eclipse of Aurel by Korrin, 0% hidden, 39° up in the SW (14:03 to 14:13)
      34 Long Gold 401   14:06  Total eclipse of Aurel by Sela, 100% hidden, 33° up in the SW (12:56 to 15:14)
      20 Embers 401      12:12  Partial eclipse of Aurel by Korrin, 13% hidden, 9° up in the S (11:56 to 12:29)
      27 Embers 401      08:04  Total eclipse of Korrin, 0° up in the NW (06:44 to 08:04)
      39 Embers 401      04:01  Total eclipse of Korrin, 27° up in the W (02:43 to 05:19)

    8 events.

    """
  with_tool(() => {
    expect year_from(inner_ilmere(), "--only eclipses --at 'Cold Harbor' --local") == expected
  })
}

test "a place's clock is behind by its share of a long day" with scenarios {
  expected = """
    Year 8
       7 Wet 8  00:24  Total eclipse of Wee, 76° up in the E (6 Wet 29:01 to 7 Wet 01:48)
       7 Wet 8  07:55  Conjunction of Ash and Wee, 0.67° apart, 171° from Ra, 40° up in the W (05:45 to 10:06)
      16 Wet 8  06:57  Conjunction of Ash and Wee, 1.65° apart, 158° from Ra, 19° up in the SW (05:05 to 08:49)
      43 Wet 8  26:11  Conjunction of Ash and Wee, 0.28° apart, 90° from Ra, 42° up in the W (23:51 to 28:31)

    4 events.

    """
  with_tool(() => {
    written = year_from(oth + "longitude -22.5\n", "--step 90 --at Reef --local")
    expect written.contains(" Times are local, 1:53 behind longitude 0.\n")
    expect after_preface(written) == expected
  })
}

test "half a minute ahead counts as a whole one" with scenarios {
  text = inner_ilmere().replace("longitude 10", "longitude 10.125")
  expected = """
    Year 401 AF
       5 Thaw 401        03:11  Double full moon, Sela 99.9% and Korrin 99.6% lit, 35° up in the SW (4 Thaw 21:30 to 5 Thaw 06:48)

    Year 402 AF
      19 Deepwinter 402  04:21  Double full moon, Sela 99.8% and Korrin 99.5% lit, 33° up in the W (18 Deepwinter 23:14 to 19 Deepwinter 07:44)
      32 Thaw 402        05:44  Double full moon, Sela 99.3% and Korrin 99.7% lit, 0° up in the W (02:07 to 05:44)
      32 Frostgate 402   01:54  Double full moon, Sela 99.5% and Korrin 99.5% lit, 57° up in the SW (31 Frostgate 23:30 to 32 Frostgate 07:28)

    4 events.

    """
  with_tool(() => {
    written = run_command("- --years 2 --only full-moons --at Greyford --local", input: text).stdout
    expect written.contains(" Times are local, 0:41 ahead of longitude 0.\n")
    expect after_preface(written) == expected
  })
}

test "--local changes nothing if the two clocks agree" with scenarios {
  text = inner_ilmere().replace("longitude 10", "longitude -0.1")
  expected = """
    Year 401 AF
       5 Thaw 401        02:30  Double full moon, Sela 99.9% and Korrin 99.6% lit, 40° up in the SW (4 Thaw 20:49 to 5 Thaw 06:49)

    1 event.

    """
  with_tool(() => {
    written = year_from(text, "--only full-moons --at Greyford --local")
    expect written == year_from(text, "--only full-moons --at Greyford")
    expect after_preface(written) == expected
  })
}

test "a clock that's behind can put an entry in the year before the title's" with scenarios {
  expected = """
    Year 449 AF
      45 Frostgate 449   19:15  Conjunction of Veil and Sela, 0.94° apart, 45° from Aurel, 2° up in the SW (18:34 to 19:15)

    Year 450 AF
       7 Harvest 450     02:06  Conjunction of Veil and Sela, 0.07° apart, 23° from Aurel, 1° up in the NE (02:06 to 03:41)
      18 Embers 450      06:49  Conjunction of Marrow and Sela, 0.80° apart, 69° from Aurel, 36° up in the S (06:26 to 06:49)

    3 events.

    """
  with_tool(() => {
    written = year_from(inner_ilmere(), "--from 450 --only conjunctions --at 'Cold Harbor' --local")
    expect written.contains(", for the year 450 AF (") and after_preface(written) == expected
  })
}

test "a clock that's ahead can put an entry in the year after the title's" with scenarios {
  text = examples.sample() + "place Far Isle\nlatitude 20\nlongitude 150\n"
  expected = """
    Year 489 AF
      14 Deepwinter 489  01:49  Conjunction of Exile and Korrin, 0.70° apart, 85° from Aurel, 17° up in the E (01:16 to 02:21)
      28 Deepwinter 489  03:17  Conjunction of Lantern and Sela, 0.41° apart, 178° from Aurel, 45° up in the W (01:45 to 04:49)
      37 Deepwinter 489  01:20  Conjunction of Exile and Korrin, 0.39° apart, 108° from Aurel, 29° up in the SE (00:38 to 02:02)
       9 Thaw 489        19:31  Conjunction of Lantern and Sela, 0.64° apart, 148° from Aurel, 52° up in the E (18:30 to 20:49)
       9 Thaw 489        19:35  Conjunction of Marrow and Korrin, 0.77° apart, 76° from Aurel, 55° up in the W (19:10 to 20:01)
      13 Thaw 489        23:49  Conjunction of Exile and Korrin, 0.23° apart, 132° from Aurel, 30° up in the SE (13 Thaw 23:05 to 14 Thaw 00:33)
      25 Thaw 489        18:36  Conjunction of Veil and Old King, 0.18° apart, 15° from Aurel, 9° up in the W (24 Thaw 18:35 to 25 Thaw 19:13)
      36 Thaw 489        21:17  Conjunction of Exile and Korrin, 0.24° apart, 157° from Aurel, 19° up in the E (20:34 to 22:01)
      14 Seedfall 489    18:47  Conjunction of Exile and Korrin, 0.98° apart, 177° from Aurel, 8° up in the E (18:47 to 18:48)
      19 Seedfall 489    04:59  Conjunction of Cinder and Old King, 0.69° apart, 13° from Aurel, 0° up in the E (04:59 to 05:10)
      26 Seedfall 489    04:27  Conjunction of Exile and Korrin, 0.46° apart, 165° from Aurel, 5° up in the W (03:48 to 04:41)
       3 Highsun 489     01:27  Conjunction of Exile and Korrin, 0.62° apart, 140° from Aurel, 23° up in the W (00:53 to 02:01)
      25 Highsun 489     23:15  Conjunction of Exile and Korrin, 0.68° apart, 117° from Aurel, 31° up in the SW (22:43 to 23:47)
       3 Long Gold 489   22:08  Conjunction of Exile and Korrin, 0.59° apart, 95° from Aurel, 26° up in the W (21:33 to 22:43)
      11 Long Gold 489   01:46  Conjunction of Old King and Korrin, 0.91° apart, 74° from Aurel, 17° up in the E (01:29 to 02:03)
      26 Long Gold 489   22:06  Conjunction of Exile and Korrin, 0.30° apart, 75° from Aurel, 7° up in the W (21:24 to 22:30)
       1 Harvest 489     05:20  Conjunction of Cinder and Lantern, 0.78° apart, 9° from Aurel, 3° up in the E (05:10 to 05:20)
      34 Embers 489      19:05  Conjunction of Old King and Korrin, 0.85° apart, 172° from Aurel, 31° up in the E (18:43 to 19:27)
       9 Frostgate 489   04:51  Conjunction of Cinder and Exile, 0.71° apart, 20° from Aurel, 0° up in the E (5 Frostgate 05:04 to 10 Frostgate 05:55)
      23 Frostgate 489   02:53  Conjunction of Old King and Korrin, 0.22° apart, 133° from Aurel, 2° up in the W (02:14 to 02:53)

    Year 490 AF
       1 Deepwinter 490  01:19  Conjunction of Old King and Korrin, 0.59° apart, 109° from Aurel, 2° up in the W (01:01 to 01:19)

    21 events.

    """
  with_tool(() => {
    written = year_from(text, "--from 489 --only conjunctions --at 'Far Isle' --local")
    expect written.contains(", for the year 489 AF (") and after_preface(written) == expected
    expect written.contains(" Times are local, 10:00 ahead of longitude 0.\n")
  })
}

test "an entry that's cut off has its span judged by the local dates" with scenarios {
  expected = """
    Year 4
      20 Only 4  22:00  Total eclipse of Moon, 60° up in the E (before this almanac to 1 Only 5 00:48)

    Year 5
      15 Only 5  12:31  Annular eclipse of Sun by Moon, 80% hidden, 82° up in the W (10:42 to 14:15)

    2 events.

    """
  with_tool(() => {
    written = year_from(camp.replace("home Home", "home Home\nepoch 5"), "--at Camp --local")
    expect written.contains(" Times are local, 2:00 behind longitude 0.\n")
    expect after_preface(written) == expected
  })
}

test "an entry on the day before year 1 is kept, with no date that the calendar lacks"
    with scenarios {
  expected = """
    Before year 1
      day before year 1  22:00  Total eclipse of Moon, 60° up in the E (before this almanac to 1 Only 1 00:48)

    Year 1
      15 Only 1  12:31  Annular eclipse of Sun by Moon, 80% hidden, 82° up in the W (10:42 to 14:15)

    2 events.

    """
  with_tool(() => {
    expect after_preface(year_from(camp, "--at Camp --local")) == expected
  })
}

test "the heading before year 1 names the era" with scenarios {
  text = bare_world(20).replace("calendar", "calendar\nera AF")
    + home_moon("Moon", 390_000, 27.0, "phase -0.3")
    + "place Camp\nlatitude 10\nlongitude -45\n"
  expected = """
    Before year 1 AF
      day before year 1  21:35  Total eclipse of Moon, 52° up in the E (before this almanac to 1 Only 1 00:23)

    Year 1 AF
      15 Only 1  11:43  Partial eclipse of Sun by Moon, 52% hidden, 79° up in the SE (10:05 to 13:25)

    2 events.

    """
  with_tool(() => {
    expect after_preface(year_from(text, "--at Camp --local")) == expected
  })
}

test "a clock that's ahead can run past the last year" with scenarios {
  text = bare_world(20).replace("calendar", "epoch 1000000\ncalendar\nera AF")
    + home_moon("Moon", 390_000, 27.0, "phase 113.7")
    + "place Camp\nlatitude 10\nlongitude 45\n"
  expected = """
    Year 1000000 AF
       6 Only 1000000  12:02  Partial eclipse of Sun by Moon, 52% hidden, 80° up in the S (10:21 to 13:42)

    Year 1000001 AF
       1 Only 1000001  02:17  Total eclipse of Moon, 54° up in the W (20 Only 1000000 23:29 to after this almanac)

    2 events.

    """
  with_tool(() => {
    expect after_preface(year_from(text, "--at Camp --local")) == expected
  })
}

test "--local needs --at" with scenarios {
  with_tool(() => {
    refused = run_command("ilmere.sky --years 1 --local")
    expect refused.exit_code == 2 and refused.stdout == ""
    expect refused.stderr.starts_with("almanac: --local needs --at")
  })
}
