// These tests run the real main on a simulated machine.
import server/scenarios { CommandResult, run_command }
import ./examples { camp, circles, inner_ilmere, one_moon, oth, planet, short_years, twin }

pub fn with_tool(scene: fn()) {
  files = [("short.sky", short_years[..]), ("ilmere.sky", examples.sample())]
  scenarios.run(main, autostart: false, files: files.map(x => (x.0, x.1.bytes)), scene)
}

// Returns the almanac of one year, once `--plain` has written the same.
pub fn year_from(text: Str, options: Str) -> Text {
  done = run_command("- --years 1 {options}", input: text)
  expect done.exit_code == 0 and done == run_command("- --years 1 {options} --plain", input: text)
  done.stdout
}

pub fn after_preface(written: Str) -> Text? { written.cut_text("radians.\n\n").1 }

test "a whole almanac" with scenarios {
  expected = """
    The Almanac of Earth, for the years 1 to 2

    Warning: the time step is 60 minutes. Events shorter than that may be missed,
    and two of a kind with a shorter gap between them may be listed as one.

    Each entry is dated at its height, and then says when it begins and ends.
    An eclipse of Sol is listed if it's seen from anywhere on Earth.
    A full moon is at least 99% lit, and a conjunction is within 1°.
    Kepler's equation is solved to within 1e-12 radians.

    Year 1
       1 Spring 1  00:00  Total eclipse of Luna (before this almanac to 02:57)
      16 Spring 1  00:00  Annular eclipse of Sol by Luna (15 Spring 21:04 to 16 Spring 02:56)
      11 Fall 1    00:00  Total eclipse of Luna (10 Fall 21:03 to 11 Fall 02:57)

    Year 2
       6 Spring 2  00:00  Annular eclipse of Sol by Luna (5 Spring 21:04 to 6 Spring 02:56)
       1 Fall 2    00:00  Total eclipse of Luna (20 Spring 21:03 to 1 Fall 02:57)
      16 Fall 2    00:00  Annular eclipse of Sol by Luna (15 Fall 21:04 to 16 Fall 02:56)

    6 events.

    """
  with_tool(() => {
    expect run_command("short.sky --years 2") == CommandResult { stdout: expected }
    expect run_command("- --years 2 --plain", input: short_years)
      == CommandResult { stdout: expected }
  })
}

test "the warning gives the step that was used, even if nothing was found" with scenarios {
  with_tool(() => {
    out = run_command("short.sky --from 2 --years 1 --step 100000").stdout
    expect out.starts_with("The Almanac of Earth, for the year 2\n")
    expect out.contains("the time step is 100,000 minutes. Events shorter than that may be missed")
    expect out.ends_with("\n0 events.\n")
  })
}

test "the almanac starts at the epoch, and names the era" with scenarios {
  with_tool(() => {
    out = run_command("ilmere.sky --years 1 --step 600").stdout
    expect out.starts_with("The Almanac of Ilmere, for the year 401 AF\n")
    expect out.contains("\nYear 401 AF\n")
  })
}

fn entries(arguments: Str) -> List<Text> {
  run_command(arguments).stdout.lines().filter(line => line.starts_with("  ")).map(line => "{line}")
}

test "--only keeps just the entries of one kind" with scenarios {
  with_tool(() => {
    command = "ilmere.sky --years 1 --step 300"
    all = entries(command)
    for (topic, words) in [
      ("eclipses", "eclipse of"),
      ("full-moons", "Double full"),
      ("conjunctions", "Conjunction"),
    ] {
      kept = entries("{command} --only {topic}")
      expect not kept.is_empty() and kept == all.filter(line => line.contains(words))
    }

    expect run_command("short.sky --years 1 --only full-moons").stdout
      .contains("(double full moons only)\n")
  })
}

test "an orbit that's too elongated is explained, and no almanac is written" with scenarios {
  with_tool(() => {
    refused = run_command("-", input: circles + planet("Comet", 30.0, 9e4, "eccentricity 0.995"))
    expect refused.exit_code == 1 and refused.stdout == ""
    expect refused.stderr.starts_with(
      "almanac: -:21: Comet's orbit is too elongated to solve reliably"
    )
  })
}

test "other failures and their exit codes" with scenarios {
  with_tool(() => {
    expect run_command("-", input: "")
      == CommandResult { exit_code: 1, stderr: "almanac: -: there's no `almanac` section\n" }
    expect run_command("x")
      == CommandResult { exit_code: 2, stderr: "almanac: \"x\": no such file or folder\n" }
    expect run_command("short.sky --step 0").exit_code == 2
    expect run_command("short.sky --from 1000000 --years 1").exit_code == 0
    expect run_command("short.sky --from 1000000 --years 2") == CommandResult {
      exit_code: 2,
      stderr: "almanac: the almanac can't go past the year 1000000, so ask for fewer --years\n",
    }
  })
}

test "a whole almanac from a place" with scenarios {
  expected = """
    The Almanac of Ilmere, seen from Greyford, for the year 401 AF

    Warning: the time step is 60 minutes. Events shorter than that may be missed,
    and two of a kind with a shorter gap between them may be listed as one.

    Each entry is dated at its height, and then says when it begins and ends.
    Each is just the part that's seen from Greyford. Times are those of longitude 0.
    A full moon is at least 99% lit, and a conjunction is within 1°.
    Gaps are measured from Ilmere's center, and can look wider or narrower from Greyford.
    Kepler's equation is solved to within 1e-12 radians.

    Year 401 AF
      21 Deepwinter 401  05:04  Total eclipse of Sela, 16° up in the W (02:14 to 06:46)
       2 Thaw 401        05:30  Conjunction of Veil and Marrow, 0.36° apart, 28° from Aurel, 4° up in the SE (1 Thaw 05:09 to 3 Thaw 05:28)
       5 Thaw 401        02:30  Double full moon, Sela 99.9% and Korrin 99.6% lit, 35° up in the SW (4 Thaw 20:49 to 5 Thaw 06:08)
      19 Seedfall 401    04:02  Total eclipse of Korrin, 0° up in the SW (03:05 to 04:02)
      31 Seedfall 401    01:07  Total eclipse of Korrin, 17° up in the SW (30 Seedfall 23:29 to 31 Seedfall 02:46)
       4 Harvest 401     02:44  Conjunction of Marrow and Korrin, 0.85° apart, 99° from Aurel, 57° up in the SE (02:22 to 03:05)
      15 Embers 401      17:47  Penumbral eclipse of Korrin, 13° up in the E (17:17 to 18:16)

    7 events.

    """
  with_tool(() => {
    expect year_from(inner_ilmere(), "--at Greyford") == expected
  })
}

test "a place has its own kinds of eclipse of the sun" with scenarios {
  expected = """
    Year 401 AF
       6 Deepwinter 401  17:39  Partial eclipse of Aurel by Sela, 8% hidden, 3° up in the S (16:49 to 18:29)
      21 Deepwinter 401  05:04  Total eclipse of Sela, 38° up in the S (02:14 to 07:53)
      19 Seedfall 401    04:35  Total eclipse of Korrin, 6° up in the S (03:05 to 06:04)
      37 Seedfall 401    19:40  Partial eclipse of Aurel by Korrin, 0% hidden, 39° up in the SW (19:35 to 19:45)
      34 Long Gold 401   19:38  Total eclipse of Aurel by Sela, 100% hidden, 33° up in the SW (18:28 to 20:46)
      20 Embers 401      17:44  Partial eclipse of Aurel by Korrin, 13% hidden, 9° up in the S (17:28 to 18:01)
      27 Embers 401      13:36  Total eclipse of Korrin, 0° up in the NW (12:16 to 13:36)
      39 Embers 401      09:33  Total eclipse of Korrin, 27° up in the W (08:15 to 10:51)

    8 events.

    """
  with_tool(() => {
    written = year_from(inner_ilmere(), "--only eclipses --at 'Cold Harbor'")
    expect written.starts_with(
      "The Almanac of Ilmere, seen from Cold Harbor, for the year 401 AF (eclipses only)\n"
    )
    expect after_preface(written) == expected
  })
}

test "a southern place, on a backward world with long days and midsummer on a leap day"
    with scenarios {
  expected = """
    Year 8
       7 Wet 8  02:17  Total eclipse of Wee, 85° up in the W (00:54 to 03:41)
       7 Wet 8  09:48  Conjunction of Ash and Wee, 0.67° apart, 171° from Ra, 23° up in the SW (07:38 to 11:08)
      16 Wet 8  08:50  Conjunction of Ash and Wee, 1.65° apart, 158° from Ra, 4° up in the SW (06:58 to 08:59)
      43 Wet 8  28:04  Conjunction of Ash and Wee, 0.28° apart, 90° from Ra, 24° up in the W (43 Wet 25:44 to 44 Wet 00:24)

    4 events.

    """
  with_tool(() => {
    expect after_preface(year_from(oth, "--step 90 --at Reef")) == expected
  })
}

test "a place needs no tilt, and changes nothing without --at" with scenarios {
  from_camp = """
    Year 1
       1 Only 1  00:00  Total eclipse of Moon, 60° up in the E (before this almanac to 02:48)
      15 Only 1  14:31  Annular eclipse of Sun by Moon, 80% hidden, 82° up in the W (12:42 to 16:15)

    2 events.

    """
  from_anywhere = """
    Year 1
       1 Only 1  00:00  Total eclipse of Moon (before this almanac to 02:48)
      15 Only 1  14:16  Annular eclipse of Sun by Moon (11:29 to 17:04)

    2 events.

    """
  with_tool(() => {
    expect after_preface(year_from(camp, "--at Camp")) == from_camp
    expect after_preface(year_from(camp, "")) == from_anywhere
    expect year_from(camp, "") == year_from(camp.cut_text("place").0, "")
  })
}

test "an unknown place is refused with the known ones" with scenarios {
  with_tool(() => {
    expect run_command("- --at Nowhere", input: inner_ilmere()) == CommandResult {
      exit_code: 2,
      stderr: "almanac: no place is named `Nowhere`. The description has Greyford, Cold Harbor\n",
    }

    expect run_command("short.sky --at Earth") == CommandResult {
      exit_code: 2,
      stderr: "almanac: no place is named `Earth`. The description has no places\n",
    }
  })
}

test "a midsummer that's missing or doesn't exist is refused, even without --at" with scenarios {
  with_tool(() => {
    for (options, text) in [
      ("", inner_ilmere().replace("23 Highsun", "46 Highsun")),
      ("--at Camp", camp.replace("home Home", "home Home\ntilt 23")),
    ] {
      refused = run_command("- --years 1 {options}", input: text)
      expect refused.exit_code == 1
        and refused.stdout == ""
        and refused.stderr.contains("midsummer")
    }
  })
}

test "a whole almanac on a place's own clock" with scenarios {
  expected = """
    The Almanac of Ilmere, seen from Cold Harbor, for the year 401 AF (eclipses only)

    Warning: the time step is 60 minutes. Events shorter than that may be missed,
    and two of a kind with a shorter gap between them may be listed as one.

    Each entry is dated at its height, and then says when it begins and ends.
    Each is just the part that's seen from Cold Harbor. Times are local, 5:32 behind longitude 0.
    A full moon is at least 99% lit, and a conjunction is within 1°.
    Gaps are measured from Ilmere's center, and can look wider or narrower from Cold Harbor.
    Kepler's equation is solved to within 1e-12 radians.

    Year 401 AF
       6 Deepwinter 401  12:07  Partial eclipse of Aurel by Sela, 8% hidden, 3° up in the S (11:17 to 12:57)
      20 Deepwinter 401  23:32  Total eclipse of Sela, 38° up in the S (20 Deepwinter 20:42 to 21 Deepwinter 02:21)
      18 Seedfall 401    23:03  Total eclipse of Korrin, 6° up in the S (18 Seedfall 21:33 to 19 Seedfall 00:32)
      37 Seedfall 401    14:08  Partial eclipse of Aurel by Korrin, 0% hidden, 39° up in the SW (14:03 to 14:13)
      34 Long Gold 401   14:06  Total eclipse of Aurel by Sela, 100% hidden, 33° up in the SW (12:56 to 15:14)
      20 Embers 401      12:12  Partial eclipse of Aurel by Korrin, 13% hidden, 9° up in the S (11:56 to 12:29)
      27 Embers 401      08:04  Total eclipse of Korrin, 0° up in the NW (06:44 to 08:04)
      39 Embers 401      04:01  Total eclipse of Korrin, 27° up in the W (02:43 to 05:19)

    8 events.

    """
  with_tool(() => {
    expect year_from(inner_ilmere(), "--only eclipses --at 'Cold Harbor' --local") == expected
  })
}

test "a clock that's behind can put an entry in the year before the title's" with scenarios {
  expected = """
    Year 449 AF
      45 Frostgate 449   19:15  Conjunction of Veil and Sela, 0.94° apart, 45° from Aurel, 2° up in the SW (18:34 to 19:15)

    Year 450 AF
       7 Harvest 450     02:06  Conjunction of Veil and Sela, 0.07° apart, 23° from Aurel, 1° up in the NE (02:06 to 03:41)
      18 Embers 450      06:49  Conjunction of Marrow and Sela, 0.80° apart, 69° from Aurel, 36° up in the S (06:26 to 06:49)

    3 events.

    """
  with_tool(() => {
    written = year_from(inner_ilmere(), "--from 450 --only conjunctions --at 'Cold Harbor' --local")
    expect written.contains(", for the year 450 AF (") and after_preface(written) == expected
  })
}

test "a clock that's ahead can put an entry in the year after the title's" with scenarios {
  text = examples.sample() + "place Far Isle\nlatitude 20\nlongitude 150\n"
  expected = """
    Year 489 AF
      14 Deepwinter 489  01:49  Conjunction of Exile and Korrin, 0.70° apart, 85° from Aurel, 17° up in the E (01:16 to 02:21)
      28 Deepwinter 489  03:17  Conjunction of Lantern and Sela, 0.41° apart, 178° from Aurel, 45° up in the W (01:45 to 04:49)
      37 Deepwinter 489  01:20  Conjunction of Exile and Korrin, 0.39° apart, 108° from Aurel, 29° up in the SE (00:38 to 02:02)
       9 Thaw 489        19:31  Conjunction of Lantern and Sela, 0.64° apart, 148° from Aurel, 52° up in the E (18:30 to 20:49)
       9 Thaw 489        19:35  Conjunction of Marrow and Korrin, 0.77° apart, 76° from Aurel, 55° up in the W (19:10 to 20:01)
      13 Thaw 489        23:49  Conjunction of Exile and Korrin, 0.23° apart, 132° from Aurel, 30° up in the SE (13 Thaw 23:05 to 14 Thaw 00:33)
      25 Thaw 489        18:36  Conjunction of Veil and Old King, 0.18° apart, 15° from Aurel, 9° up in the W (24 Thaw 18:35 to 25 Thaw 19:13)
      36 Thaw 489        21:17  Conjunction of Exile and Korrin, 0.24° apart, 157° from Aurel, 19° up in the E (20:34 to 22:01)
      14 Seedfall 489    18:47  Conjunction of Exile and Korrin, 0.98° apart, 177° from Aurel, 8° up in the E (18:47 to 18:48)
      19 Seedfall 489    04:59  Conjunction of Cinder and Old King, 0.69° apart, 13° from Aurel, 0° up in the E (04:59 to 05:10)
      26 Seedfall 489    04:27  Conjunction of Exile and Korrin, 0.46° apart, 165° from Aurel, 5° up in the W (03:48 to 04:41)
       3 Highsun 489     01:27  Conjunction of Exile and Korrin, 0.62° apart, 140° from Aurel, 23° up in the W (00:53 to 02:01)
      25 Highsun 489     23:15  Conjunction of Exile and Korrin, 0.68° apart, 117° from Aurel, 31° up in the SW (22:43 to 23:47)
       3 Long Gold 489   22:08  Conjunction of Exile and Korrin, 0.59° apart, 95° from Aurel, 26° up in the W (21:33 to 22:43)
      11 Long Gold 489   01:46  Conjunction of Old King and Korrin, 0.91° apart, 74° from Aurel, 17° up in the E (01:29 to 02:03)
      26 Long Gold 489   22:06  Conjunction of Exile and Korrin, 0.30° apart, 75° from Aurel, 7° up in the W (21:24 to 22:30)
       1 Harvest 489     05:20  Conjunction of Cinder and Lantern, 0.78° apart, 9° from Aurel, 3° up in the E (05:10 to 05:20)
      34 Embers 489      19:05  Conjunction of Old King and Korrin, 0.85° apart, 172° from Aurel, 31° up in the E (18:43 to 19:27)
       9 Frostgate 489   04:51  Conjunction of Cinder and Exile, 0.71° apart, 20° from Aurel, 0° up in the E (5 Frostgate 05:04 to 10 Frostgate 05:55)
      23 Frostgate 489   02:53  Conjunction of Old King and Korrin, 0.22° apart, 133° from Aurel, 2° up in the W (02:14 to 02:53)

    Year 490 AF
       1 Deepwinter 490  01:19  Conjunction of Old King and Korrin, 0.59° apart, 109° from Aurel, 2° up in the W (01:01 to 01:19)

    21 events.

    """
  with_tool(() => {
    written = year_from(text, "--from 489 --only conjunctions --at 'Far Isle' --local")
    expect written.contains(", for the year 489 AF (") and after_preface(written) == expected
    expect written.contains(" Times are local, 10:00 ahead of longitude 0.\n")
  })
}

test "a place's clock is behind by its share of a long day" with scenarios {
  expected = """
    Year 8
       7 Wet 8  00:24  Total eclipse of Wee, 76° up in the E (6 Wet 29:01 to 7 Wet 01:48)
       7 Wet 8  07:55  Conjunction of Ash and Wee, 0.67° apart, 171° from Ra, 40° up in the W (05:45 to 10:06)
      16 Wet 8  06:57  Conjunction of Ash and Wee, 1.65° apart, 158° from Ra, 19° up in the SW (05:05 to 08:49)
      43 Wet 8  26:11  Conjunction of Ash and Wee, 0.28° apart, 90° from Ra, 42° up in the W (23:51 to 28:31)

    4 events.

    """
  with_tool(() => {
    written = year_from(oth + "longitude -22.5\n", "--step 90 --at Reef --local")
    expect written.contains(" Times are local, 1:53 behind longitude 0.\n")
    expect after_preface(written) == expected
  })
}

test "an entry that's cut off has its span judged by the local dates" with scenarios {
  expected = """
    Year 4
      20 Only 4  22:00  Total eclipse of Moon, 60° up in the E (before this almanac to 1 Only 5 00:48)

    Year 5
      15 Only 5  12:31  Annular eclipse of Sun by Moon, 80% hidden, 82° up in the W (10:42 to 14:15)

    2 events.

    """
  with_tool(() => {
    written = year_from(camp.replace("home Home", "home Home\nepoch 5"), "--at Camp --local")
    expect written.contains(" Times are local, 2:00 behind longitude 0.\n")
    expect after_preface(written) == expected
  })
}

test "half a minute ahead counts as a whole one" with scenarios {
  text = inner_ilmere().replace("longitude 10", "longitude 10.125")
  expected = """
    Year 401 AF
       5 Thaw 401        03:11  Double full moon, Sela 99.9% and Korrin 99.6% lit, 35° up in the SW (4 Thaw 21:30 to 5 Thaw 06:48)

    Year 402 AF
      19 Deepwinter 402  04:21  Double full moon, Sela 99.8% and Korrin 99.5% lit, 33° up in the W (18 Deepwinter 23:14 to 19 Deepwinter 07:44)
      32 Thaw 402        05:44  Double full moon, Sela 99.3% and Korrin 99.7% lit, 0° up in the W (02:07 to 05:44)
      32 Frostgate 402   01:54  Double full moon, Sela 99.5% and Korrin 99.5% lit, 57° up in the SW (31 Frostgate 23:30 to 32 Frostgate 07:28)

    4 events.

    """
  with_tool(() => {
    written = run_command("- --years 2 --only full-moons --at Greyford --local", input: text).stdout
    expect written.contains(" Times are local, 0:41 ahead of longitude 0.\n")
    expect after_preface(written) == expected
  })
}

test "--local changes nothing if the two clocks agree" with scenarios {
  text = inner_ilmere().replace("longitude 10", "longitude -0.1")
  expected = """
    Year 401 AF
       5 Thaw 401        02:30  Double full moon, Sela 99.9% and Korrin 99.6% lit, 40° up in the SW (4 Thaw 20:49 to 5 Thaw 06:49)

    1 event.

    """
  with_tool(() => {
    written = year_from(text, "--only full-moons --at Greyford --local")
    expect written == year_from(text, "--only full-moons --at Greyford")
    expect after_preface(written) == expected
  })
}

test "the help doesn't tie --step to --local" with scenarios {
  with_tool(() => {
    expect run_command("--help").stdout.contains("how often to check the sky, in minutes (")
  })
}

test "--local needs --at" with scenarios {
  with_tool(() => {
    refused = run_command("ilmere.sky --years 1 --local")
    expect refused.exit_code == 2 and refused.stdout == ""
    expect refused.stderr.starts_with("almanac: --local needs --at")
  })
}

test "an entry on the day before year 1 is kept, with no date that the calendar lacks"
    with scenarios {
  expected = """
    Before year 1
      day before year 1  22:00  Total eclipse of Moon, 60° up in the E (before this almanac to 1 Only 1 00:48)

    Year 1
      15 Only 1  12:31  Annular eclipse of Sun by Moon, 80% hidden, 82° up in the W (10:42 to 14:15)

    2 events.

    """
  with_tool(() => {
    expect after_preface(year_from(camp, "--at Camp --local")) == expected
  })
}

test "two lines that are run together are refused" with scenarios {
  with_tool(() => {
    for (line, first, second, text) in [
      (4, "month Light 182", "month Dark 182", one_moon.replace("182\nmonth", "182 month")),
      (4, "era AF", "hours 30", one_moon.replace("calendar", "calendar\nera AF hours 30")),
      (
        12,
        "moon Sela",
        "inclination 5",
        one_moon.replace("inclination 5\n", "").replace("Sela", "Sela inclination 5"),
      ),
    ] {
      expect run_command("- --years 1", input: text) == CommandResult {
        exit_code: 1,
        stderr: "almanac: -:{line}: `{first}` and `{second}` are run together, and each needs its own line\n",
      }
    }
  })
}

test "a name may have a keyword in it" with scenarios {
  text = one_moon
    .replace("month Light", "era of the long hours\nmonth Second month")
    .replace("Dark", "Harvest moon")
    .replace("Sela", "Old radius")
  expected = """
    Year 1 of the long hours
        1 Second month 1  00:00  Total eclipse of Old radius (before this almanac to 02:59)
       16 Second month 1  01:04  Partial eclipse of Aurel by Old radius (15 Second month 23:33 to 16 Second month 02:34)
      166 Second month 1  13:10  Partial eclipse of Aurel by Old radius (12:10 to 14:11)
      181 Second month 1  14:14  Total eclipse of Old radius (11:15 to 17:13)
       14 Harvest moon 1  15:17  Partial eclipse of Aurel by Old radius (13:26 to 17:08)
      180 Harvest moon 1  04:28  Total eclipse of Old radius (01:31 to 07:25)

    6 events.

    """
  with_tool(() => {
    expect after_preface(year_from(text, "--only eclipses")) == expected
  })
}

test "two moons that stay exactly the threshold apart have one conjunction" with scenarios {
  with_tool(() => {
    for degrees in [1.0, 0.5, 2.0, 5.0, 10.0, 60.0, 90.0] {
      text = one_moon.replace("home Ilmere", "home Ilmere\nconjunction {degrees}")
        + twin("Twin", degrees)
        + twin("Stray", -degrees - 0.001)
      written = year_from(text, "--only conjunctions --step 600")
      expect written.ends_with("(before this almanac to after this almanac)\n\n1 event.\n")
      expect written.contains("Conjunction of Sela and Twin, {degrees.to_fixed(2)}° apart")
    }
  })
}

test "a conjunction that comes close twice is dated at the closer pass" with scenarios {
  text = examples.sample().replace("conjunction 1 ", "conjunction 5 ")
  with_tool(() => {
    expect year_from(text, "--from 587 --step 1440 --only conjunctions").contains(
      "  20 Embers 587      14:25  Conjunction of Cinder and Veil, 0.02° apart, 18° from Aurel (16 Embers 20:47 to 23 Frostgate 21:38)\n"
    )
  })
}

test "two moons whose passes are nearly as close are dated at the closer" with scenarios {
  expected = """
    Year 28
      30 Mo A 28  05:44  Conjunction of M0 and M2, 1.40° apart, 50° from Sol (29 Mo A 19:04 to 31 Mo A 20:22)
       2 Mo C 28  11:26  Conjunction of M0 and M2, 0.14° apart, 101° from Sol (06:12 to 16:33)
      10 Mo C 28  17:38  Conjunction of M0 and M2, 0.90° apart, 140° from Sol (10 Mo C 11:02 to 11 Mo C 01:57)
      14 Mo C 28  02:56  Conjunction of M0 and M2, 1.26° apart, 127° from Sol (13 Mo C 17:18 to 14 Mo C 10:42)
      26 Mo D 28  00:52  Conjunction of M0 and M2, 1.08° apart, 67° from Sol (25 Mo D 18:06 to 26 Mo D 08:51)
      28 Mo D 28  19:58  Conjunction of M0 and M2, 1.03° apart, 163° from Sol (28 Mo D 12:50 to 29 Mo D 02:00)
       2 Mo E 28  16:04  Conjunction of M0 and M2, 0.31° apart, 33° from Sol (10:43 to 21:14)
      12 Mo E 28  00:30  Conjunction of M0 and M2, 1.23° apart, 58° from Sol (11 Mo E 15:05 to 14 Mo E 11:14)
      27 Mo G 28  02:00  Conjunction of M0 and M2, 0.82° apart, 166° from Sol (26 Mo G 20:09 to 27 Mo G 08:17)
       3 Mo H 28  23:33  Conjunction of M0 and M2, 0.66° apart, 37° from Sol (3 Mo H 17:59 to 4 Mo H 04:49)
      11 Mo H 28  20:39  Conjunction of M0 and M2, 0.48° apart, 167° from Sol (11 Mo H 15:06 to 12 Mo H 01:56)

    11 events.

    """
  with_tool(() => {
    expect after_preface(
      year_from(examples.crossing_moons, "--from 28 --step 240 --only conjunctions")
    ) == expected
  })
}

test "a conjunction whose gap never changes is dated at its first minute" with scenarios {
  at_threshold = """
    Year 1
        1 Light 1  00:00  Conjunction of Sela and Twin, 1.00° apart, 180° from Aurel (before this almanac to after this almanac)

    1 event.

    """
  inside = """
    Year 1
        1 Light 1  00:00  Conjunction of Sela and Twin, 0.90° apart, 180° from Aurel (before this almanac to after this almanac)

    1 event.

    """
  with_tool(() => {
    three = one_moon + twin("Twin", 1.0) + twin("Stray", -1.001)
    expect after_preface(year_from(three, "--only conjunctions")) == at_threshold
    expect after_preface(year_from(one_moon + twin("Twin", 0.9), "--only conjunctions")) == inside
  })
}

test "from a place, it's dated at its first seen minute" with scenarios {
  // The year is cut to two days, since every minute is looked at. test/steady.sh has a whole one.
  text = one_moon.replace("182", "1") + twin("Twin", 0.9) + "place X\nlatitude 40\n"
  with_tool(() => {
    expect year_from(text, "--only conjunctions --at X").contains(
      "\n  1 Light 1  00:00  Conjunction of Sela and Twin, 0.90° apart, 180° from Aurel, "
    )
  })
}
