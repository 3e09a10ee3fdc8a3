// These tests run the real main on a simulated machine.
import server/scenarios { CommandResult, run_command }
import ./examples { circles, planet }

// The circles, with a year that's only 40 days long.
const short_years = circles.replace("180", "20")

fn with_tool(scene: fn()) {
  files = [("short.sky", short_years[..]), ("ilmere.sky", examples.sample())]
  scenarios.run(main, autostart: false, files: files.map(x => (x.0, x.1.bytes)), scene)
}

test "a whole almanac" with scenarios {
  expected = """
    The Almanac of Earth, for the years 1 to 2

    Warning: the time step is 60 minutes. Events shorter than that may be missed,
    and two of a kind with a shorter gap between them may be listed as one.

    Each entry is dated at its height, and then says when it begins and ends.
    An eclipse of Sol is listed if it's seen from anywhere on Earth.
    A full moon is at least 99% lit, and a conjunction is within 1°.
    Kepler's equation is solved to within 1e-12 radians.

    Year 1
       1 Spring 1  00:00  Total eclipse of Luna (before this almanac to 02:57)
      16 Spring 1  00:00  Annular eclipse of Sol by Luna (15 Spring 21:04 to 16 Spring 02:56)
      11 Fall 1    00:00  Total eclipse of Luna (10 Fall 21:03 to 11 Fall 02:57)

    Year 2
       6 Spring 2  00:00  Annular eclipse of Sol by Luna (5 Spring 21:04 to 6 Spring 02:56)
       1 Fall 2    00:00  Total eclipse of Luna (20 Spring 21:03 to 1 Fall 02:57)
      16 Fall 2    00:00  Annular eclipse of Sol by Luna (15 Fall 21:04 to 16 Fall 02:56)

    6 events.

    """
  with_tool(() => {
    expect run_command("short.sky --years 2") == CommandResult { stdout: expected }
    expect run_command("- --years 2 --plain", input: short_years)
      == CommandResult { stdout: expected }
  })
}

test "the warning gives the step that was used, even if nothing was found" with scenarios {
  with_tool(() => {
    out = run_command("short.sky --from 2 --years 1 --step 100000").stdout
    expect out.starts_with("The Almanac of Earth, for the year 2\n")
    expect out.contains("the time step is 100,000 minutes. Events shorter than that may be missed")
    expect out.ends_with("\n0 events.\n")
  })
}

test "the almanac starts at the epoch, and names the era" with scenarios {
  with_tool(() => {
    out = run_command("ilmere.sky --years 1 --step 600").stdout
    expect out.starts_with("The Almanac of Ilmere, for the year 401 AF\n")
    expect out.contains("\nYear 401 AF\n")
  })
}

fn entries(arguments: Str) -> List<Text> {
  run_command(arguments).stdout.lines().filter(line => line.starts_with("  ")).map(line => "{line}")
}

test "--only keeps just the entries of one kind" with scenarios {
  with_tool(() => {
    command = "ilmere.sky --years 1 --step 300"
    all = entries(command)
    for (topic, words) in [
      ("eclipses", "eclipse of"),
      ("full-moons", "Double full"),
      ("conjunctions", "Conjunction"),
    ] {
      kept = entries("{command} --only {topic}")
      expect not kept.is_empty() and kept == all.filter(line => line.contains(words))
    }

    expect run_command("short.sky --years 1 --only full-moons").stdout
      .contains("(double full moons only)\n")
  })
}

test "an orbit that's too elongated is explained, and no almanac is written" with scenarios {
  with_tool(() => {
    refused = run_command("-", input: circles + planet("Comet", 30.0, 9e4, "eccentricity 0.995"))
    expect refused.exit_code == 1 and refused.stdout == ""
    expect refused.stderr.starts_with(
      "almanac: -:21: Comet's orbit is too elongated to solve reliably"
    )
  })
}

test "other failures and their exit codes" with scenarios {
  with_tool(() => {
    expect run_command("-", input: "")
      == CommandResult { exit_code: 1, stderr: "almanac: -: there's no `almanac` section\n" }
    expect run_command("x")
      == CommandResult { exit_code: 2, stderr: "almanac: \"x\": no such file or folder\n" }
    expect run_command("short.sky --step 0").exit_code == 2
    expect run_command("short.sky --from 1000000 --years 1").exit_code == 0
    expect run_command("short.sky --from 1000000 --years 2") == CommandResult {
      exit_code: 2,
      stderr: "almanac: the almanac can't go past the year 1000000, so ask for fewer --years\n",
    }
  })
}

// The sample without its three outer planets, and with a second place.
fn inner_ilmere() -> Text {
  (inner, some(rest)) =
    examples.sample().cut_text("planet Old King") else panic("the sample has Old King")
  (_, some(moons)) = rest.cut_text("moon Sela") else panic("the sample has Sela")
  "{inner}moon Sela{moons}place Cold Harbor\nlatitude 67\nlongitude -83\n"
}

// Returns the almanac of one year, once `--plain` has written the same.
fn year_from(text: Str, options: Str) -> Text {
  done = run_command("- --years 1 {options}", input: text)
  expect done.exit_code == 0 and done == run_command("- --years 1 {options} --plain", input: text)
  done.stdout
}

fn after_preface(written: Str) -> Text? { written.cut_text("radians.\n\n").1 }

test "a whole almanac from a place" with scenarios {
  expected = """
    The Almanac of Ilmere, seen from Greyford, for the year 401 AF

    Warning: the time step is 60 minutes. Events shorter than that may be missed,
    and two of a kind with a shorter gap between them may be listed as one.

    Each entry is dated at its height, and then says when it begins and ends.
    Each is just the part that's seen from Greyford. Times are those of longitude 0.
    A full moon is at least 99% lit, and a conjunction is within 1°.
    Kepler's equation is solved to within 1e-12 radians.

    Year 401 AF
      21 Deepwinter 401  05:04  Total eclipse of Sela, 16° up in the W (02:14 to 06:46)
       2 Thaw 401        05:30  Conjunction of Veil and Marrow, 0.36° apart, 28° from Aurel, 4° up in the SE (1 Thaw 05:09 to 3 Thaw 05:28)
       5 Thaw 401        02:30  Double full moon, Sela 99.9% and Korrin 99.6% lit, 35° up in the SW (4 Thaw 20:49 to 5 Thaw 06:08)
      19 Seedfall 401    04:02  Total eclipse of Korrin, 0° up in the SW (03:05 to 04:02)
      31 Seedfall 401    01:07  Total eclipse of Korrin, 17° up in the SW (30 Seedfall 23:29 to 31 Seedfall 02:46)
       4 Harvest 401     02:44  Conjunction of Marrow and Korrin, 0.85° apart, 99° from Aurel, 57° up in the SE (02:22 to 03:05)
      15 Embers 401      17:47  Penumbral eclipse of Korrin, 13° up in the E (17:17 to 18:16)

    7 events.

    """
  with_tool(() => {
    expect year_from(inner_ilmere(), "--at Greyford") == expected
  })
}

test "a place has its own kinds of eclipse of the sun" with scenarios {
  expected = """
    Year 401 AF
       6 Deepwinter 401  17:39  Partial eclipse of Aurel by Sela, 8% hidden, 3° up in the S (16:49 to 18:29)
      21 Deepwinter 401  05:04  Total eclipse of Sela, 38° up in the S (02:14 to 07:53)
      19 Seedfall 401    04:35  Total eclipse of Korrin, 6° up in the S (03:05 to 06:04)
      37 Seedfall 401    19:40  Partial eclipse of Aurel by Korrin, 0% hidden, 39° up in the SW (19:35 to 19:45)
      34 Long Gold 401   19:38  Total eclipse of Aurel by Sela, 100% hidden, 33° up in the SW (18:28 to 20:46)
      20 Embers 401      17:44  Partial eclipse of Aurel by Korrin, 13% hidden, 9° up in the S (17:28 to 18:01)
      27 Embers 401      13:36  Total eclipse of Korrin, 0° up in the NW (12:16 to 13:36)
      39 Embers 401      09:33  Total eclipse of Korrin, 27° up in the W (08:15 to 10:51)

    8 events.

    """
  with_tool(() => {
    written = year_from(inner_ilmere(), "--only eclipses --at 'Cold Harbor'")
    expect written.starts_with(
      "The Almanac of Ilmere, seen from Cold Harbor, for the year 401 AF (eclipses only)\n"
    )
    expect after_preface(written) == expected
  })
}

test "a southern place, on a backward world with long days and midsummer on a leap day"
    with scenarios {
  text = "almanac\nhome Oth\nepoch 8\nconjunction 3\nfull 97\ntilt 40\nmidsummer 41 Dry\n"
    + "calendar\nhours 30\nmonth Wet 50\nmonth Dry 40\nleap Dry every 4\n"
    + "sun Ra\nradius 600000\n"
    + "planet Oth\nradius 6000\ndistance 0.8 au\nperiod 90.25\neccentricity 0.2\n"
    + "inclination 170\nnode 30\nperiapsis 60\nphase 100\n"
    + "planet Ash\nradius 3000\ndistance 2 au\nperiod 357\ninclination 171\nnode 30\nphase 200\n"
    + "moon Big\norbits Oth\nradius 1500\ndistance 350000\nperiod 21\ninclination 168\nnode 50\n"
    + "phase 230\n"
    + "moon Wee\norbits Oth\nradius 400\ndistance 200000\nperiod 9.1\ninclination 175\nnode 80\n"
    + "phase 10\n"
    + "place Reef\nlatitude -35.5\n"
  expected = """
    Year 8
       7 Wet 8  02:17  Total eclipse of Wee, 85° up in the W (00:54 to 03:41)
       7 Wet 8  09:48  Conjunction of Ash and Wee, 0.67° apart, 171° from Ra, 23° up in the SW (07:38 to 11:08)
      16 Wet 8  08:50  Conjunction of Ash and Wee, 1.65° apart, 158° from Ra, 4° up in the SW (06:58 to 08:59)
      43 Wet 8  28:04  Conjunction of Ash and Wee, 0.28° apart, 90° from Ra, 24° up in the W (43 Wet 25:44 to 44 Wet 00:24)

    4 events.

    """
  with_tool(() => {
    expect after_preface(year_from(text, "--step 90 --at Reef")) == expected
  })
}

const camp = "almanac\nhome Home\n"
  + "calendar\nmonth Only 20\n"
  + "sun Sun\nradius 696000\n"
  + "planet Home\nradius 6400\ndistance 1 au\nperiod 360\n"
  + "moon Moon\norbits Home\nradius 1600\ndistance 390000\nperiod 27\n"
  + "place Camp\nlatitude 0\nlongitude -30\n"

test "a place needs no tilt, and changes nothing without --at" with scenarios {
  from_camp = """
    Year 1
       1 Only 1  00:00  Total eclipse of Moon, 60° up in the E (before this almanac to 02:48)
      15 Only 1  14:31  Annular eclipse of Sun by Moon, 80% hidden, 82° up in the W (12:42 to 16:15)

    2 events.

    """
  from_anywhere = """
    Year 1
       1 Only 1  00:00  Total eclipse of Moon (before this almanac to 02:48)
      15 Only 1  14:16  Annular eclipse of Sun by Moon (11:29 to 17:04)

    2 events.

    """
  with_tool(() => {
    expect after_preface(year_from(camp, "--at Camp")) == from_camp
    expect after_preface(year_from(camp, "")) == from_anywhere
    expect year_from(camp, "") == year_from(camp.cut_text("place").0, "")
  })
}

test "an unknown place is refused with the known ones" with scenarios {
  with_tool(() => {
    expect run_command("- --at Nowhere", input: inner_ilmere()) == CommandResult {
      exit_code: 2,
      stderr: "almanac: no place is named `Nowhere`. The description has Greyford, Cold Harbor\n",
    }

    expect run_command("short.sky --at Earth") == CommandResult {
      exit_code: 2,
      stderr: "almanac: no place is named `Earth`. The description has no places\n",
    }
  })
}

test "a midsummer that's missing or doesn't exist is refused, even without --at" with scenarios {
  with_tool(() => {
    for (options, text) in [
      ("", inner_ilmere().replace("23 Highsun", "46 Highsun")),
      ("--at Camp", camp.replace("home Home", "home Home\ntilt 23")),
    ] {
      refused = run_command("- --years 1 {options}", input: text)
      expect refused.exit_code == 1
        and refused.stdout == ""
        and refused.stderr.contains("midsummer")
    }
  })
}
