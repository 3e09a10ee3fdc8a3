// These tests run the real main on a simulated machine.
import server/scenarios { CommandResult, run_command }
import ./examples { circles, one_moon, planet, short_years, twin }

pub fn with_tool(scene: fn()) {
  files = [("short.sky", short_years[..]), ("ilmere.sky", examples.sample())]
  scenarios.run(main, autostart: false, files: files.map(x => (x.0, x.1.bytes)), scene)
}

// Returns the almanac of one year, once `--plain` has written the same.
pub fn year_from(text: Str, options: Str) -> Text {
  done = run_command("- --years 1 {options}", input: text)
  expect done.exit_code == 0 and done == run_command("- --years 1 {options} --plain", input: text)
  done.stdout
}

pub fn after_preface(written: Str) -> Text? { written.cut_text("radians.\n\n").1 }

test "a whole almanac" with scenarios {
  expected = """
    The Almanac of Earth, for the years 1 to 2

    Warning: the time step is 60 minutes. Events shorter than that may be missed,
    and two of a kind with a shorter gap between them may be listed as one.

    Each entry is dated at its height, and then says when it begins and ends.
    An eclipse of Sol is listed if it's seen from anywhere on Earth.
    A full moon is at least 99% lit, and a conjunction is within 1°.
    Kepler's equation is solved to within 1e-12 radians.

    Year 1
       1 Spring 1  00:00  Total eclipse of Luna (before this almanac to 02:57)
      16 Spring 1  00:00  Annular eclipse of Sol by Luna (15 Spring 21:04 to 16 Spring 02:56)
      11 Fall 1    00:00  Total eclipse of Luna (10 Fall 21:03 to 11 Fall 02:57)

    Year 2
       6 Spring 2  00:00  Annular eclipse of Sol by Luna (5 Spring 21:04 to 6 Spring 02:56)
       1 Fall 2    00:00  Total eclipse of Luna (20 Spring 21:03 to 1 Fall 02:57)
      16 Fall 2    00:00  Annular eclipse of Sol by Luna (15 Fall 21:04 to 16 Fall 02:56)

    6 events.

    """
  with_tool(() => {
    expect run_command("short.sky --years 2") == CommandResult { stdout: expected }
    expect run_command("- --years 2 --plain", input: short_years)
      == CommandResult { stdout: expected }
  })
}

test "the warning gives the step that was used, even if nothing was found" with scenarios {
  with_tool(() => {
    out = run_command("short.sky --from 2 --years 1 --step 100000").stdout
    expect out.starts_with("The Almanac of Earth, for the year 2\n")
    expect out.contains("the time step is 100,000 minutes. Events shorter than that may be missed")
    expect out.ends_with("\n0 events.\n")
  })
}

test "the almanac starts at the epoch, and names the era" with scenarios {
  with_tool(() => {
    out = run_command("ilmere.sky --years 1 --step 600").stdout
    expect out.starts_with("The Almanac of Ilmere, for the year 401 AF\n")
    expect out.contains("\nYear 401 AF\n")
  })
}

fn entries(arguments: Str) -> List<Text> {
  run_command(arguments).stdout.lines().filter(line => line.starts_with("  ")).map(line => "{line}")
}

test "--only keeps just the entries of one kind" with scenarios {
  with_tool(() => {
    command = "ilmere.sky --years 1 --step 300"
    all = entries(command)
    for (topic, words) in [
      ("eclipses", "eclipse of"),
      ("full-moons", "Double full"),
      ("conjunctions", "Conjunction"),
    ] {
      kept = entries("{command} --only {topic}")
      expect not kept.is_empty() and kept == all.filter(line => line.contains(words))
    }

    expect run_command("short.sky --years 1 --only full-moons").stdout
      .contains("(double full moons only)\n")
  })
}

test "an orbit that's too elongated is explained, and no almanac is written" with scenarios {
  with_tool(() => {
    refused = run_command("-", input: circles + planet("Comet", 30.0, 9e4, "eccentricity 0.995"))
    expect refused.exit_code == 1 and refused.stdout == ""
    expect refused.stderr.starts_with(
      "almanac: -:21: Comet's orbit is too elongated to solve reliably"
    )
  })
}

test "other failures and their exit codes" with scenarios {
  with_tool(() => {
    expect run_command("-", input: "")
      == CommandResult { exit_code: 1, stderr: "almanac: -: there's no `almanac` section\n" }
    expect run_command("x")
      == CommandResult { exit_code: 2, stderr: "almanac: \"x\": no such file or folder\n" }
    expect run_command("short.sky --step 0").exit_code == 2
    expect run_command("short.sky --from 1000000 --years 1").exit_code == 0
    expect run_command("short.sky --from 1000000 --years 2") == CommandResult {
      exit_code: 2,
      stderr: "almanac: the almanac can't go past the year 1000000, so ask for fewer --years\n",
    }
  })
}

test "the help doesn't tie --step to --local" with scenarios {
  with_tool(() => {
    expect run_command("--help").stdout.contains("how often to check the sky, in minutes (")
  })
}

test "two lines that are run together are refused" with scenarios {
  with_tool(() => {
    for (line, first, second, text) in [
      (4, "month Light 182", "month Dark 182", one_moon.replace("182\nmonth", "182 month")),
      (4, "era AF", "hours 30", one_moon.replace("calendar", "calendar\nera AF hours 30")),
      (
        12,
        "moon Sela",
        "inclination 5",
        one_moon.replace("inclination 5\n", "").replace("Sela", "Sela inclination 5"),
      ),
    ] {
      expect run_command("- --years 1", input: text) == CommandResult {
        exit_code: 1,
        stderr: "almanac: -:{line}: `{first}` and `{second}` are run together, and each needs its own line\n",
      }
    }
  })
}

test "a name may have a keyword in it" with scenarios {
  text = one_moon
    .replace("month Light", "era of the long hours\nmonth Second month")
    .replace("Dark", "Harvest moon")
    .replace("Sela", "Old radius")
  expected = """
    Year 1 of the long hours
        1 Second month 1  00:00  Total eclipse of Old radius (before this almanac to 02:59)
       16 Second month 1  01:04  Partial eclipse of Aurel by Old radius (15 Second month 23:33 to 16 Second month 02:34)
      166 Second month 1  13:10  Partial eclipse of Aurel by Old radius (12:10 to 14:11)
      181 Second month 1  14:14  Total eclipse of Old radius (11:15 to 17:13)
       14 Harvest moon 1  15:17  Partial eclipse of Aurel by Old radius (13:26 to 17:08)
      180 Harvest moon 1  04:28  Total eclipse of Old radius (01:31 to 07:25)

    6 events.

    """
  with_tool(() => {
    expect after_preface(year_from(text, "--only eclipses")) == expected
  })
}

test "two moons that stay exactly the threshold apart have one conjunction" with scenarios {
  with_tool(() => {
    for degrees in [1.0, 0.5, 2.0, 5.0, 10.0, 60.0, 90.0] {
      text = one_moon.replace("home Ilmere", "home Ilmere\nconjunction {degrees}")
        + twin("Twin", degrees)
        + twin("Stray", -degrees - 0.001)
      written = year_from(text, "--only conjunctions --step 600")
      expect written.ends_with("(before this almanac to after this almanac)\n\n1 event.\n")
      expect written.contains("Conjunction of Sela and Twin, {degrees.to_fixed(2)}° apart")
    }
  })
}

test "a conjunction that comes close twice is dated at the closer pass" with scenarios {
  text = examples.sample().replace("conjunction 1 ", "conjunction 5 ")
  with_tool(() => {
    expect year_from(text, "--from 587 --step 1440 --only conjunctions").contains(
      "  20 Embers 587      14:25  Conjunction of Cinder and Veil, 0.02° apart, 18° from Aurel (16 Embers 20:47 to 23 Frostgate 21:38)\n"
    )
  })
}

test "two moons whose passes are nearly as close are dated at the closer" with scenarios {
  expected = """
    Year 28
      30 Mo A 28  05:44  Conjunction of M0 and M2, 1.40° apart, 50° from Sol (29 Mo A 19:04 to 31 Mo A 20:22)
       2 Mo C 28  11:26  Conjunction of M0 and M2, 0.14° apart, 101° from Sol (06:12 to 16:33)
      10 Mo C 28  17:38  Conjunction of M0 and M2, 0.90° apart, 140° from Sol (10 Mo C 11:02 to 11 Mo C 01:57)
      14 Mo C 28  02:56  Conjunction of M0 and M2, 1.26° apart, 127° from Sol (13 Mo C 17:18 to 14 Mo C 10:42)
      26 Mo D 28  00:52  Conjunction of M0 and M2, 1.08° apart, 67° from Sol (25 Mo D 18:06 to 26 Mo D 08:51)
      28 Mo D 28  19:58  Conjunction of M0 and M2, 1.03° apart, 163° from Sol (28 Mo D 12:50 to 29 Mo D 02:00)
       2 Mo E 28  16:04  Conjunction of M0 and M2, 0.31° apart, 33° from Sol (10:43 to 21:14)
      12 Mo E 28  00:30  Conjunction of M0 and M2, 1.23° apart, 58° from Sol (11 Mo E 15:05 to 14 Mo E 11:14)
      27 Mo G 28  02:00  Conjunction of M0 and M2, 0.82° apart, 166° from Sol (26 Mo G 20:09 to 27 Mo G 08:17)
       3 Mo H 28  23:33  Conjunction of M0 and M2, 0.66° apart, 37° from Sol (3 Mo H 17:59 to 4 Mo H 04:49)
      11 Mo H 28  20:39  Conjunction of M0 and M2, 0.48° apart, 167° from Sol (11 Mo H 15:06 to 12 Mo H 01:56)

    11 events.

    """
  with_tool(() => {
    expect after_preface(
      year_from(examples.crossing_moons, "--from 28 --step 240 --only conjunctions")
    ) == expected
  })
}

test "a conjunction whose gap never changes is dated at its first minute" with scenarios {
  at_threshold = """
    Year 1
        1 Light 1  00:00  Conjunction of Sela and Twin, 1.00° apart, 180° from Aurel (before this almanac to after this almanac)

    1 event.

    """
  inside = """
    Year 1
        1 Light 1  00:00  Conjunction of Sela and Twin, 0.90° apart, 180° from Aurel (before this almanac to after this almanac)

    1 event.

    """
  with_tool(() => {
    three = one_moon + twin("Twin", 1.0) + twin("Stray", -1.001)
    expect after_preface(year_from(three, "--only conjunctions")) == at_threshold
    expect after_preface(year_from(one_moon + twin("Twin", 0.9), "--only conjunctions")) == inside
  })
}

test "from a place, it's dated at its first seen minute" with scenarios {
  // The year is cut to two days, since every minute is looked at. test/steady.sh has a whole one.
  text = one_moon.replace("182", "1") + twin("Twin", 0.9) + "place X\nlatitude 40\n"
  with_tool(() => {
    expect year_from(text, "--only conjunctions --at X").contains(
      "\n  1 Light 1  00:00  Conjunction of Sela and Twin, 0.90° apart, 180° from Aurel, "
    )
  })
}
