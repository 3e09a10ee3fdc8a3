// These tests run the real main on a simulated machine. The tests of --at, --local, heights and
// steady gaps have their own files, and use the helpers here.
import server/scenarios { CommandResult, run_command }
import ./examples { bare_world, circles, home_moon, one_moon, planet, short_years }

pub fn with_tool(scene: fn()) {
  files = [("short.sky", short_years[..]), ("ilmere.sky", examples.sample())]
  scenarios.run(main, autostart: false, files: files.map(x => (x.0, x.1.bytes)), scene)
}

// Returns the almanac of one year, once `--plain` has written the same.
pub fn year_from(text: Str, options: Str) -> Text {
  done = run_command("- --years 1 {options}", input: text)
  expect done.exit_code == 0 and done == run_command("- --years 1 {options} --plain", input: text)
  done.stdout
}

pub fn after_preface(written: Str) -> Text? { written.cut_text("radians.\n\n").1 }

test "a whole almanac" with scenarios {
  expected = """
    The Almanac of Earth, for the years 1 to 2

    Warning: the time step is 60 minutes. Events shorter than that may be missed,
    and two of a kind with a shorter gap between them may be listed as one.

    Each entry is dated at its height, and then says when it begins and ends.
    An eclipse of Sol is listed if it's seen from anywhere on Earth.
    A full moon is at least 99% lit, and a conjunction is within 1°.
    Kepler's equation is solved to within 1e-12 radians.

    Year 1
       1 Spring 1  00:00  Total eclipse of Luna (before this almanac to 02:57)
      16 Spring 1  00:00  Annular eclipse of Sol by Luna (15 Spring 21:04 to 16 Spring 02:56)
      11 Fall 1    00:00  Total eclipse of Luna (10 Fall 21:03 to 11 Fall 02:57)

    Year 2
       6 Spring 2  00:00  Annular eclipse of Sol by Luna (5 Spring 21:04 to 6 Spring 02:56)
       1 Fall 2    00:00  Total eclipse of Luna (20 Spring 21:03 to 1 Fall 02:57)
      16 Fall 2    00:00  Annular eclipse of Sol by Luna (15 Fall 21:04 to 16 Fall 02:56)

    6 events.

    """
  with_tool(() => {
    expect run_command("short.sky --years 2") == CommandResult { stdout: expected }
    expect run_command("- --years 2 --plain", input: short_years)
      == CommandResult { stdout: expected }
  })
}

test "the warning gives the step that was used, even if nothing was found" with scenarios {
  with_tool(() => {
    out = run_command("short.sky --from 2 --years 1 --step 100000").stdout
    expect out.starts_with("The Almanac of Earth, for the year 2\n")
    expect out.contains("the time step is 100,000 minutes. Events shorter than that may be missed")
    expect out.ends_with("\n0 events.\n")
  })
}

test "the almanac starts at the epoch, and names the era" with scenarios {
  with_tool(() => {
    out = run_command("ilmere.sky --years 1 --step 600").stdout
    expect out.starts_with("The Almanac of Ilmere, for the year 401 AF\n")
    expect out.contains("\nYear 401 AF\n")
  })
}

fn entries(arguments: Str) -> List<Text> {
  run_command(arguments).stdout.lines().filter(line => line.starts_with("  ")).map(line => "{line}")
}

test "--only keeps just the entries of one kind" with scenarios {
  with_tool(() => {
    command = "ilmere.sky --years 1 --step 300"
    all = entries(command)
    for (topic, words) in [
      ("eclipses", "eclipse of"),
      ("full-moons", "Double full"),
      ("conjunctions", "Conjunction"),
    ] {
      kept = entries("{command} --only {topic}")
      expect not kept.is_empty() and kept == all.filter(line => line.contains(words))
    }

    expect run_command("short.sky --years 1 --only full-moons").stdout
      .contains("(double full moons only)\n")
  })
}

test "three moons that are full together are listed as three pairs" with scenarios {
  text = bare_world(12)
    + home_moon("Ash", 390_000, 27.0, "inclination 6\nnode 80\nphase -130")
    + home_moon("Elm", 300_000, 18.3, "inclination 3\nnode 200\nphase 80")
    + home_moon("Yew", 500_000, 39.1, "inclination 4\nnode 310\nphase 20")
  expected = """
    Year 1
       5 Only 1  01:04  Double full moon, Elm 99.8% and Yew 99.8% lit (4 Only 16:07 to 5 Only 21:36)
       5 Only 1  01:28  Double full moon, Ash 99.7% and Elm 99.9% lit (4 Only 16:07 to 5 Only 20:49)
       5 Only 1  01:28  Double full moon, Ash 99.7% and Yew 99.8% lit (4 Only 06:07 to 5 Only 20:49)

    3 events.

    """
  with_tool(() => {
    expect after_preface(year_from(text, "--only full-moons")) == expected
  })
}

test "another planet's moon is in conjunction with ours, and not with its own planet"
    with scenarios {
  text = bare_world(10)
    + "planet Far\nradius 60000\ndistance 3 au\nperiod 1870\nphase 20\n"
    + "moon Pip\norbits Far\nradius 1600\ndistance 1900000\nperiod 16.7\nphase 70\n"
    + home_moon("Moon", 390_000, 27.0, "inclination 0.8\nnode 300\nphase 40")
  expected = """
    Year 1
       4 Only 1  15:57  Conjunction of Far and Moon, 0.80° apart, 155° from Sun (14:54 to 17:01)
       4 Only 1  16:30  Conjunction of Pip and Moon, 0.80° apart, 155° from Sun (15:27 to 17:33)

    2 events.

    """
  with_tool(() => {
    expect after_preface(year_from(text, "--only conjunctions")) == expected
  })
}

test "a day of 300 hours has a wider clock, even across the new year" with scenarios {
  text = bare_world(3).replace("calendar", "calendar\nhours 300")
    + home_moon("Moon", 390_000, 1.9, "phase 155")
  expected = """
    Year 1
      1 Only 1  039:48  Annular eclipse of Sun by Moon (037:31 to 042:05)
      2 Only 1  026:18  Total eclipse of Moon (024:01 to 028:36)
      3 Only 1  012:49  Annular eclipse of Sun by Moon (010:32 to 015:06)
      3 Only 1  299:20  Total eclipse of Moon (3 Only 1 297:02 to 1 Only 2 001:37)

    Year 2
      1 Only 2  285:51  Annular eclipse of Sun by Moon (283:34 to 288:07)
      2 Only 2  272:21  Total eclipse of Moon (270:04 to 274:39)
      3 Only 2  258:52  Annular eclipse of Sun by Moon (256:35 to 261:09)

    7 events.

    """
  with_tool(() => {
    for options in ["", "--plain"] {
      expect after_preface(run_command("- --years 2 {options}", input: text).stdout) == expected
    }
  })
}

test "a moon's inclination isn't measured from the home world's orbit" with scenarios {
  text = bare_world(60) + "inclination 7\nphase 60\n" + home_moon("Moon", 390_000, 27.0)
  with_tool(() => {
    expect year_from(text, "--step 10").ends_with("radians.\n\n0 events.\n")
    expect year_from(text.replace("inclination 7", ""), "--step 10").contains("eclipse of")
  })
}

test "an orbit that's too elongated is explained, and no almanac is written" with scenarios {
  with_tool(() => {
    refused = run_command("-", input: circles + planet("Comet", 30.0, 9e4, "eccentricity 0.995"))
    expect refused.exit_code == 1 and refused.stdout == ""
    expect refused.stderr.starts_with(
      "almanac: -:21: Comet's orbit is too elongated to solve reliably"
    )
  })
}

test "other failures and their exit codes" with scenarios {
  with_tool(() => {
    expect run_command("-", input: "")
      == CommandResult { exit_code: 1, stderr: "almanac: -: there's no `almanac` section\n" }
    expect run_command("x")
      == CommandResult { exit_code: 2, stderr: "almanac: \"x\": no such file or folder\n" }
    expect run_command("short.sky --step 0").exit_code == 2
    expect run_command("short.sky --from 1000000 --years 1").exit_code == 0
    expect run_command("short.sky --from 1000000 --years 2") == CommandResult {
      exit_code: 2,
      stderr: "almanac: the almanac can't go past the year 1000000, so ask for fewer --years\n",
    }
  })
}

test "the help doesn't tie --step to --local" with scenarios {
  with_tool(() => {
    expect run_command("--help").stdout.contains("how often to check the sky, in minutes (")
  })
}

test "two lines that are run together are refused" with scenarios {
  with_tool(() => {
    for (line, first, second, text) in [
      (4, "month Light 182", "month Dark 182", one_moon.replace("182\nmonth", "182 month")),
      (4, "era AF", "hours 30", one_moon.replace("calendar", "calendar\nera AF hours 30")),
      (
        12,
        "moon Sela",
        "inclination 5",
        one_moon.replace("inclination 5\n", "").replace("Sela", "Sela inclination 5"),
      ),
    ] {
      expect run_command("- --years 1", input: text) == CommandResult {
        exit_code: 1,
        stderr: "almanac: -:{line}: `{first}` and `{second}` are run together, and each needs its own line\n",
      }
    }
  })
}

test "a name may have a keyword in it" with scenarios {
  text = one_moon
    .replace("month Light", "era of the long hours\nmonth Second month")
    .replace("Dark", "Harvest moon")
    .replace("Sela", "Old radius")
  expected = """
    Year 1 of the long hours
        1 Second month 1  00:00  Total eclipse of Old radius (before this almanac to 02:59)
       16 Second month 1  01:04  Partial eclipse of Aurel by Old radius (15 Second month 23:33 to 16 Second month 02:34)
      166 Second month 1  13:10  Partial eclipse of Aurel by Old radius (12:10 to 14:11)
      181 Second month 1  14:14  Total eclipse of Old radius (11:15 to 17:13)
       14 Harvest moon 1  15:17  Partial eclipse of Aurel by Old radius (13:26 to 17:08)
      180 Harvest moon 1  04:28  Total eclipse of Old radius (01:31 to 07:25)

    6 events.

    """
  with_tool(() => {
    expect after_preface(year_from(text, "--only eclipses")) == expected
  })
}
