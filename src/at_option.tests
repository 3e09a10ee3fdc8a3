// The command with --at. The rule for a seen minute is tested in sighting.tests.
import server/scenarios { CommandResult, run_command }
import ./examples { camp, inner_ilmere, oth }
import ./main { after_preface, with_tool, year_from }

test "a whole almanac from a place" with scenarios {
  expected = """
    The Almanac of Ilmere, seen from Greyford, for the year 401 AF

    Warning: the time step is 60 minutes. Events shorter than that may be missed,
    and two of a kind with a shorter gap between them may be listed as one.

    Each entry is dated at its height, and then says when it begins and ends.
    Each is just the part that's seen from Greyford. Times are those of longitude 0.
    A full moon is at least 99% lit, and a conjunction is within 1°.
    Gaps are measured from Ilmere's center, and can look wider or narrower from Greyford.
    Kepler's equation is solved to within 1e-12 radians.

    Year 401 AF
      21 Deepwinter 401  05:04  Total eclipse of Sela, 16° up in the W (02:14 to 06:46)
       2 Thaw 401        05:30  Conjunction of Veil and Marrow, 0.36° apart, 28° from Aurel, 4° up in the SE (1 Thaw 05:09 to 3 Thaw 05:28)
       5 Thaw 401        02:30  Double full moon, Sela 99.9% and Korrin 99.6% lit, 35° up in the SW (4 Thaw 20:49 to 5 Thaw 06:08)
      19 Seedfall 401    04:02  Total eclipse of Korrin, 0° up in the SW (03:05 to 04:02)
      31 Seedfall 401    01:07  Total eclipse of Korrin, 17° up in the SW (30 Seedfall 23:29 to 31 Seedfall 02:46)
       4 Harvest 401     02:44  Conjunction of Marrow and Korrin, 0.85° apart, 99° from Aurel, 57° up in the SE (02:22 to 03:05)
      15 Embers 401      17:47  Penumbral eclipse of Korrin, 13° up in the E (17:17 to 18:16)

    7 events.

    """
  with_tool(() => {
    expect year_from(inner_ilmere(), "--at Greyford") == expected
  })
}

test "a place has its own kinds of eclipse of the sun" with scenarios {
  expected = """
    Year 401 AF
       6 Deepwinter 401  17:39  Partial eclipse of Aurel by Sela, 8% hidden, 3° up in the S (16:49 to 18:29)
      21 Deepwinter 401  05:04  Total eclipse of Sela, 38° up in the S (02:14 to 07:53)
      19 Seedfall 401    04:35  Total eclipse of Korrin, 6° up in the S (03:05 to 06:04)
      37 Seedfall 401    19:40  Partial eclipse of Aurel by Korrin, 0% hidden, 39° up in the SW (19:35 to 19:45)
      34 Long Gold 401   19:38  Total eclipse of Aurel by Sela, 100% hidden, 33° up in the SW (18:28 to 20:46)
      20 Embers 401      17:44  Partial eclipse of Aurel by Korrin, 13% hidden, 9° up in the S (17:28 to 18:01)
      27 Embers 401      13:36  Total eclipse of Korrin, 0° up in the NW (12:16 to 13:36)
      39 Embers 401      09:33  Total eclipse of Korrin, 27° up in the W (08:15 to 10:51)

    8 events.

    """
  with_tool(() => {
    written = year_from(inner_ilmere(), "--only eclipses --at 'Cold Harbor'")
    expect written.starts_with(
      "The Almanac of Ilmere, seen from Cold Harbor, for the year 401 AF (eclipses only)\n"
    )
    expect after_preface(written) == expected
  })
}

test "a southern place, on a backward world with long days and midsummer on a leap day"
    with scenarios {
  expected = """
    Year 8
       7 Wet 8  02:17  Total eclipse of Wee, 85° up in the W (00:54 to 03:41)
       7 Wet 8  09:48  Conjunction of Ash and Wee, 0.67° apart, 171° from Ra, 23° up in the SW (07:38 to 11:08)
      16 Wet 8  08:50  Conjunction of Ash and Wee, 1.65° apart, 158° from Ra, 4° up in the SW (06:58 to 08:59)
      43 Wet 8  28:04  Conjunction of Ash and Wee, 0.28° apart, 90° from Ra, 24° up in the W (43 Wet 25:44 to 44 Wet 00:24)

    4 events.

    """
  with_tool(() => {
    expect after_preface(year_from(oth, "--step 90 --at Reef")) == expected
  })
}

test "a place needs no tilt, and changes nothing without --at" with scenarios {
  from_camp = """
    Year 1
       1 Only 1  00:00  Total eclipse of Moon, 60° up in the E (before this almanac to 02:48)
      15 Only 1  14:31  Annular eclipse of Sun by Moon, 80% hidden, 82° up in the W (12:42 to 16:15)

    2 events.

    """
  from_anywhere = """
    Year 1
       1 Only 1  00:00  Total eclipse of Moon (before this almanac to 02:48)
      15 Only 1  14:16  Annular eclipse of Sun by Moon (11:29 to 17:04)

    2 events.

    """
  with_tool(() => {
    expect after_preface(year_from(camp, "--at Camp")) == from_camp
    expect after_preface(year_from(camp, "")) == from_anywhere
    expect year_from(camp, "") == year_from(camp.cut_text("place").0, "")
  })
}

test "an unknown place is refused with the known ones" with scenarios {
  with_tool(() => {
    expect run_command("- --at Nowhere", input: inner_ilmere()) == CommandResult {
      exit_code: 2,
      stderr: "almanac: no place is named `Nowhere`. The description has Greyford, Cold Harbor\n",
    }

    expect run_command("short.sky --at Earth") == CommandResult {
      exit_code: 2,
      stderr: "almanac: no place is named `Earth`. The description has no places\n",
    }
  })
}

test "a midsummer that's missing or doesn't exist is refused, even without --at" with scenarios {
  with_tool(() => {
    for (options, text) in [
      ("", inner_ilmere().replace("23 Highsun", "46 Highsun")),
      ("--at Camp", camp.replace("home Home", "home Home\ntilt 23")),
    ] {
      refused = run_command("- --years 1 {options}", input: text)
      expect refused.exit_code == 1
        and refused.stdout == ""
        and refused.stderr.contains("midsummer")
    }
  })
}
