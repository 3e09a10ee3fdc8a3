// Events that have several peaks, in both searches.
import sim
import server/scenarios
import ./description
import ./examples { circles }
import ./main { after_preface, with_tool, year_from }
import ./searches { agreed_events, conjunctions }

test "a conjunction that comes close twice is dated at the closer pass" with scenarios {
  text = examples.sample().replace("conjunction 1 ", "conjunction 5 ")
  with_tool(() => {
    expect year_from(text, "--from 587 --step 1440 --only conjunctions").contains(
      "  20 Embers 587      14:25  Conjunction of Cinder and Veil, 0.02° apart, 18° from Aurel (16 Embers 20:47 to 23 Frostgate 21:38)\n"
    )
  })
}

test "two moons whose passes are nearly as close are dated at the closer" with scenarios {
  expected = """
    Year 28
      30 Mo A 28  05:44  Conjunction of M0 and M2, 1.40° apart, 50° from Sol (29 Mo A 19:04 to 31 Mo A 20:22)
       2 Mo C 28  11:26  Conjunction of M0 and M2, 0.14° apart, 101° from Sol (06:12 to 16:33)
      10 Mo C 28  17:38  Conjunction of M0 and M2, 0.90° apart, 140° from Sol (10 Mo C 11:02 to 11 Mo C 01:57)
      14 Mo C 28  02:56  Conjunction of M0 and M2, 1.26° apart, 127° from Sol (13 Mo C 17:18 to 14 Mo C 10:42)
      26 Mo D 28  00:52  Conjunction of M0 and M2, 1.08° apart, 67° from Sol (25 Mo D 18:06 to 26 Mo D 08:51)
      28 Mo D 28  19:58  Conjunction of M0 and M2, 1.03° apart, 163° from Sol (28 Mo D 12:50 to 29 Mo D 02:00)
       2 Mo E 28  16:04  Conjunction of M0 and M2, 0.31° apart, 33° from Sol (10:43 to 21:14)
      12 Mo E 28  00:30  Conjunction of M0 and M2, 1.23° apart, 58° from Sol (11 Mo E 15:05 to 14 Mo E 11:14)
      27 Mo G 28  02:00  Conjunction of M0 and M2, 0.82° apart, 166° from Sol (26 Mo G 20:09 to 27 Mo G 08:17)
       3 Mo H 28  23:33  Conjunction of M0 and M2, 0.66° apart, 37° from Sol (3 Mo H 17:59 to 4 Mo H 04:49)
      11 Mo H 28  20:39  Conjunction of M0 and M2, 0.48° apart, 167° from Sol (11 Mo H 15:06 to 12 Mo H 01:56)

    11 events.

    """
  with_tool(() => {
    expect after_preface(
      year_from(examples.crossing_moons, "--from 28 --step 240 --only conjunctions")
    ) == expected
  })
}

test "an event of any kind is dated at its greatest minute, however many peaks it has" (
  _seed: u64,
) {
  text = examples.any_wobbling_sky()
  trace(text)
  sky = description.parse(text)
  (first, stride) = (Sim.below(1000), sim.one_of([20, 60, 150]))
  for event in agreed_events(
    text,
    Timeline { first, last: first + 3000, stride },
    5 + Sim.below(200),
  ) {
    margins = List.filled_by(
      event.ends + 1 - event.begins,
      k => watch.margin_at(sky, event.watched, event.begins + k),
    )
    top = margins.find_max_by(margin => margin) else panic("an event has a minute")
    (up, down) =
      (margins[..top + 1].last_items(2 * stride + 1), margins[top..].first_items(2 * stride + 1))
    if up.is_sorted() and down.reversed().is_sorted() {
      expect margins[event.peak - event.begins] == margins[top]
    }
  }
}

test "the searches agree on a height among crests that only a late date's rounding makes" {
  text = circles + examples.moon("Mene", "Earth", 2e5, 360.0 / 13.0, "phase 0.9")
  first = each(100_000_000_000, 500_000_000_000)
  found = agreed_events(text, Timeline { first, last: first + 300 * 60, stride: each(7, 60) }, 100)
  expect conjunctions(found).size == 1
}
