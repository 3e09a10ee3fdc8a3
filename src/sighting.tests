import ./description
import ./examples { circles, moon, planet }

const day = 24 * 60

// With no tilt, the sun is up at the camp from 06:00 to 18:00 of its own time. A body at Luna's
// distance sets 0.95 degrees early, and rises as late.
fn with_camp(text: Str, longitude: F64 = 0.0, latitude: F64 = 0.0) -> Sky {
  description.parse("{text}\nplace Camp\nlatitude {latitude}\nlongitude {longitude}")
}

fn parts(sky: Sky, watched: Watch, first: Minute, last: Minute, stride: Int = 60) -> List<Event> {
  find(sky, [watched], Timeline { first, last, stride }, sky.places[0])
}

fn minutes(found: [Event]) -> List<(Int, Int, Int)> {
  found.map(part => (part.begins, part.peak, part.ends))
}

// Luna is eclipsed for 177 minutes on each side of this one.
const full = 30 * day

fn lunar_eclipse_from(longitude: F64) -> List<(Int, Int, Int)> {
  minutes(parts(with_camp(circles, longitude), :lunar_eclipse(1), full - day, full + day))
}

test "an eclipse of a moon is seen while the moon is up, and is greatest among those minutes" {
  expect lunar_eclipse_from(0.0) == [(full - 177, full, full + 177)]
  expect lunar_eclipse_from(90.0) == [(full - 177, full - 4, full - 4)]
  expect lunar_eclipse_from(-90.0) == [(full + 4, full + 4, full + 177)]
  expect lunar_eclipse_from(180.0) == []
}

test "a single seen minute counts, though it's between two steps" {
  // Luna crosses 42.775 degrees of the sky in 177 minutes.
  expect lunar_eclipse_from(131.7) == [(full - 177, full - 177, full - 177)]
  expect lunar_eclipse_from(131.9) == []
}

test "an eclipse of the sun needs daylight, and the moon's shadow on the place itself" {
  (longitude, latitude, count) =
    each((180.0, 0.0, 1), (180.0, 30.0, 1), (180.0, 40.0, 0), (0.0, 0.0, 0))
  found = parts(with_camp(circles, longitude, latitude), :solar_eclipse(1), 14 * day, 16 * day)
  expect found.map(part => part.peak) == List.filled(count, 15 * day)
}

// These two stay together, opposite the sun.
const pair = circles + planet("Mars", 2.0, 360.0) + planet("Jove", 3.0, 360.0)

test "a conjunction is listed once, from its first dusk to its last dawn" {
  found = parts(with_camp(pair, 0.1), :conjunction(1, 2), day / 2, 3 * day + day / 2)
  expect found.map(part => (part.begins, part.ends)) == [(18 * 60 + 24, 3 * day + 5 * 60 + 35)]
}

test "only two of the home world's moons can be seen together by day" {
  // All of these are beside the sun at first, when it's midday at the camp.
  text = circles
    + "phase 180\n"
    + planet("Mars", 2.0, 900.0, "phase 180")
    + moon("Mene", "Earth", 2e5, 9.0, "phase 180")
    + moon("Pip", "Mars", 9e3, 1.0)
  (mars, luna, mene, pip) = (1, 2, 3, 4)
  watched: Watch = each(:conjunction(luna, mene), :conjunction(mars, luna), :conjunction(luna, pip))
  sky = with_camp(text, 180.0)
  expect watch.margin_at(sky, watched, 0) >= 0.0
  expect parts(sky, watched, 0, 60).size == Int(watched == :conjunction(luna, mene))
}

test "a double full moon needs both moons up" {
  // Mene is 10 degrees east of Luna, and sets 1.83 degrees early.
  text = circles + moon("Mene", "Earth", 2e5, 9.0, "phase 10")
  (longitude, count) = each((-79.0, 0), (-78.0, 1), (89.0, 1), (90.0, 0))
  expect parts(with_camp(text, longitude), :double_full_moon(1, 2), 0, 0).size == count
}

test "an event is cut off only if it's seen on both sides of the almanac's end" {
  (dusk, dawn) = (18 * 60 + 24, day + 5 * 60 + 35)
  (early, late) = (each(-1, 0, 1), each(-1, 0, 1))
  found = parts(with_camp(pair, 0.1), :conjunction(1, 2), dusk + early, dawn - late)
  expect found.map(part => (part.began_earlier, part.ends_later)) == [(early == 1, late == 1)]
}

test "the gap in two events that a long step joins isn't seen" {
  // Luna is full at every other midnight, which is midday at the camp, and is up in between.
  sky = with_camp(circles.replace("27.692307692307693", "{360.0 / 181.0}"), 180.0)
  times = Timeline { first: 0, last: 2 * day, stride: 2 * day }
  expect find(sky, [:lunar_eclipse(1)], times, none).map(event => event.ends - event.begins)
    == [2 * day]
  expect sky.places[0].horizon(F64(day)).is_up(sky.position(1, day))
  expect find(sky, [:lunar_eclipse(1)], times, sky.places[0]) == []
}

test "parts that peak in one minute are in the order of their watches" {
  // Mars is ahead of Jove, so Luna passes Jove first. Both passes end after dusk.
  sky = with_camp(
    circles + planet("Mars", 2.0, 360.0, "phase 0.1") + planet("Jove", 3.0, 360.0),
    -100.0,
  )
  watches: List<Watch> = [:conjunction(1, 3), :conjunction(2, 3)]
  times = Timeline { first: 0, last: 300, stride: 60 }
  expect find(sky, watches, times, none).map(event => event.watched) == watches.reversed()
  found = find(sky, watches, times, sky.places[0])
  expect found.map(part => part.watched) == watches and found[0].peak == found[1].peak
}

test "the earliest of the greatest minutes is the height" {
  // These barely move, so that every minute has the very same margin.
  text = circles.replace("period 360", "period 1e12")
    + planet("Mars", 2.0, 1e12)
    + planet("Jove", 3.0, 1e12)
  found = parts(with_camp(text, 0.1), :conjunction(1, 2), day / 2, 2 * day)
  expect minutes(found) == [(18 * 60 + 24, 18 * 60 + 24, 2 * day)]
}
