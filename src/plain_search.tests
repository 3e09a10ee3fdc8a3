import ./description
import ./examples { circles, moon }

fn hours_of(runs: [Run]) -> List<(Int, Int, Int)> {
  runs.map(run => (run.first, run.peak, run.last))
}

const two_months = Timeline { first: 0, last: 60 * 24 * 60, stride: 60 }

test "a moon in the plane of the orbit makes an eclipse at each new and full moon" {
  found = search(description.parse(circles), [:solar_eclipse(1), :lunar_eclipse(1)], two_months)

  // The moon gains half a degree an hour on the sun, and the shadows reach about 1.5 degrees.
  expect hours_of(found[0]) == [(358, 360, 362), (1078, 1080, 1082)]
  expect hours_of(found[1]) == [(0, 0, 2), (718, 720, 722), (1438, 1440, 1440)]
}

test "moons that are full every 30 and every 20 days are full together every 60" {
  sky = description.parse(circles + moon("Mene", "Earth", 3e5, 360.0 / 19.0))

  // The quicker one gains 0.75 degrees an hour, and is full within 11.46.
  expect hours_of(search(sky, [:double_full_moon(1, 2)], two_months)[0])
    == [(0, 0, 15), (1425, 1440, 1440)]
}
