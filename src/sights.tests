import sim
import ./description
import ./examples { circles }
import ./watch { Gauge }

test "an eclipse's depths by a forecast are within their error of the plain ones" (_seed: u64) {
  sky = description.parse(
    circles.replace("696000", sim.one_of(["1000", "696000", "30000000"]))
      + "eccentricity {sim.one_of([0.0, 0.1, 0.6])}\ninclination {sim.one_of([0, 1, 5])}\nnode 90\nperiapsis -90"
  )
  (watched, new_moon) = sim.one_of([(watch.Watch.lunar_eclipse(1), 0), (:solar_eclipse(1), 21_600)])
  (minute, offset) = (new_moon + Sim.below(200), Sim.below(1 << Sim.below(12)))
  gauge = Gauge(sky)
  lookout = Lookout(sky, gauge, watched, -5000, 30_000)
  var ahead = Forecast(), stage = Scene()
  ahead.center_on(lookout, [F64(minute - offset); rows.block_size], 1)
  ahead.place(watched, [F64(minute); rows.block_size], 1, edit stage)
  [guessed, plain] = [
    (stage.sun.at(0), stage.second.at(0)),
    (sky.position(0, minute), sky.position(1, minute)),
  ].map(((sun, at)) => {
    moon = sky.bodies[1].at(at)
    if new_moon == 0 {
      gauge.shadow_on_moon(sun, moon).depths()
    } else {
      gauge.shadow_on_home(sun, moon).depths()
    }
  }) else panic("there are two")

  error = depth_error(sky, 1, ahead.doubt(lookout, F64(offset)))
  expect (guessed.all_in - plain.all_in).abs() <= error
  expect (guessed.umbra - plain.umbra).abs() <= error
  expect (guessed.antumbra - plain.antumbra).abs() <= error
}

test "a depth that the error could change is left to the plain writer" {
  found = Depths { all_in: -5.0, umbra: 0.5, antumbra: -9.0 }
  expect (position_of(found, 0.4), position_of(found, 0.6)) == (1.0, -1.0)
}

test "a figure that a forecast's error could change is left to the plain writer" {
  sky = description.parse(circles + "phase 0.253\n" + examples.planet("Mars", 2.0, 900.0))
  lookout = Lookout(sky, Gauge(sky), :conjunction(1, 2), 0, 1000)
  var viewer = Viewer()
  viewer.stage.look_at(sky, lookout.watched, rows.zeros, 1)
  viewer.measure(lookout, 0.001.to_radians(), 1)
  expect viewer.figures(0) == Figures { first: 25, second: 180 }
  viewer.measure(lookout, 0.003.to_radians(), 1)
  expect viewer.figures(0) is none
}
