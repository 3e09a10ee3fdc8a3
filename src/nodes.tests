import sim
import ./description
import ./examples { circles, moon }
import ./orbit
import ./plain_search

test "two moons only meet in the windows, which are a small part of the time" (_seed: u64) {
  shapes = [0.0, 0.1, 0.6, 0.95]
  turned = "node {Sim.below(360)}\nperiapsis {Sim.below(360)}\nphase {Sim.below(360)}"
  tilt = sim.one_of([20, 90, 160])
  sky = description.parse(
    circles.replace("home Earth", "home Earth\nconjunction 5").replace("27.69", "1.69")
      + "eccentricity {sim.one_of(shapes)}\nperiapsis {Sim.below(360)}\n"
      + moon(
        "Mene",
        "Earth",
        2e5,
        0.71,
        "eccentricity {sim.one_of(shapes)}\ninclination {tilt}\n{turned}",
      )
  )
  first = sim.one_of([0, 1_000_000_000_000]) + Sim.below(10_000)
  times = Timeline { first, last: first + 3000 * 23, stride: 23 }
  crossing = Nodes.of(sky.bodies[1].orbit, sky.bodies[2].orbit, 5.001.to_radians(), times.stride)
    else panic("the circles are far apart")
  windows = crossing.windows(times, 0, times.steps())
  for run in plain_search.search(sky, [:conjunction(1, 2)], times)[0] {
    expect windows.any(window => window.from <= run.first and run.last < window.to)
  }

  if sky.bodies.all(body => body.orbit.eccentricity <= 0.1) {
    expect windows.sum(window => window.to - window.from) < 3000 / 10
  }
}

test "moons in one plane have no nodes" {
  sky = description.parse(circles + moon("Mene", "Earth", 2e5, 9.0))
  expect Nodes.of(sky.bodies[1].orbit, sky.bodies[2].orbit, 0.01, 60) is none
}

test "a moon's passes take in the steps that only rounding puts on the arc" {
  path = Orbit(orbit.Elements { distance: 1.0, period: 1000.7 }, 0)
  near = Arc { start: 0.3, length: 0.1 }

  // This late, a mean anomaly is rounded to about a step's worth.
  first = 5e15 + each(0.0, 123.0, 777.0)
  passes = Passes(path, near, first, 1.0, 20_000)
  for step in 0..20_000 {
    turns = path.turns_at(first + F64(step))
    if near.start <= turns - turns.floor() <= near.start + near.length {
      pass = ((F64(step) - passes.first_arrival) * passes.rate).floor()
      expect pass >= 0.0 and F64(step) <= passes.arrival(pass) + passes.stay
    }
  }

  expect not passes.is_vague()
}
