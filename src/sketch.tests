import sim
import ./calendar
import ./description
import ./examples
import ./sky { Sky }
import ./timeline { Timeline }

test "the rough sine and cosine are as close as they're said to be" {
  for i in -20_001..=20_001 {
    angle = F32(pi * F64(i) / 20_000.0)
    (sine, cosine) = sin_cos(angle)
    expect (F64(sine) - F64(angle).sin()).abs() <= sine_error / 2.0
    expect (F64(cosine) - F64(angle).cos()).abs() <= sine_error / 2.0
  }
}

// Returns the greatest slack, once the body has kept within it at every step.
fn greatest_slack(sky: Sky, body: Size, first: Int, stride: Int) -> F32 {
  times = Timeline { first, last: calendar.max_minute, stride }
  var dates = Grid(), done = grid.Progress {}
  expect dates.lay_out(times, 8, [grid.Window { from: 0, to: 320 }], edit done)
  var easel = Easel(), course = Course {}, drawn = Sketch {}
  for path in sky.orbits_to(body) { easel.trace(path, dates, copy course, edit course) }
  easel.draw(course, dates, edit drawn)
  for moment in 0..320 {
    (k, part) = (moment / 8, F32(moment % 8) / 8.0)
    from = drawn.directions.at(k)
    sketched = from.moved(drawn.directions.at(k + 1).minus(from), part)
    error = Point.of(sky.position(body, times.minute(moment)).direction()).minus(sketched)
    expect error.dot(error).sqrt() <= drawn.slack[k]
  }

  drawn.slack[..40].max() else panic("there are 40")
}

test "a body stays within its slack" (_seed: u64) {
  sky = description.parse(examples.any_sky())
  _ = greatest_slack(
    sky,
    Sim.below(sky.bodies.size),
    examples.any_timeline(1).first,
    1 << Sim.below(13),
  )
}

test "a body stays within its slack when the date's rounding is most of the error" {
  for days in ["1.39", "3.69"] {
    sky = description.parse(examples.circles.replace("27.69", days))
    expect greatest_slack(sky, 1, 5_000_000_000_000_000, 1) < 0.1
  }
}

test "a body stays within its slack when it barely moves, so only the sketch's own errors count" {
  for e in [0.0, 0.1, 0.3, 0.5, 0.9, 0.99] {
    for phase in List.filled_by(30, i => 6.0 * F64(i)) + [0.01, 0.3, 3.0, 40.0, 170.0] {
      comet = examples.planet("Comet", 200.0, 1e9, "eccentricity {e}\nphase {phase}")
      slack = greatest_slack(description.parse(examples.circles + comet), 1, 0, 1)

      // Beside the most elongated orbit's closest approach, a sketch may rightly give up.
      expect slack < 0.1 or e == 0.99
    }
  }
}
