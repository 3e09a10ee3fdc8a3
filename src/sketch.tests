import sim
import ./calendar
import ./description
import ./examples
import ./timeline { Timeline }

test "the rough sine and cosine are as close as they're said to be" {
  for i in -20_001..=20_001 {
    angle = F32(pi * F64(i) / 20_000.0)
    (sine, cosine) = sin_cos(angle)
    expect (F64(sine) - F64(angle).sin()).abs() <= sine_error / 2.0
    expect (F64(cosine) - F64(angle).cos()).abs() <= sine_error / 2.0
  }
}

test "a body stays within its slack" (_seed: u64) {
  seen = description.parse(examples.any_sky())
  body = Sim.below(seen.bodies.size)
  times = Timeline {
    first: examples.any_timeline(1).first,
    last: calendar.max_minute,
    stride: 1 << Sim.below(13),
  }

  var dates = Grid(), done = grid.Progress {}
  expect dates.lay_out(times, 8, [grid.Window { from: 0, to: 320 }], edit done)
  var easel = Easel(), course = Course {}, drawn = Sketch {}
  for path in seen.orbits_to(body) { easel.trace(path, dates, copy course, edit course) }
  easel.draw(course, dates, edit drawn)
  for moment in 0..320 {
    (k, part) = (moment / 8, F32(moment % 8) / 8.0)
    from = drawn.directions.at(k)
    sketched = from.moved(drawn.directions.at(k + 1).minus(from), part)
    error = Point.of(seen.position(body, times.minute(moment)).direction()).minus(sketched)
    expect error.dot(error).sqrt() <= drawn.slack[k]
  }
}
