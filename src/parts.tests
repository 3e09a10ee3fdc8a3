import ./kepler
import ./timeline { Timeline }

test "a reading is the mean anomaly at which a moon is in that direction" {
  e = each(0.0, 0.06, 0.5, 0.9, kepler.max_eccentricity)
  flattening = (1.0 - e * e).sqrt()
  for i in -2000..=2000 {
    anomaly = tau * F64(i) / 4001.0
    distance = 1.0 - e * anomaly.cos()
    (x, y) = ((anomaly.cos() - e) / distance, flattening * anomaly.sin() / distance)
    found = reading(F32(e), F32(flattening), F32(0.87 * x), F32(0.87 * y))
    expect (F64(found) - (anomaly - e * anomaly.sin()) / tau).abs() <= reading_error / 4.0
  }
}

test "a dial keeps the moment that a moon passes, with no slack or cone to hide a reading's error" {
  path = Orbit(orbit.Elements { distance: 4e5, period: 2000.0, eccentricity: each(0.0, 0.5) }, 0)
  cone = Cone { body: 1, target: 2, is_opposite: false, angle: 0.0 }
  dial = Dial.of(path, cone) else panic("the cone is narrow")
  for minute in 500..2500 by 13 {
    times = Timeline { first: minute - 500, last: minute + 500, stride: 1 }
    var dates = Grid(), done = grid.Progress {}, turns = grid.blank
    expect dates.lay_out(times, 1000, [Window { from: 0, to: 1000 }], edit done)
    dates.turns(path, edit turns)

    // The target stands still where the moon is halfway through the interval.
    at = Point.of(path.offset_at(minute).direction())
    var target = Sketch {}, left = Parts()
    for k in 0..2 {
      (target.directions.xs[k], target.directions.ys[k]) = (at.x, at.y)
    }

    left.open(dates)
    left.narrow_by_dial(dial, turns, target, dates)
    expect 0.499 < left.lows[0] <= 0.5 <= left.highs[0] < 0.501
  }
}
