fn is_at(place: Vector, x: F64, y: F64, z: F64) -> Bool {
  place.minus(Vector { x, y, z }).length() < 1e-6
}

test "a body starts at its nearest, is farthest half a period later, and comes back" {
  elements = Elements { distance: 100.0, period: 1000.0, eccentricity: 0.5 }
  orbit = Orbit(elements, 7000)
  expect is_at(orbit.offset_at(7000), 50.0, 0.0, 0.0) and elements.nearest() == 50.0
  expect is_at(orbit.offset_at(7500), -150.0, 0.0, 0.0) and elements.farthest() == 150.0
  expect is_at(orbit.offset_at(each(0, 8000, 1_000_007_000)), 50.0, 0.0, 0.0)
  expect is_at(orbit.seen_from_body().offset_at(7000), -50.0, 0.0, 0.0)
}

test "each angle turns the orbit in the usual direction" {
  circle = Elements { distance: 100.0, period: 1000.0 }
  expect is_at(Orbit(circle, 0).offset_at(250), 0.0, 100.0, 0.0)
  expect is_at(Orbit(Elements { ..circle, phase: 90.0 }, 0).offset_at(0), 0.0, 100.0, 0.0)
  expect is_at(Orbit(Elements { ..circle, periapsis: 90.0 }, 0).offset_at(0), 0.0, 100.0, 0.0)
  expect is_at(Orbit(Elements { ..circle, inclination: 180.0 }, 0).offset_at(250), 0.0, -100.0, 0.0)

  polar = Orbit(Elements { ..circle, inclination: 90.0, node: 90.0 }, 0)
  expect is_at(polar.offset_at(0), 0.0, 100.0, 0.0)
  expect is_at(polar.offset_at(250), 0.0, 0.0, 100.0)
}

test "a body sweeps out equal areas in equal times" {
  orbit = Orbit(Elements { distance: 1.0, period: 1e6, eccentricity: 0.8, node: 30.0 }, 0)
  area_of_ellipse = 0.6 * tau / 2.0
  for minute in 0..1_000_000 by 9973 {
    (a, b) = (orbit.offset_at(minute), orbit.offset_at(minute + 1))
    swept = (a.x * b.y - a.y * b.x) / 2.0
    expect (swept * 1e6 / area_of_ellipse - 1.0).abs() < 1e-5
  }
}
