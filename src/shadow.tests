fn ball(x: F64, y: F64, radius: F64) -> Ball { Ball { center: Vector { x, y, z: 0.0 }, radius } }

// The real sun, Earth and Moon, with the target this far behind the caster and off its shadow's
// axis.
fn on_earth(behind: F64, aside: F64) -> Shadow {
  Shadow(ball(-149.2e6, 0.0, 696_000.0), ball(0.0, 0.0, 1737.0), ball(behind, aside, 6378.0))
}

fn on_moon(behind: F64, aside: F64) -> Shadow {
  Shadow(ball(-149.6e6, 0.0, 696_000.0), ball(0.0, 0.0, 6378.0), ball(behind, aside, 1737.0))
}

test "the Moon's shadow touches the Earth out to the published 1.55 Earth radii" {
  expect on_earth(384_400.0, 1.54 * 6378.0).reach() > 0.0
  expect on_earth(384_400.0, 1.56 * 6378.0).reach() < 0.0
}

test "there's no shadow on the sunward side" {
  expect on_earth(-384_400.0, 0.0).reach() < 0.0
  expect on_moon(-384_400.0, 0.0).reach() < 0.0
}

test "a near Moon makes a total eclipse, a far one a ring, and one that's off center neither" {
  expect on_earth(363_000.0, 0.0).depth() == :umbra
  expect on_earth(405_000.0, 0.0).depth() == :antumbra
  expect on_earth(each(363_000.0, 405_000.0), 7000.0).depth() == :penumbra

  // The umbra is 373,300 km long, so here it reaches the ground but not the Earth's center.
  expect on_earth(377_000.0, 0.0).depth() == :umbra
}

test "the Earth's umbra is 4,600 km in radius at the Moon, and its penumbra 8,200" {
  expect on_moon(384_400.0, 4550.0 - 1737.0).depth() == :all_in_umbra
  expect on_moon(384_400.0, 4650.0 - 1737.0).depth() == :umbra
  expect on_moon(384_400.0, 4550.0 + 1737.0).depth() == :umbra
  expect on_moon(384_400.0, 4650.0 + 1737.0).depth() == :penumbra
  expect on_moon(384_400.0, 8150.0 + 1737.0).reach() > 0.0
  expect on_moon(384_400.0, 8250.0 + 1737.0).reach() < 0.0
}

test "a caster that's larger than its sun has an umbra that never ends" {
  shadow = Shadow(ball(-1e6, 0.0, 5000.0), ball(0.0, 0.0, 6000.0), ball(1e7, 0.0, 9000.0))
  expect shadow.reach() > 0.0 and shadow.depth() == :all_in_umbra
}
