import ./space { Vector }

// The sun's radius is 1.
fn eclipse(moon: F64, apart: F64) -> (Depth, Int)? {
  disks = Disks { sun: 1.0, moon, apart }
  if disks.overlap() { (disks.depth(), disks.percent_hidden()) } else { none }
}

test eclipse {
  1.5, 0.5                   => (:umbra, 100)
  1.5, 0.500_000_000_000_001 => (:penumbra, 99)
  1.0, 0.0                   => (:umbra, 100)
  1.0, 1e-20                 => (:penumbra, 99)
  1.0, 1.0                   => (:penumbra, 39)
  1.0, 1.999_999_999_999_999 => (:penumbra, 0)
  1.0, 2.0                   => none
  0.5, 0.5                   => (:antumbra, 25)
  0.5, 0.501                 => (:penumbra, 24)
  0.999, 0.0                 => (:antumbra, 99)
  1e9, 1e9 + 0.5             => (:penumbra, 19)
}

test "what's hidden is what adding up thin strips of the sun gives" (size: u8, gap: u8) {
  moon = F64(1 + Int(size)) / 64.0
  apart = (1.0 + moon) * F64(gap) / 256.0
  var area = 0.0
  for strip in 0..2000 {
    x = (F64(strip) + 0.5) / 1000.0 - 1.0
    square = min(1.0 - x * x, moon * moon - (x - apart).powi(2))
    if square > 0.0 { area += 2.0 * square.sqrt() / 1000.0 }
  }

  hidden = F64(Disks { sun: 1.0, moon, apart }.percent_hidden())
  expect -0.01 < 100.0 * area / pi - hidden < 1.01
}

test "a disk reaches to where the line of sight touches its ball" {
  disks = Disks(
    Ball { center: Vector { x: 8.0, y: 0.0, z: 0.0 }, radius: 4.0 },
    Ball { center: Vector { x: 0.0, y: 1.0, z: 0.0 }, radius: 1.000_000_000_000_001 },
  )
  expect [disks.sun, disks.moon, disks.apart].map(degrees => degrees.to_fixed(3))
    == ["30.000", "90.000", "90.000"]
}
