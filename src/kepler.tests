import math { pi }

fn is_solution(e: F64, mean: F64, anomaly: F64) -> Bool {
  (anomaly - e * anomaly.sin() - mean).abs() <= 1e-12
}

// Meeus, Astronomical Algorithms, example 30.a.
expect (solve(0.1, 5.0.to_radians()).anomaly.to_degrees() - 5.554589).abs() < 1e-6

// On a circle, the two anomalies are the same.
expect solve(0.0, 1.25).anomaly == 1.25

test "every orbit that's allowed is solved at every point" {
  for percent in 0..=99 {
    e = F64(percent) / 100.0
    for i in -500..=500 {
      mean = pi * (F64(i) / 500.0)
      expect is_solution(e, mean, solve(e, mean).anomaly)
    }
  }
}

test "the most elongated orbit is solved just beside its closest approach" {
  var mean = 1.0
  while mean > 1e-300 {
    expect is_solution(0.99, mean, solve(max_eccentricity, mean).anomaly)
    expect is_solution(0.99, -mean, solve(max_eccentricity, -mean).anomaly)
    mean *= 0.97
  }
}

test "generated orbits and dates are solved" (shape: u16, date: i32) {
  e = max_eccentricity * (F64(shape) / 65_535.0)
  mean = pi * (F64(date) / 2_147_483_648.0)
  expect is_solution(e, mean, solve(e, mean).anomaly)
}

expect Eccentricity.of(0.9901) is none
expect Eccentricity.of(-0.1) is none
expect Eccentricity.of(F64.nan()) is none
