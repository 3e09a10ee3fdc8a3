import math { pi }
import ./rows { block_size }

fn is_solution(e: F64, mean: F64, anomaly: F64) -> Bool {
  (anomaly - e * anomaly.sin() - mean).abs() <= 1e-12
}

// Meeus, Astronomical Algorithms, example 30.a.
expect (solve(0.1, 5.0.to_radians()).anomaly.to_degrees() - 5.554589).abs() < 1e-6

// On a circle, the two anomalies are the same.
expect solve(0.0, 1.25).anomaly == 1.25

test "every orbit that's allowed is solved at every point" {
  for percent in 0..=99 {
    e = F64(percent) / 100.0
    for i in -500..=500 {
      mean = pi * (F64(i) / 500.0)
      expect is_solution(e, mean, solve(e, mean).anomaly)
    }
  }
}

test "the most elongated orbit is solved just beside its closest approach" {
  var mean = 1.0
  while mean > 1e-300 {
    expect is_solution(0.99, mean, solve(max_eccentricity, mean).anomaly)
    expect is_solution(0.99, -mean, solve(max_eccentricity, -mean).anomaly)
    mean *= 0.97
  }
}

test "generated orbits and dates are solved" (shape: u16, date: i32) {
  e = max_eccentricity * (F64(shape) / 65_535.0)
  mean = pi * (F64(date) / 2_147_483_648.0)
  expect is_solution(e, mean, solve(e, mean).anomaly)
}

expect Eccentricity.of(0.9901) is none
expect Eccentricity.of(-0.1) is none
expect Eccentricity.of(F64.nan()) is none

fn expect_block_matches_plain(e: Eccentricity, means: Row) {
  var out = Solutions {}
  solve_block(e, means, block_size, edit out)
  for k, mean in means {
    plain = solve(e, mean)
    expect out.anomalies[k].bits() == plain.anomaly.bits()
    expect out.sines[k].bits() == plain.sine.bits()
    expect out.cosines[k].bits() == plain.cosine.bits()
    expect is_solution(e, mean, out.anomalies[k])
  }
}

test "a block has the plain solver's bits, though its dates need different numbers of steps" {
  var means = [0.0; block_size]
  for k in 0..block_size / 2 {
    means[2 * k] = pi * 0.8.powi(4 * k)
    means[2 * k + 1] = -pi * (F64(k) / 31.0)
  }

  expect_block_matches_plain(each(0.0, 0.0167, 0.3, 0.9, max_eccentricity), means)
}

test "the quick solver is within the tolerance for every orbit that's allowed" {
  e = F64(each(0..=99)) / 100.0
  var means = rows.zeros, out = Solutions {}
  for block in 0..8 {
    for k in 0..block_size {
      means[k] = if block < 4 {
        pi * (F64(4 * k + block) / 255.0)
      } else {
        -pi * 0.96.powi(4 * k + block)
      }
    }

    solve_block_quickly(e, means, block_size, edit out)
    for k, mean in means { expect is_solution(e, mean, out.anomalies[k]) }
  }
}

test "generated blocks have the plain solver's bits" (shape: u16, start: i32, stride: i32) {
  var means = [0.0; block_size]
  for k in 0..block_size {
    means[k] = pi * (F64(i32.wrap(start + k * stride)) / 2_147_483_648.0)
  }

  expect_block_matches_plain(max_eccentricity * (F64(shape) / 65_535.0), means)
}
