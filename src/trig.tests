import math { pi }

test "sine and cosine match the library's all the way around the circle" {
  for i in -50_000..=50_000 {
    angle = pi * F64(i) / 50_000.0
    (sine, cosine) = sin_cos(angle)
    expect (sine - angle.sin()).abs() <= max_error
    expect (cosine - angle.cos()).abs() <= max_error
  }
}

expect sin_cos(0.0) == (0.0, 1.0)
expect sin_cos(1e-200) == (1e-200, 1.0)
