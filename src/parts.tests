import ./kepler

test "a reading is the mean anomaly at which a moon is in that direction" {
  e = each(0.0, 0.06, 0.5, 0.9, kepler.max_eccentricity)
  flattening = (1.0 - e * e).sqrt()
  for i in -2000..=2000 {
    anomaly = tau * F64(i) / 4001.0
    distance = 1.0 - e * anomaly.cos()
    (x, y) = ((anomaly.cos() - e) / distance, flattening * anomaly.sin() / distance)
    found = reading(F32(e), F32(flattening), F32(0.87 * x), F32(0.87 * y))
    expect (F64(found) - (anomaly - e * anomaly.sin()) / tau).abs() <= reading_error / 4.0
  }
}
