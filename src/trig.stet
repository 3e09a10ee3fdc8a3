// Sine and cosine in ordinary arithmetic. There's no call, table or branch here, so a loop that
// uses them can be vectorized, and gives the same bits as one that isn't.

// How far `sin_cos` may be from the true sine and cosine.
pub const max_error = 2e-15

// The Taylor series of sin(x) / x and cos(x), in powers of x², with the highest first. At a quarter
// turn, the first term that's left out is under 3e-16.
const sine_series = taylor_series<10>(1)
const cosine_series = taylor_series<11>(0)

fn taylor_series<n>(lowest_power: Int) -> [F64; n] {
  var series = [0.0; n]
  for i in 0..n { series[n - 1 - i] = taylor_term(lowest_power + 2 * i) }
  series
}

fn taylor_term(power: Int) -> F64 {
  var factorial = 1
  for n in 1..=power { factorial *= n }
  (if power % 4 < 2 { 1.0 } else { -1.0 }) / F64(factorial)
}

inline fn polynomial<n>(series: [F64; n], x: F64) -> F64 {
  var sum = series[0]
  for i in 1..n { sum = sum.mul_add(x, series[i]) }
  sum
}

// Returns the sine and cosine of an angle from -π to π. It sums the series for half the angle,
// where they converge quickly, and then doubles it.
pub inline fn sin_cos(angle: F64) -> (F64, F64) {
  half = 0.5 * angle
  square = half * half
  sine = half * polynomial(sine_series, square)
  cosine = polynomial(cosine_series, square)
  twice_sine = sine + sine
  (twice_sine * cosine, (-twice_sine).mul_add(sine, 1.0))
}
