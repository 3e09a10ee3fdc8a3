// The lesser and the greater of two floats, for hot loops. `min` and `max` have to pass on a NaN
// from either side and put -0 before 0, which takes several instructions on x86. Each of these
// takes one, and returns `b` if the two are equal or either is a NaN.

pub inline fn lesser<T: Ordered + Copy>(a: T, b: T) -> T {
  if a < b { a } else { b }
}

pub inline fn greater<T: Ordered + Copy>(a: T, b: T) -> T {
  if a > b { a } else { b }
}

expect (lesser(1.0, 2.0), greater(1.0, 2.0)) == (1.0, 2.0)
expect (lesser(F64.nan(), 2.0), greater(F64.nan(), 2.0)) == (2.0, 2.0)
