// Rows of numbers, with one for each date of a block. A loop over a row's lanes, in a `simd fn`,
// becomes vector instructions.
import ./space { Vector }

// That's several vectors, so that the processor has other dates to work on while it waits for a
// division, and few enough that all of a search's rows stay in its nearest cache.
pub const block_size = 64

// How many numbers the widest vector holds.
const width = 8

pub type Row = [F64; block_size]
pub type Lane = Int where 0 <= it < block_size

// How many of a row's lanes are in use. Loops go on to the end of the last vector.
pub type Count = Int where 1 <= it <= block_size

pub const zeros = [0.0; block_size]

pub inline fn each(count: Count, visit: fn(Lane)) {
  for vector in 0..(count + width - 1) / width {
    for k in 0..width { visit(vector * width + k) }
  }
}

// Visits every lane, as `each` does, and says whether any of them returned true.
pub inline fn any(count: Count, visit: fn(Lane) -> Bool) -> Bool {
  var found = [u64(0); width]
  for vector in 0..(count + width - 1) / width {
    for k in 0..width {
      found[k] = if visit(vector * width + k) { 1 } else { found[k] }
    }
  }

  var total: u64 = 0
  for k in 0..width { total |= found[k] }
  total != 0
}

// Says whether a test holds in every lane that `each` visits.
pub inline fn all(count: Count, holds: fn(Lane) -> Bool) -> Bool {
  claim if result {
    every k in 0..count { holds(k) }
  }

  not any(count, k => not holds(k))
}

// Visits every lane, as `each` does, and returns the greatest of their numbers.
pub inline fn greatest(count: Count, visit: fn(Lane) -> F64) -> F64 {
  var found = [-F64.infinity(); width]
  for vector in 0..(count + width - 1) / width {
    for k in 0..width {
      number = visit(vector * width + k)
      found[k] = if number > found[k] { number } else { found[k] }
    }
  }

  var most = found[0]
  for k in 1..width {
    most = if found[k] > most { found[k] } else { most }
  }

  most
}

// Sets a row's lanes one at a time. The last vector's spare lanes repeat the last one.
pub inline fn fill(edit row: Row, count: Count, value_at: fn(Lane) -> F64) {
  for k in 0..count { row[k] = value_at(k) }
  for k in count..count.round_up(width) { row[k] = row[count - 1] }
}

// A vector in space for each date of a block.
pub data Vectors { xs: Row = zeros, ys: Row = zeros, zs: Row = zeros }

pub inline fn Vectors.at(self, k: Lane) -> Vector { Vector { x: @xs[k], y: @ys[k], z: @zs[k] } }

pub inline fn Vectors.put(edit self, k: Lane, vector: Vector) {
  @xs[k] = vector.x
  @ys[k] = vector.y
  @zs[k] = vector.z
}
