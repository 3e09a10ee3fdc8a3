// The sun and one watch's bodies at a block of dates, which needn't be in order or near each other.
// This is the plain search's arithmetic, on vectors, and it gives the very same bits.
import ./kepler { Solutions }
import ./orbit { Orbit }
import ./rows { Count, Row, Vectors }
import ./sky { Sky, sun_index }
import ./watch { Watch }

pub data Scene {
  sun: Vectors = Vectors {},
  first: Vectors = Vectors {},  // an eclipse has only a second body, its moon
  second: Vectors = Vectors {},
  solver: Solver = Solver(),
}

pub fn Scene.new() -> Scene { Scene {} }

pub fn Scene.look_at(edit self, sky: Sky, watched: Watch, minutes: Row, count: Count) {
  (first, second) = watched.bodies()
  @sun = Vectors {}
  @solver.add_offsets(sky.bodies[sun_index].orbit, minutes, count, edit @sun)
  if first != sun_index { @solver.place(sky, first, @sun, minutes, count, edit @first) }

  @solver.place(sky, second, @sun, minutes, count, edit @second)
}

// Room to solve Kepler's equation in.
pub type Solver { means: Row = rows.zeros, pub readonly solutions: Solutions = Solutions {} }

pub fn Solver.new() -> Solver { Solver {} }

simd fn Solver.solve(edit self, path: Orbit, minutes: Row, count: Count) {
  rows.each(count, k => { @means[k] = path.mean_anomaly(minutes[k]) })

  // allow(slow-guard): testing the row takes three vector instructions, and solving it over 100
  kepler.solve_block(path.eccentricity, @means, count, edit @solutions)
}

// This is as accurate, but doesn't have the plain search's bits.
pub simd fn Solver.solve_quickly(edit self, path: Orbit, minutes: Row, count: Count) {
  rows.each(count, k => { @means[k] = path.mean_anomaly(minutes[k]) })

  // allow(slow-guard): as above
  kepler.solve_block_quickly(path.eccentricity, @means, count, edit @solutions)
}

fn Solver.place(
  edit self,
  sky: Sky,
  index: Size,
  sun: Vectors,
  minutes: Row,
  count: Count,
  edit positions: Vectors,
) {
  body = sky.bodies[index]
  match body.center {
    none => positions = Vectors {}
    some(center) if center == sun_index => positions = sun
    some(center) => @place(sky, center, sun, minutes, count, edit positions)
  }

  @add_offsets(body.orbit, minutes, count, edit positions)
}

simd fn Solver.add_offsets(edit self, path: Orbit, minutes: Row, count: Count, edit to: Vectors) {
  @solve(path, minutes, count)
  rows.each(count, k => {
    to.put(k, to.at(k).plus(path.offset(@solutions.sines[k], @solutions.cosines[k])))
  })
}
