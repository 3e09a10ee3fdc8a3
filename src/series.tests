import sim
import ./description
import ./examples

// Returns the greatest error in a body's series, as a part of the one that it's allowed.
fn share_of_allowance(sky: Sky, body: Size, first: Int, spacing: Int, offset: Int) -> F64 {
  var dates = rows.zeros, solver = Solver(), sun = Series(), path = Series()
  rows.fill(edit dates, 20, k => F64(first + k * spacing))
  sun.expand_around_home(sky.bodies[sun_index].orbit, dates, 20, edit solver)
  path.expand(sky, body, sun, dates, 20, edit solver)
  accuracy = Accuracy(sky, body, F64(first - offset.abs()), dates[19] + F64(offset.abs()))
  errors = List.filled_by(20, k => {
    path.at(k, F64(offset)).minus(sky.position(body, first + k * spacing + offset)).length()
  })

  (errors.max() else panic("there are 20")) / accuracy.within(F64(offset.abs()))
}

test "a series is as accurate as it's said to be" (_seed: u64) {
  sky = description.parse(examples.any_sky())
  first = examples.any_timeline(1).first
  for body in 0..sky.bodies.size {
    offset = sim.one_of([-1, 1]) * Sim.below(1 << Sim.below(16))
    expect share_of_allowance(sky, body, first, 1 + Sim.below(10_000), offset) <= 1.0
  }
}

test "the limit on the error is nearly met at periapsis, and holds all around the orbit" {
  (e, offset) = each((0.0, 400), (0.3, 200), (0.9, 10))
  sky = description.parse(examples.circles + "eccentricity {e}")
  expect share_of_allowance(sky, 1, 0, 1, offset) > 0.9
  for first in 0..2000 by 50 {
    expect share_of_allowance(sky, 1, first, 2000, offset) <= 1.0
  }
}

test "a series is as accurate as it's said to be when the date's rounding is most of the error" {
  sky = description.parse(examples.circles + "eccentricity {each(0.0, 0.6)}")
  first = each(1_000_000_000_000, 5_000_000_000_000_000)
  expect 0.01 < share_of_allowance(sky, 1, first, 1999, 3) <= 1.0
}
