// Rules out nearly all of the steps at which nothing can be happening, without looking at them.
//
// Bodies are sketched on a coarse grid of dates. In each interval of the grid, a cone can only hold
// for a part of the time, and the steps in that part are a window.
import masks
import ./cones { Cone }
import ./sketch { Course, Easel, Grid, Intervals, Sketch, Strip, greater, lesser }
import ./sky { Sky }
import ./timeline { Timeline }
import ./watch { Watch }

// The steps `from..to`.
pub data Window { from: Size, to: Size }

// The steps from one date of a grid to the next. An F32 holds each of them exactly.
type Gap = Int where 1 <= it <= max_gap
const max_gap = 1 << 20

// A gap is as long as it can be while a body's slack is usually no more than this, in radians.
const usual_slack = 0.035

// Watches share a grid, and so their bodies' sketches, unless it's this much finer than they need.
const finer_at_most = 2.5

// A watch, by its index, and the gap that suits it.
data Test { watch: Size, cones: List<Cone>, gap: Gap }

// The watches that share a grid. `is_drawn` has an item for each body.
data Mesh { gap: Gap, tests: List<Test> = [], is_drawn: List<Bool> }

pub type Sieve { seen: read Sky, times: Timeline, watches: Size, meshes: List<Mesh> }

pub fn Sieve.new(seen: Sky, watches: [Watch], times: Timeline) -> Sieve {
  gaps = List.filled_by(seen.bodies.size, body => gap_for(seen, body, times.stride))
  var tests = List.filled_by(watches.size, index => {
    limits = cones.of(seen, watches[index])
    var gap: Gap = max_gap
    for cone in limits { gap = min(gap, min(gaps[cone.body], gaps[cone.target])) }
    Test { watch: index, cones: limits, gap }
  })

  tests.sort_by_int(test => test.gap)
  var meshes = List<Mesh>()
  for test in take tests {
    if not (meshes.last() is some(last) and F64(test.gap) <= finer_at_most * F64(last.gap)) {
      meshes.push(Mesh { gap: test.gap, is_drawn: List.filled(seen.bodies.size, false) })
    }

    edit mesh = meshes[meshes.size - 1]
    for cone in test.cones {
      mesh.is_drawn[cone.body] = true
      mesh.is_drawn[cone.target] = true
    }

    mesh.tests.push(test)
  }

  Sieve { seen, times, watches: watches.size, meshes }
}

// Any gap gives the right windows. A longer one takes fewer sketches, and gives wider windows.
fn gap_for(seen: Sky, body: Size, stride: Int) -> Gap {
  orbits = seen.orbits_to(body)
  distance = orbits.sum(path => path.distance * path.distance).sqrt()
  var short: Gap = 1, long = max_gap + 1
  while long - short > 1 + short / 32 {
    gap = (short + long) / 2
    minutes = F64(gap) * F64(stride)
    bow = orbits.sum(path => path.bow(minutes)) / distance
    turn = orbits.sum(path => {
      (min(path.mean_motion() * minutes, 2.0) * path.distance / distance).powi(2)
    })

    if 1.25 * bow + turn / 4.0 <= usual_slack { short = gap } else { long = gap }
  }

  short
}

// Returns each watch's windows, in order. They take in every one of the steps `from..to` at which
// its margin is 0 or more. The timeline's last step isn't on the grid, and can't be asked for.
pub fn Sieve.windows(self, from: Size, to: Size) -> List<List<Window>> {
  require to < @times.steps()

  var found = List.filled(@watches, List<Window>())
  var studio = Studio { sketches: List.filled(@seen.bodies.size, Sketch {}) }, parts = Parts {}
  for mesh in @meshes {
    var start = from
    while start < to {
      grid = Grid {
        first: F64(@times.minute(start)),
        spacing: F64(mesh.gap) * F64(@times.stride),
        intervals: min((to - start).ceil_div(mesh.gap), sketch.max_dates - 1),
        is_every_step: mesh.gap == 1,
      }

      studio.draw(@seen, grid, mesh.is_drawn)
      for test in mesh.tests {
        parts.open(grid.intervals)
        for cone in test.cones {
          parts.narrow(
            cone,
            studio.sketches[cone.body],
            studio.sketches[cone.target],
            grid.intervals,
          )
        }

        parts.collect(start, to, mesh.gap, grid.intervals, edit found[test.watch])
      }

      start += grid.intervals * mesh.gap
    }
  }

  found
}

// The bodies' sketches on one grid, and room to draw them.
type Studio {
  sketches: List<Sketch>,
  easel: Easel = Easel(),
  home: Course = Course {},
  sun: Course = Course {},
  planet: Course = Course {},
  body: Course = Course {},
}

fn Studio.draw(edit self, seen: Sky, grid: Grid, is_drawn: [Bool]) {
  var has_sun = false
  for index, body in seen.bodies {
    if not is_drawn[index] { continue }
    if body.role != :home_moon and not has_sun {
      @easel.trace(seen.bodies[sky.sun].orbit, grid, @home, edit @sun)
      has_sun = true
    }

    match body.center {
      none if index == sky.sun => {}
      none => @easel.trace(body.orbit, grid, @home, edit @body)
      some(center) if center == sky.sun => @easel.trace(body.orbit, grid, @sun, edit @body)
      some(center) => {
        @easel.trace(seen.bodies[center].orbit, grid, @sun, edit @planet)
        @easel.trace(body.orbit, grid, @planet, edit @body)
      }
    }

    if index == sky.sun {
      @easel.draw(@sun, grid, edit @sketches[index])
    } else {
      @easel.draw(@body, grid, edit @sketches[index])
    }
  }
}

// The part of each interval that hasn't been ruled out, where 0 is its start and 1 is its end.
type Parts { lows: Strip = sketch.blank, highs: Strip = sketch.blank }

// More than F32 rounding can add to the distance between two directions.
const rounding = 1e-5

simd fn Parts.open(edit self, intervals: Intervals) {
  sketch.each(intervals, k => {
    @lows[k] = 0.0
    @highs[k] = 1.0
  })
}

// The difference between two sketched directions moves along a line. This finds where that line is
// inside a ball, which has room for the cone and for both slacks.
simd fn Parts.narrow(edit self, cone: Cone, body: Sketch, target: Sketch, intervals: Intervals) {
  chord = F32(2.0 * (cone.angle / 2.0).sin() + rounding)
  sign = if cone.is_opposite { F32(1) } else { F32(-1) }
  sketch.each(intervals, k => {
    apart = body.directions.at(k).moved(target.directions.at(k), sign)
    change = body.directions.at(k + 1).moved(target.directions.at(k + 1), sign).minus(apart)
    radius = chord + body.slack[k] + target.slack[k]

    // A line that's shorter than the rounding is only a point.
    speed = change.dot(change)
    per_speed = 1.0 / greater(speed, 1e-12)
    closest = if speed > 1e-12 { -apart.dot(change) * per_speed } else { 0.0 }
    miss = apart.moved(change, closest)
    room = radius.mul_add(radius, -miss.dot(miss))
    half = if room >= 0.0 { (room.abs() * per_speed).sqrt() } else { -1.0 }
    @lows[k] = greater(@lows[k], closest - half)
    @highs[k] = lesser(@highs[k], closest + half)
  })
}

// Adds the steps that are left to the windows. The first interval begins at the step `start`.
simd fn Parts.collect(
  edit self,
  start: Size,
  to: Size,
  gap: Gap,
  intervals: Intervals,
  edit windows: List<Window>,
) {
  steps = F32(gap)
  sketch.each(intervals, k => {
    @lows[k] = (@lows[k] * steps).ceil()
    @highs[k] = lesser((@highs[k] * steps).floor(), steps - 1.0)
  })

  for word in 0..(intervals + 63) / 64 {
    var left = masks.bitmask_x64(bit => @lows[word * 64 + bit] <= @highs[word * 64 + bit])
    while left != 0 {
      k = word * 64 + masks.first_set_bit(left)
      left = masks.clear_first_set_bit(left)
      if k >= intervals { return }
      from = start + k * gap + @lows[k].to_int_clamped(0, max_gap)
      if from >= to { return }
      until = min(start + k * gap + @highs[k].to_int_clamped(0, max_gap) + 1, to)
      if edit windows.last() is some(last) and last.to == from {
        last.to = until
      } else {
        windows.push(Window { from, to: until })
      }
    }
  }
}
