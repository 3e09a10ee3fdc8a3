// Rules out nearly all of the steps at which nothing can be happening, without looking at them.
//
// Bodies are sketched on coarse grids of dates, and each watch's cones are tested against those
// sketches. This module chooses the grids, and the parts module does the testing.
import ./cones { Cone }
import ./parts { Dial, Gap, Parts, Window, max_gap }
import ./sketch { Course, Easel, Grid, Sketch }
import ./sky { Sky }
import ./timeline { Timeline }
import ./watch { Watch }

// A gap is as long as it can be while a body's slack is usually no more than this, in radians.
const usual_slack = 0.035

// Watches share a grid, and so their bodies' sketches, unless it's this much finer than they need.
const finer_at_most = 2.5

// A moon with a dial goes this much of the way around in an interval, at most.
const most_turns = 0.7

// A cone, and the gap that suits it. If it has a dial, then only its target has to be sketched.
data Limit { cone: Cone, dial: Dial?, gap: Gap }

// A watch, by its index, and the gap that suits all of its limits.
data Test { watch: Size, limits: List<Limit>, gap: Gap }

// The watches that share a grid. `is_drawn` has an item for each body.
data Mesh { gap: Gap, tests: List<Test> = [], is_drawn: List<Bool> }

pub type Sieve { seen: read Sky, times: Timeline, watches: Size, meshes: List<Mesh> }

pub fn Sieve.new(seen: Sky, watches: [Watch], times: Timeline) -> Sieve {
  gaps = List.filled_by(seen.bodies.size, body => gap_for(seen, body, times.stride))
  var tests = List.filled_by(watches.size, index => {
    limits = cones.of(seen, watches[index]).map(cone => limit_for(seen, cone, gaps, times.stride))
    gap = limits.map(limit => limit.gap).min() else panic("a watch has a cone")
    Test { watch: index, limits, gap }
  })

  tests.sort_by_int(test => test.gap)
  var meshes = List<Mesh>()
  for test in take tests {
    if not (meshes.last() is some(last) and F64(test.gap) <= finer_at_most * F64(last.gap)) {
      meshes.push(Mesh { gap: test.gap, is_drawn: List.filled(seen.bodies.size, false) })
    }

    edit mesh = meshes[meshes.size - 1]
    for limit in test.limits {
      mesh.is_drawn[limit.cone.target] = true
      if limit.dial is none { mesh.is_drawn[limit.cone.body] = true }
    }

    mesh.tests.push(test)
  }

  Sieve { seen, times, watches: watches.size, meshes }
}

// A dial is used where it allows a longer gap than a sketch of the moon would.
fn limit_for(seen: Sky, cone: Cone, gaps: [Gap], stride: Int) -> Limit {
  body = seen.bodies[cone.body]
  steps_in_turn = 1.0 / (body.orbit.turns_per_minute * F64(stride))
  longer = min((most_turns * steps_in_turn).to_int_clamped(1, max_gap), gaps[cone.target])
  if body.role == :home_moon
      and longer > gaps[cone.body]
      and Dial.of(body.orbit, cone) is some(dial) {
    Limit { cone, dial, gap: longer }
  } else {
    Limit { cone, dial: none, gap: min(gaps[cone.body], gaps[cone.target]) }
  }
}

// Any gap gives the right windows. A longer one takes fewer sketches, and gives wider windows.
fn gap_for(seen: Sky, body: Size, stride: Int) -> Gap {
  orbits = seen.orbits_to(body)
  distance = orbits.sum(path => path.distance * path.distance).sqrt()
  var short: Gap = 1, long = max_gap + 1
  while long - short > 1 + short / 32 {
    gap = (short + long) / 2
    minutes = F64(gap) * F64(stride)
    bow = orbits.sum(path => path.bow(minutes)) / distance
    turn = orbits.sum(path => {
      (min(path.mean_motion() * minutes, 2.0) * path.distance / distance).powi(2)
    })

    if 1.25 * bow + turn / 4.0 <= usual_slack { short = gap } else { long = gap }
  }

  short
}

// Returns each watch's windows, in order. They take in every one of the steps `from..to` at which
// its margin is 0 or more. The timeline's last step isn't on the grid, and can't be asked for.
pub fn Sieve.windows(self, from: Size, to: Size) -> List<List<Window>> {
  require to < @times.steps()

  var found = List.filled(@watches, List<Window>())
  var studio = Studio { sketches: List.filled(@seen.bodies.size, Sketch {}) }, left = Parts()
  for mesh in @meshes {
    var start = from
    while start < to {
      grid = Grid {
        first: F64(@times.minute(start)),
        spacing: F64(mesh.gap) * F64(@times.stride),
        intervals: min((to - start).ceil_div(mesh.gap), sketch.max_dates - 1),
        is_every_step: mesh.gap == 1,
      }

      studio.draw(@seen, grid, mesh.is_drawn)
      for test in mesh.tests {
        left.open(grid.intervals)
        for limit in test.limits {
          target = studio.sketches[limit.cone.target]
          if limit.dial is some(dial) {
            left.narrow_by_dial(dial, target, grid)
          } else {
            left.narrow(limit.cone, studio.sketches[limit.cone.body], target, grid.intervals)
          }
        }

        left.collect(start, to, mesh.gap, grid.intervals, edit found[test.watch])
      }

      start += grid.intervals * mesh.gap
    }
  }

  found
}

// The bodies' sketches on one grid, and room to draw them.
type Studio {
  sketches: List<Sketch>,
  easel: Easel = Easel(),
  home: Course = Course {},
  sun: Course = Course {},
  planet: Course = Course {},
  body: Course = Course {},
}

fn Studio.draw(edit self, seen: Sky, grid: Grid, is_drawn: [Bool]) {
  var has_sun = false
  for index, body in seen.bodies {
    if not is_drawn[index] { continue }
    if body.role != :home_moon and not has_sun {
      @easel.trace(seen.bodies[sky.sun].orbit, grid, @home, edit @sun)
      has_sun = true
    }

    match body.center {
      none if index == sky.sun => {}
      none => @easel.trace(body.orbit, grid, @home, edit @body)
      some(center) if center == sky.sun => @easel.trace(body.orbit, grid, @sun, edit @body)
      some(center) => {
        @easel.trace(seen.bodies[center].orbit, grid, @sun, edit @planet)
        @easel.trace(body.orbit, grid, @planet, edit @body)
      }
    }

    if index == sky.sun {
      @easel.draw(@sun, grid, edit @sketches[index])
    } else {
      @easel.draw(@body, grid, edit @sketches[index])
    }
  }
}
