// Rules out nearly all of the steps at which nothing can be happening, without looking at them.
//
// Bodies are sketched on coarse grids of dates, and each watch's cones are tested against those
// sketches. This module chooses the grids, and the parts module does the testing.
import ./cones { Cone }
import ./grid { Gap, Grid, Strip, Window, max_gap }
import ./nodes { Nodes }
import ./parts { Dial, Parts }
import ./sketch { Course, Easel, Sketch }
import ./sky { Sky, sun_index }
import ./timeline { Timeline }
import ./watch { Watch }

// A gap is as long as it can be while a body's slack is usually no more than this, in radians.
const usual_slack = 0.045

// Watches share a grid, and so their bodies' sketches, unless it's this much finer than they need.
const finer_at_most = 3.0

// A watch whose windows have more steps than this, on average, is sifted again. That looks only at
// those windows, with a gap that's `second_look` times shorter.
const wide_window = 8
const second_look = 6

// A moon with a dial goes this much of the way around in an interval, at most.
const most_turns = 0.7

// A cone, and the gap that suits it. If it has a dial, then only its target has to be sketched.
data Limit { cone: Cone, dial: Dial?, gap: Gap }

// A watch, by its index, and the gap that suits all of its limits.
data Test { watch: Size, limits: List<Limit>, gap: Gap }

// The watches that share a grid, the bodies that they need sketches of, and the moons whose dials
// they read. The bodies are in order.
data Mesh { gap: Gap, tests: List<Test>, drawn: List<Size>, dialed: List<Size> }

fn Mesh.new(gap: Gap, tests: [Test]) -> Mesh {
  var drawn = Set<Size>(), dialed = Set<Size>()
  for test in tests {
    for limit in test.limits {
      drawn.add(limit.cone.target)
      if limit.dial is none { drawn.add(limit.cone.body) } else { dialed.add(limit.cone.body) }
    }
  }

  Mesh { gap, tests, drawn: drawn.keys().sorted(), dialed: dialed.keys() }
}

pub type Sieve {
  sky: read Sky,
  times: Timeline,
  watches: Size,
  meshes: List<Mesh>,
  meetings: List<(Test, Nodes)>,  // the watches that need no mesh for a first look
}

pub fn Sieve.new(sky: Sky, watches: [Watch], times: Timeline) -> Sieve {
  gaps = List.filled_by(sky.bodies.size, body => gap_for(sky, body, times.stride))
  var tests = List.filled_by(watches.size, index => {
    limits = cones.of(sky, watches[index]).map(cone => limit_for(sky, cone, gaps, times.stride))
    gap = limits.map(limit => limit.gap).min() else panic("a watch has a cone")
    Test { watch: index, limits, gap }
  })

  var meetings = List<(Test, Nodes)>()
  tests.retain(test => {
    crossing = nodes_for(sky, test.limits[0].cone, times.stride) else return true
    meetings.push((test, crossing))
    false
  })

  tests.sort_by_int(test => test.gap)
  var meshes = List<Mesh>(), first = 0
  while first < tests.size {
    gap = tests[first].gap
    end = tests.partition_point(test => F64(test.gap) <= finer_at_most * F64(gap))
    meshes.push(Mesh(gap, tests[first..end]))
    first = end
  }

  Sieve { sky, times, watches: watches.size, meshes, meetings }
}

fn nodes_for(sky: Sky, cone: Cone, stride: Int) -> Nodes? {
  (quick, slow) = (sky.bodies[cone.body], sky.bodies[cone.target])
  if quick.role != :home_moon or slow.role != :home_moon { return none }
  Nodes.of(slow.orbit, quick.orbit, cone.angle, stride)
}

// A dial is used where it allows a longer gap than a sketch of the moon would.
fn limit_for(sky: Sky, cone: Cone, gaps: [Gap], stride: Int) -> Limit {
  body = sky.bodies[cone.body]
  steps_in_turn = 1.0 / (body.orbit.turns_per_minute * F64(stride))
  longer = min((most_turns * steps_in_turn).to_int_clamped(1, max_gap), gaps[cone.target])
  if body.role == :home_moon
      and longer > gaps[cone.body]
      and Dial.of(body.orbit, cone) is some(dial) {
    Limit { cone, dial, gap: longer }
  } else {
    Limit { cone, dial: none, gap: min(gaps[cone.body], gaps[cone.target]) }
  }
}

// Any gap gives the right windows. A longer one takes fewer sketches, and gives wider windows.
fn gap_for(sky: Sky, body: Size, stride: Int) -> Gap {
  orbits = sky.orbits_to(body)
  distance = orbits.sum(path => path.distance * path.distance).sqrt()
  var short: Gap = 1, long = max_gap + 1
  while long - short > 1 + short / 32 {
    gap = (short + long) / 2
    minutes = F64(gap) * F64(stride)
    bow = orbits.sum(path => path.bow(minutes)) / distance
    turn = orbits.sum(path => {
      (min(path.mean_motion() * minutes, 2.0) * path.distance / distance).powi(2)
    })

    if 1.25 * bow + turn / 4.0 <= usual_slack { short = gap } else { long = gap }
  }

  short
}

// Returns each watch's windows, in order. They take in every one of the steps `from..to` at which
// its margin is 0 or more. The timeline's last step isn't on the grid, and can't be asked for.
pub fn Sieve.windows(self, from: Size, to: Size) -> List<List<Window>> {
  require to < @times.steps()

  var found = List.filled(@watches, List<Window>())
  if from >= to { return found }
  var studio = Studio {
    sketches: List.filled(@sky.bodies.size, Sketch {}),
    turns: List.filled(@sky.bodies.size, grid.blank),
  }

  for mesh in @meshes {
    studio.sift(@sky, @times, mesh, [Window { from, to }], edit found)
    if mesh.gap == 1 { continue }
    for test in mesh.tests { @look_again(test, edit studio, edit found) }
  }

  for (test, crossing) in @meetings {
    found[test.watch] = crossing.windows(@times, from, to)
    @look_again(test, edit studio, edit found)
  }

  found
}

fn Sieve.look_again(self, test: Test, edit studio: Studio, edit found: [List<Window>]) {
  which = test.watch
  if found[which].sum(window => window.to - window.from) > wide_window * found[which].size {
    wide = found[which].take()
    studio.sift(@sky, @times, Mesh(max(test.gap / second_look, 1), [test]), wide, edit found)
  }
}

// A grid, what's been worked out on it for each body, and room to do that.
type Studio {
  dates: Grid = Grid(),
  sketches: List<Sketch>,
  turns: List<Strip>,
  left: Parts = Parts(),
  easel: Easel = Easel(),
  home: Course = Course {},
  sun: Course = Course {},
  planet: Course = Course {},
  body: Course = Course {},
}

// Adds the parts of `windows` that can't be ruled out to the list of each of the mesh's watches.
fn Studio.sift(
  edit self,
  sky: Sky,
  times: Timeline,
  mesh: Mesh,
  windows: [Window],
  edit found: [List<Window>],
) {
  var done = grid.Progress {}
  while @dates.lay_out(times, mesh.gap, windows, edit done) {
    @draw(sky, mesh.drawn)
    for moon in mesh.dialed { @dates.turns(sky.bodies[moon].orbit, edit @turns[moon]) }
    for test in mesh.tests {
      @left.open(@dates)
      for limit in test.limits {
        (body, target) = (limit.cone.body, limit.cone.target)
        if limit.dial is some(dial) {
          @left.narrow_by_dial(dial, @turns[body], @sketches[target], @dates)
        } else {
          @left.narrow(limit.cone, @sketches[body], @sketches[target], @dates.intervals)
        }
      }

      @left.collect(@dates, edit found[test.watch])
    }
  }
}

fn Studio.draw(edit self, sky: Sky, bodies: [Size]) {
  if bodies.any(index => sky.bodies[index].role != :home_moon) {
    @easel.trace(sky.bodies[sun_index].orbit, @dates, @home, edit @sun)
  }

  for index in bodies {
    if index == sun_index {
      @easel.draw(@sun, @dates, edit @sketches[index])
      continue
    }

    body = sky.bodies[index]
    match body.center {
      none => @easel.trace(body.orbit, @dates, @home, edit @body)
      some(center) if center == sun_index => @easel.trace(body.orbit, @dates, @sun, edit @body)
      some(center) => {
        @easel.trace(sky.bodies[center].orbit, @dates, @sun, edit @planet)
        @easel.trace(body.orbit, @dates, @planet, edit @body)
      }
    }

    @easel.draw(@body, @dates, edit @sketches[index])
  }
}
