// The search, a block of dates at a time. Each quantity is a row with a number for each date, so
// every loop over a row becomes vector instructions.
import ./kepler { Row, Solutions, block_size }
import ./orbit { Orbit }
import ./sky { Sky }
import ./space { Vector }
import ./timeline { Run, Timeline }
import ./track { Track }
import ./watch { Gauge, Watch }

// Returns each watch's runs among the steps `from..to`.
pub fn search(seen: Sky, watches: [Watch], times: Timeline, from: Size, to: Size) -> List<Track> {
  gauge = Gauge(seen)
  var tracks = List.filled(watches.size, Track()), block = Block(seen)
  for start in from..to by block_size {
    block.look_at(seen, times, start)
    count = min(block_size, to - start)
    for index, watched in watches {
      if block.measure(seen, gauge, watched) {
        record(edit tracks[index], start, block.margins[..count])
      }
    }
  }

  tracks
}

fn record(edit found: Track, start: Size, margins: [F64]) {
  for k, margin in margins {
    step = start + k
    if margin >= 0.0 {
      found.add(Run { first: step, last: step, peak: step, margin })
    }
  }
}

const zeros = [0.0; block_size]

// A vector for each date of a block.
data Vectors { xs: Row = zeros, ys: Row = zeros, zs: Row = zeros }

inline fn Vectors.at(self, k: Size) -> Vector { Vector { x: @xs[k], y: @ys[k], z: @zs[k] } }

inline fn Vectors.put(edit self, k: Size, vector: Vector) {
  @xs[k] = vector.x
  @ys[k] = vector.y
  @zs[k] = vector.z
}

// The sky at a block of dates, and room to work it out. The lists have an item for each body.
type Block {
  positions: List<Vectors>,
  directions: List<Vectors>,
  home: Vectors = Vectors {},
  minutes: Row = zeros,
  means: Row = zeros,
  solutions: Solutions = Solutions {},
  margins: Row = zeros,
}

fn Block.new(seen: Sky) -> Block {
  rows = List.filled(seen.bodies.size, Vectors {})
  Block { positions: rows, directions: rows }
}

// Places every body at the steps from `start` on. Past the last step, that step's date repeats.
simd fn Block.look_at(edit self, seen: Sky, times: Timeline, start: Size) {
  last_step = times.steps() - 1
  for k in 0..block_size { @minutes[k] = F64(times.minute(min(start + k, last_step))) }
  for index, body in seen.bodies {
    path = body.orbit
    for k in 0..block_size { @means[k] = path.mean_anomaly(@minutes[k]) }

    // allow(slow-guard): testing the row's range costs little beside solving it
    kepler.solve_block(path.eccentricity, @means, edit @solutions)
    if body.center is some(center) {
      @positions.edit_two(center, index, (centers, positions) => {
        place(path, @solutions, centers, edit positions, edit @directions[index])
      })
    } else {
      place(path, @solutions, @home, edit @positions[index], edit @directions[index])
    }
  }
}

simd fn place(
  path: Orbit,
  solutions: Solutions,
  centers: Vectors,
  edit positions: Vectors,
  edit directions: Vectors,
) {
  for k in 0..block_size {
    position = centers.at(k).plus(path.offset(solutions.sines[k], solutions.cosines[k]))
    positions.put(k, position)
    directions.put(k, position.direction())
  }
}

// Fills in the margins of one watch, and says whether it's happening at any of the dates.
simd fn Block.measure(edit self, seen: Sky, gauge: Gauge, watched: Watch) -> Bool {
  sun = @positions[sky.sun]
  match watched {
    :solar_eclipse(moon) => {
      body = seen.bodies[moon]
      path = @positions[moon]
      fill(edit @margins, k => gauge.shadow_on_home(sun.at(k), body.at(path.at(k))).reach())
    }
    :lunar_eclipse(moon) => {
      body = seen.bodies[moon]
      path = @positions[moon]
      fill(edit @margins, k => gauge.shadow_on_moon(sun.at(k), body.at(path.at(k))).reach())
    }
    :double_full_moon(first, second) => {
      a = @positions[first]
      b = @positions[second]
      fill(edit @margins, k => {
        gauge.double_full_margin(
          watch.lit_fraction(sun.at(k), a.at(k)),
          watch.lit_fraction(sun.at(k), b.at(k)),
        )
      })
    }
    :conjunction(first, second) => {
      a = @directions[first]
      b = @directions[second]
      fill(edit @margins, k => gauge.conjunction_margin(a.at(k), b.at(k)))
    }
  }
}

inline fn fill(edit margins: Row, margin_at: fn(Size) -> F64) -> Bool {
  var hits = 0
  for k in 0..block_size {
    margin = margin_at(k)
    margins[k] = margin
    hits += Int(margin >= 0.0)
  }

  hits > 0
}
