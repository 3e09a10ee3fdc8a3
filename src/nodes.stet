// Each moon of the home world keeps to one circle of the sky. Unless two circles are nearly the
// same, their moons can only meet near the two nodes where they cross. Each moon passes a node once
// in every orbit, so finding when both are there takes no sketch of either.
import math { tau }
import ./extremes { greater, lesser }
import ./grid { Window }
import ./orbit { Orbit }
import ./space { Vector }
import ./timeline { Timeline }

// The mean anomalies, in turns, at which a moon is near a node.
data Arc { start: F64, length: F64 }

pub type Nodes { slow: Orbit, quick: Orbit, arcs: [(Arc, Arc); 2] }

// The farthest from a node that a meeting may be, in radians, for this to be worthwhile.
const widest = 0.3

// Returns none unless the moons have to be near a node to be within `angle` of each other, and the
// quick one takes at least a few steps to go around.
pub fn Nodes.of(slow: Orbit, quick: Orbit, angle: F64, stride: Int) -> Nodes? {
  crossing = pole(slow).cross(pole(quick))
  sine = angle.sin() / crossing.length()
  if angle > widest or not sine <= widest.sin() { return none }
  if quick.turns_per_minute * F64(stride) > 0.1 { return none }

  // Each is within `angle` of the other's circle, and so this near a node. It's the same node,
  // since the moons would otherwise be on opposite sides of the sky.
  near = sine.asin() + 1e-6
  (one, other) = (crossing, crossing.times(-1.0))
  Nodes {
    slow,
    quick,
    arcs: [
      (arc(slow, one, near), arc(quick, one, near)),
      (arc(slow, other, near), arc(quick, other, near)),
    ],
  }
}

fn pole(path: Orbit) -> Vector {
  path.major_axis.direction().cross(path.minor_axis.direction())
}

fn arc(path: Orbit, node: Vector, near: F64) -> Arc {
  middle = node.dot(path.minor_axis.direction()).atan2(node.dot(path.major_axis.direction()))
  start = turns_to(path.eccentricity, middle - near)
  Arc { start, length: turns_to(path.eccentricity, middle + near) - start }
}

// Returns the mean anomaly, in turns, for an angle from periapsis. It has no jump at half a turn.
fn turns_to(e: F64, angle: F64) -> F64 {
  lag = e / (1.0 + (1.0 - e * e).sqrt())
  anomaly = angle - 2.0 * (lag * angle.sin() / (1.0 + lag * angle.cos())).atan()
  (anomaly - e * anomaly.sin()) / tau
}

// Returns windows that take in each of the steps `from..to` at which both moons are near one node.
pub simd fn Nodes.windows(self, times: Timeline, from: Size, to: Size) -> List<Window> {
  (first, stride) = (F64(times.minute(from)), F64(times.stride))
  var found = List<(Size, Size)>()
  for (slow_arc, quick_arc) in @arcs {
    slow = Passes(@slow, slow_arc, first, stride, to - from)
    quick = Passes(@quick, quick_arc, first, stride, to - from)
    if slow.is_vague() or quick.is_vague() { return [Window { from, to }] }

    last = F64(to - from - 1)
    var pass = 0.0
    while slow.arrival(pass) <= last {
      (start, end) =
        (greater(slow.arrival(pass), 0.0), lesser(slow.arrival(pass) + slow.stay, last))
      pass += 1.0

      // This is the quick moon's first pass that ends after the slow one's starts.
      var other = ((start - quick.stay - quick.first_arrival) * quick.rate).ceil()
      while quick.arrival(other) <= end {
        low = greater(start, quick.arrival(other)).ceil()
        high = lesser(end, quick.arrival(other) + quick.stay).floor()
        if low <= high {
          found.push((from + low.to_int_clamped(0, to), from + high.to_int_clamped(0, to) + 1))
        }

        other += 1.0
      }
    }
  }

  found.sort_by_int(steps => steps.0)
  var windows = List<Window>()
  for (start, end) in found { grid.add_window(edit windows, start, end) }
  windows
}

// When a moon is on an arc, in steps from some minute.
type Passes { first_arrival: F64, period: F64, rate: F64, stay: F64 }

fn Passes.new(path: Orbit, near: Arc, minute: F64, stride: F64, steps: Size) -> Passes {
  // The plain search's solutions have a timing error, and counting from `minute` has a few more.
  error = 8.0 * path.timing_error(minute, minute + stride * F64(steps)) / tau
  rate = path.turns_per_minute * stride
  since = path.turns_at(minute) - (near.start - error)
  Passes {
    first_arrival: (since.floor() - since) / rate,
    period: 1.0 / rate,
    rate,
    stay: (near.length + 2.0 * error) / rate,
  }
}

inline fn Passes.arrival(self, pass: F64) -> F64 { @first_arrival + pass * @period }

fn Passes.is_vague(self) -> Bool { @stay >= @period }
