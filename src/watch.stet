// What counts as an event. Each thing to watch for has a margin at every moment, which is 0 or more
// while it's happening and greatest at its height.
//
// The `inline` functions here are the arithmetic that the fast and plain searches have in common.
import ./calendar { Minute }
import ./shadow { Ball, Shadow }
import ./sky { Body, Sky, sun_index }
import ./space { Vector }

// Each number is the index of a body in the sky.
pub type Watch =
  | solar_eclipse(moon: Size)
  | lunar_eclipse(moon: Size)
  | double_full_moon(first: Size, second: Size)
  | conjunction(first: Size, second: Size)

pub table Topic | title: Str {
  eclipses      | "eclipses"
  full_moons    | "double full moons"
  conjunctions  | "conjunctions"
}

pub fn Watch.topic(self) -> Topic {
  match self {
    :solar_eclipse(_) | :lunar_eclipse(_) => :eclipses
    :double_full_moon(_, _) => :full_moons
    :conjunction(_, _) => :conjunctions
  }
}

// Returns the two bodies that have to line up. For an eclipse, they're the sun and the moon.
pub fn Watch.bodies(self) -> (Size, Size) {
  match self {
    :solar_eclipse(moon) | :lunar_eclipse(moon) => (sun_index, moon)
    :double_full_moon(first, second) | :conjunction(first, second) => (first, second)
  }
}

// Returns a conjunction's bodies with the one that sweeps past the other first. That's a moon of
// the home world if either is, and otherwise the quicker.
pub fn passer_first(sky: Sky, first: Size, second: Size) -> (Size, Size) {
  (a, b) = (sky.bodies[first], sky.bodies[second])
  is_first = (a.role == :home_moon, a.orbit.turns_per_minute)
    > (b.role == :home_moon, b.orbit.turns_per_minute)
  if is_first { (first, second) } else { (second, first) }
}

// Lists all that can happen in a sky, with each pair of bodies once.
pub fn all_in(sky: Sky) -> List<Watch> {
  claim every watched: Watch {
    result.count_of(watched) == Int(can_happen(sky.bodies, watched))
  }

  var watches = List<Watch>()
  for second, body in sky.bodies {
    invariant every watched: Watch {
      watches.count_of(watched)
        == Int(can_happen(sky.bodies, watched) and watched.bodies().1 < second)
    }

    if body.role == :home_moon {
      watches.push(:solar_eclipse(second))
      watches.push(:lunar_eclipse(second))
    }

    for first, other in sky.bodies[..second] {
      invariant every watched: Watch {
        (a, b) = watched.bodies()
        is_done = b < second or (b == second and (a < first or watched.topic() == :eclipses))
        watches.count_of(watched) == Int(can_happen(sky.bodies, watched) and is_done)
      }

      if other.role == :home_moon and body.role == :home_moon {
        watches.push(:double_full_moon(first, second))
      }

      // A distant planet and its moons are always close together, so that's no event.
      is_family =
        body.role == :distant_moon and (body.center == first or body.center == other.center)
      if other.role != :sun and not is_family { watches.push(:conjunction(first, second)) }
    }
  }

  watches
}

// Lists what the almanac is about, which is all that can happen unless it's `only` about one topic.
pub fn chosen(sky: Sky, only: Topic?) -> List<Watch> {
  claim every watched: Watch {
    is_wanted = only is none or only == watched.topic()
    result.count_of(watched) == Int(is_wanted and can_happen(sky.bodies, watched))
  }

  all_in(sky).filter(watched => only is none or only == watched.topic())
}

// What NOTES.md says is listed. A pair is only named with its earlier body first.
pub spec fn can_happen(bodies: [Body], watched: Watch) -> Bool {
  match watched {
    :solar_eclipse(moon) | :lunar_eclipse(moon) => {
      moon < bodies.size and bodies[moon].role == :home_moon
    }
    :double_full_moon(a, b) => {
      a < b < bodies.size and bodies[a].role == :home_moon and bodies[b].role == :home_moon
    }
    :conjunction(a, b) => {
      a < b < bodies.size
        and bodies[a].role != :sun
        and not (bodies[b].role == :distant_moon
          and (bodies[b].center == a or bodies[b].center == bodies[a].center))
    }
  }
}

// Gaps that differ by no more than this many degrees count as equal, since rounding can do that
// much. Each body's place on its orbit is rounded by up to 8e-14 degrees for each orbit since the
// epoch, so this serves for 30,000 orbits.
const allowance = 1e-8

// Returns the widest gap that's a conjunction, in radians.
pub fn widest_gap(sky: Sky) -> F64 { (sky.conjunction_degrees + allowance).to_radians() }

// A sky's sizes and thresholds, in the form that the margins need.
pub type Gauge {
  sun_radius: F64,
  home_radius: F64,
  pub readonly conjunction_cosine: F64,
  pub readonly full_fraction: F64,
}

pub fn Gauge.new(sky: Sky) -> Gauge {
  Gauge {
    sun_radius: sky.bodies[sun_index].radius,
    home_radius: sky.home_radius,
    conjunction_cosine: widest_gap(sky).cos(),
    full_fraction: sky.full_percent / 100.0,
  }
}

pub inline fn Gauge.shadow_on_home(self, sun: Vector, moon: Ball) -> Shadow {
  Shadow(Ball { center: sun, radius: @sun_radius }, moon, @home())
}

pub inline fn Gauge.shadow_on_moon(self, sun: Vector, moon: Ball) -> Shadow {
  Shadow(Ball { center: sun, radius: @sun_radius }, @home(), moon)
}

inline fn Gauge.home(self) -> Ball { Ball { center: space.origin, radius: @home_radius } }

pub inline fn Gauge.double_full_margin(self, first_lit: F64, second_lit: F64) -> F64 {
  (if first_lit < second_lit { first_lit } else { second_lit }) - @full_fraction
}

// A body may pass through the home world, and has no place in the sky while its center is inside.
pub inline fn Gauge.conjunction_margin(self, first: Vector, second: Vector) -> F64 {
  margin = first.direction().dot(second.direction()) - @conjunction_cosine
  are_outside = (first.length() >= @home_radius) & (second.length() >= @home_radius)
  if are_outside { margin } else { -F64.infinity() }
}

// The most that rounding can put between two cosines of the same gap.
const cosine_rounding = 3e-15

// Returns what the allowance is worth in a conjunction's margin, near the one given.
pub fn Gauge.leeway(self, margin: F64) -> F64 {
  cosine = @conjunction_cosine + margin
  allowance.to_radians() * (1.0 - cosine * cosine).abs().sqrt() + cosine_rounding
}

// Returns how much of a moon's disk is lit, from 0 to 1.
pub inline fn lit_fraction(sun: Vector, moon: Vector) -> F64 {
  0.5 + 0.5 * moon.minus(sun).direction().dot(moon.direction())
}

// Returns a watch's margin, given where the sun and its two `bodies` are.
fn Gauge.margin(self, sky: Sky, watch: Watch, sun: Vector, first: Vector, second: Vector) -> F64 {
  // What's inside the home world isn't in its sky.
  claim if watch is :conjunction(_, _) and result >= 0.0 {
    first.length() >= @home_radius and second.length() >= @home_radius
  }

  match watch {
    :solar_eclipse(moon) => @shadow_on_home(sun, sky.bodies[moon].at(second)).reach()
    :lunar_eclipse(moon) => @shadow_on_moon(sun, sky.bodies[moon].at(second)).reach()
    :double_full_moon(_, _) => {
      @double_full_margin(lit_fraction(sun, first), lit_fraction(sun, second))
    }
    :conjunction(_, _) => @conjunction_margin(first, second)
  }
}

pub fn margin_at(sky: Sky, watch: Watch, minute: Int) -> F64 {
  claim identical(result, margin_of(sky, watch, minute))

  (first, second) = watch.bodies()
  sun = sky.position(sun_index, minute)
  at_first = if first == sun_index { sun } else { sky.position(first, minute) }
  Gauge(sky).margin(sky, watch, sun, at_first, sky.position(second, minute))
}

// Returns the margins of many watches at once, which places each body only once.
pub fn margins_at(sky: Sky, watches: [Watch], minute: Minute) -> List<F64> {
  claim result.size == watches.size
  claim every index, margin in result { identical(margin, margin_of(sky, watches[index], minute)) }

  gauge = Gauge(sky)
  positions = List.filled_by(sky.bodies.size, body => sky.position(body, minute))
  watches.map(watch => {
    (first, second) = watch.bodies()
    gauge.margin(sky, watch, positions[sun_index], positions[first], positions[second])
  })
}

// The margin as claims speak of it. What it means in the sky is only tested, against a model.
pub spec fn margin_of(sky: Sky, watched: Watch, minute: Int) -> F64 {
  opaque
  if not Int.min_value() <= minute <= Int.max_value() { return -1.0 }
  (first, second) = watched.bodies()
  Gauge(sky).margin(
    sky,
    watched,
    sky.position(sun_index, minute),
    sky.position(first, minute),
    sky.position(second, minute),
  )
}

pub spec fn happens(sky: Sky, watched: Watch, minute: Int) -> Bool {
  margin_of(sky, watched, minute) >= 0.0
}
