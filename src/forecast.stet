// Scores a watch at any minute near a block of dates, from its bodies' series, for about a tenth of
// what the plain arithmetic costs.
//
// A true score has the sign of the plain margin, and rises and falls with it. A forecast's score
// comes with a doubt: wherever it or the true score is 0 or more, the two are within that doubt of
// each other. So a score that's further than the doubt from 0 has the margin's sign, and if a
// margin is 0 or more, another whose score differs by over twice the doubt is in the scores' order.
// The search leaves every closer call to the plain arithmetic, and so makes the very same
// decisions.
import ./rows { Count, Lane, Row }
import ./scene { Scene, Solver }
import ./series { Accuracy, Series }
import ./sky { Sky, sun_index }
import ./space { Vector }
import ./watch { Gauge, Watch }

// A watch, with all that's known about its scores over some stretch of time.
pub type Lookout {
  pub readonly sky: read Sky,
  pub readonly gauge: Gauge,
  pub readonly watched: Watch,
  pub readonly reach: F64,   // the minutes from its date for which a forecast is seldom in doubt
  pub readonly cosine: F64,  // of the widest angle that counts, for all but an eclipse
  pub readonly sun: Accuracy,
  pub readonly first: Accuracy,
  pub readonly second: Accuracy,
}

pub fn Lookout.new(sky: Sky, gauge: Gauge, watched: Watch, from: Int, to: Int) -> Lookout {
  (a, b) = watched.bodies()
  first = Accuracy(sky, a, F64(from), F64(to))
  second = Accuracy(sky, b, F64(from), F64(to))
  Lookout {
    sky,
    gauge,
    watched,
    reach: min(first.reach(5e-4), second.reach(5e-4)),
    cosine: if watched is :conjunction(_, _) {
      gauge.conjunction_cosine
    } else {
      2.0 * gauge.full_fraction - 1.0
    },
    sun: Accuracy(sky, sun_index, F64(from), F64(to)),
    first,
    second,
  }
}

// The plain search's margin, for a call that's too close.
pub fn Lookout.margin(self, minute: F64) -> F64 {
  watch.margin_at(@sky, @watched, minute.to_int() else panic("a minute is a whole number"))
}

// Returns the score that a plain margin stands for.
pub fn Lookout.true_score(self, margin: F64) -> F64 {
  cosine = match @watched {
    :solar_eclipse(_) | :lunar_eclipse(_) => return margin
    :double_full_moon(_, _) => @cosine + 2.0 * margin
    :conjunction(_, _) => @cosine + margin
  }

  cosine * cosine.abs() - @cosine * @cosine.abs()
}

pub type Forecast {
  dates: Row = rows.zeros,
  pub readonly sun: Series = Series(),
  pub readonly first: Series = Series(),  // an eclipse has only a second body, its moon
  pub readonly second: Series = Series(),
  solver: Solver = Solver(),
  // of a conjunction's bodies, at any of the dates
  pub readonly least_distances: (F64, F64) = (0.0, 0.0),
}

pub fn Forecast.new() -> Forecast { Forecast {} }

pub fn Forecast.center_on(edit self, lookout: Lookout, dates: Row, count: Count) {
  sky = lookout.sky
  (first, second) = lookout.watched.bodies()
  @dates = dates
  @sun.expand_around_home(sky.bodies[sun_index].orbit, dates, count, edit @solver)
  if first != sun_index { @first.expand(sky, first, @sun, dates, count, edit @solver) }
  @second.expand(sky, second, @sun, dates, count, edit @solver)
  if lookout.watched is :conjunction(_, _) {
    @least_distances = (@first.least_distance(count), @second.least_distance(count))
  }
}

// Puts the sun and a watch's bodies where their series say that they are.
pub simd fn Forecast.place(self, watched: Watch, minutes: Row, count: Count, edit stage: Scene) {
  rows.each(count, k => {
    stage.sun.put(k, @sun.at(k, minutes[k] - @dates[k]))
    stage.second.put(k, @second.at(k, minutes[k] - @dates[k]))
  })

  if watched.topic() == :eclipses { return }
  rows.each(count, k => stage.first.put(k, @first.at(k, minutes[k] - @dates[k])))
}

// A score is `top / bottom`, and `bottom` isn't negative. Most uses don't need the division.
pub data Score { top: F64, bottom: F64 }

// Returns how much more this is than another score, as a score.
pub inline fn Score.minus(self, other: Score) -> Score {
  Score { top: @top.mul_add(other.bottom, -(other.top * @bottom)), bottom: @bottom * other.bottom }
}

pub inline fn Score.either(is_first: Bool, first: Score, second: Score) -> Score {
  Score {
    top: if is_first { first.top } else { second.top },
    bottom: if is_first { first.bottom } else { second.bottom },
  }
}

// All of these are false for a NaN.
pub inline fn Score.is_above(self, doubt: F64) -> Bool { @top > doubt * @bottom }
pub inline fn Score.is_below(self, doubt: F64) -> Bool { @top < doubt * @bottom }
pub inline fn Score.is_sure(self, doubt: F64) -> Bool { @top.abs() > doubt * @bottom }

// Passes `search` a function that scores a lane at a minute. Each kind of watch gets its own copy
// of the search, with the scoring inside its loops.
pub inline fn Forecast.with_scores(self, lookout: Lookout, search: fn(fn(Lane, F64) -> Score)) {
  bodies = lookout.sky.bodies
  (sun_radius, home_radius) = (bodies[sun_index].radius, lookout.sky.home_radius)
  least = lookout.cosine * lookout.cosine.abs()
  match lookout.watched {
    :solar_eclipse(moon) => {
      (widths, radii) = (sun_radius + bodies[moon].radius, home_radius + bodies[moon].radius)
      search((k, minute) => {
        at = @second.at(k, minute - @dates[k])
        reach_into_shadow(@sun.at(k, minute - @dates[k]).minus(at), at, widths, radii)
      })
    }
    :lunar_eclipse(moon) => {
      (widths, radii) = (sun_radius + home_radius, home_radius + bodies[moon].radius)
      search((k, minute) => {
        light = @sun.at(k, minute - @dates[k]).times(-1.0)
        reach_into_shadow(light, @second.at(k, minute - @dates[k]), widths, radii)
      })
    }
    :double_full_moon(_, _) => search((k, minute) => {
      sun = @sun.at(k, minute - @dates[k])
      (a, b) = (@first.at(k, minute - @dates[k]), @second.at(k, minute - @dates[k]))
      (first, second) = (alignment(a.minus(sun), a, least), alignment(b.minus(sun), b, least))
      Score.either(first.top * second.bottom < second.top * first.bottom, first, second)
    })
    :conjunction(_, _) => search((k, minute) => {
      alignment(@first.at(k, minute - @dates[k]), @second.at(k, minute - @dates[k]), least)
    })
  }
}

// Returns the square of the cosine between two vectors, with its sign, less `least`.
inline fn alignment(a: Vector, b: Vector, least: F64) -> Score {
  (along, bottom) = (a.dot(b), a.dot(a) * b.dot(b))
  Score { top: bottom.mul_add(-least, along * along.abs()), bottom }
}

// This is `Shadow.reach`, rearranged to take one square root. `light` goes from the sun to the
// caster and `onward` from there to the target, or else both are reversed. `widths` is the sum of
// the sun's radius and the caster's, and `radii` is the sum of the caster's and the target's.
inline fn reach_into_shadow(light: Vector, onward: Vector, widths: F64, radii: F64) -> Score {
  (square, behind, normal) = (light.dot(light), light.dot(onward), light.cross(onward))
  aside = (normal.dot(normal) * (square - widths * widths)).sqrt()
  top = radii.mul_add(square, behind * widths) - aside
  is_behind = behind.mul_add(square - widths * widths, aside * widths) > 0.0
  Score { top: if is_behind { top } else { -F64.infinity() }, bottom: square }
}

// Returns the doubt in the scores that are up to `minutes` from their dates.
pub fn Forecast.doubt(self, lookout: Lookout, minutes: F64) -> F64 {
  @doubt_at(lookout, minutes, minutes)
}

// The same, but it counts the series'
// own error as it is at `offset`, so with 0 it's only the noise in the plain arithmetic.
pub fn Forecast.doubt_at(self, lookout: Lookout, minutes: F64, offset: F64) -> F64 {
  match lookout.watched {
    :solar_eclipse(moon) | :lunar_eclipse(moon) => doubt_in_reach(lookout, moon, offset)
    :double_full_moon(_, _) | :conjunction(_, _) => {
      // A cosine is 1 less half the square of the chord between two directions. So a small change
      // in the chord matters even less when they're close, as they are whenever a score is 0 or
      // more.
      chord = (2.0 - 2.0 * lookout.cosine + 1e-14).sqrt()
      turned = @direction_error(lookout, minutes, offset)
      2.0 * (chord + turned) * turned + 1e-14
    }
  }
}

// These limits hold whichever of the home world and the moon casts the shadow.
fn doubt_in_reach(lookout: Lookout, moon: Size, minutes: F64) -> F64 {
  (sun, body) = (lookout.sky.bodies[sun_index], lookout.sky.bodies[moon])
  home_radius = lookout.sky.home_radius
  moon_error = lookout.second.within(minutes)
  light_error = lookout.sun.within(minutes) + moon_error
  distance = sun.orbit.nearest() - body.orbit.farthest() - light_error
  is_narrow = sun.radius + max(home_radius, body.radius) < 0.5 * distance

  // The shadow's axis turns by up to π/2 times `light_error / distance`, and its cone widens by up
  // to tan 30° times that.
  doubt = moon_error + (body.orbit.farthest() + moon_error) * (2.2 * light_error / distance + 1e-13)

  // A score jumps where the shadow begins, so that has to be clear of the target.
  is_clear = 2.0 * doubt < body.orbit.nearest() - home_radius - body.radius
  if is_narrow and is_clear { doubt } else { F64.infinity() }
}

// Returns how far any two directions that a score or an entry compares can be from the plain
// search's, together, up to that many minutes from their dates. An eclipse isn't a matter of
// directions.
pub fn Forecast.direction_error(self, lookout: Lookout, minutes: F64, offset: F64) -> F64 {
  bodies = lookout.sky.bodies
  (sun, sun_error) = (bodies[sun_index].orbit.nearest(), lookout.sun.within(offset))
  (first_error, second_error) = (lookout.first.within(offset), lookout.second.within(offset))
  match lookout.watched {
    :solar_eclipse(_) | :lunar_eclipse(_) => F64.infinity()
    :double_full_moon(first, second) => {
      (a, b) = (bodies[first].orbit, bodies[second].orbit)
      light_error = sun_error + max(first_error, second_error)
      max(swing(first_error, a.nearest()), swing(second_error, b.nearest()))
        + swing(light_error, sun - max(a.farthest(), b.farthest()))
    }
    :conjunction(_, _) => {
      a = @least_distances.0 - lookout.first.top_speed * minutes - 2.0 * first_error
      b = @least_distances.1 - lookout.second.top_speed * minutes - 2.0 * second_error

      // A score doesn't know that a body inside the home world has no direction.
      if min(a, b) <= lookout.sky.home_radius { return F64.infinity() }
      swing(first_error, a) + max(swing(sun_error, sun), swing(second_error, b))
    }
  }
}

// Returns how far an error can move the direction of a vector that's at least that long.
fn swing(error: F64, length: F64) -> F64 {
  if error < length { error / (length - error) } else { F64.infinity() }
}
