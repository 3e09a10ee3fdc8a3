// Works out what an entry says is seen at an event's height, for a block of events at once.
import math { pi }
import ./forecast { Forecast, Lookout }
import ./rows { Count, Row }
import ./scene { Scene }
import ./shadow { Depths }
import ./sky { Sky, sun_index }
import ./space { Vector }
import ./timing { Timings }
import ./watch

// The figures that an entry prints, without their decimal points.
// - An eclipse has the position of its Depth, and 0.
// - A double full moon has how much of each moon is lit, in tenths of a percent.
// - A conjunction has its gap in hundredths of a degree, and then its degrees from the sun.
pub data Figures { first: u16, second: u16 }

// Figures for each event of a block, and room to work them out.
pub type Viewer { stage: Scene = Scene(), firsts: Row = rows.zeros, seconds: Row = rows.zeros }

pub fn Viewer.new() -> Viewer { Viewer {} }

// Returns none if a figure is so near the next one that only the plain arithmetic can decide.
pub inline fn Viewer.figures(self, k: rows.Lane) -> Figures? {
  Figures {
    first: u16(try @firsts[k].to_int(0, 65_535)),
    second: u16(try @seconds[k].to_int(0, 65_535)),
  }
}

// A forecast does for the figures if its directions are this close to the plain ones, in radians,
// or if an eclipse's depths are this close, as a part of the moon's radius.
const close_angle = 1e-7
const close_depth = 1e-3

pub fn Viewer.look_at(edit self, lookout: Lookout, found: Timings, count: Count, ahead: Forecast) {
  sky = lookout.sky
  (error, limit) = match lookout.watched {
    :solar_eclipse(moon) | :lunar_eclipse(moon) => {
      (
        depth_error(sky, moon, ahead.doubt(lookout, found.strayed)),
        close_depth * sky.bodies[moon].radius,
      )
    }
    :double_full_moon(_, _) | :conjunction(_, _) => {
      (ahead.direction_error(lookout, found.strayed, found.strayed), close_angle)
    }
  }

  if error <= limit {
    ahead.place(lookout.watched, found.peaks, count, edit @stage)
    @measure(lookout, error, count)
  } else {
    @stage.look_at(sky, lookout.watched, found.peaks, count)
    @measure(lookout, 0.0, count)
  }
}

// Returns how far an eclipse's depths can be from the plain ones, given the doubt in its reach.
// That doubt is a limit on the errors in the target's place and the cone's width there, and the
// cone's half angle is under 30°. The target's bulge is a square root, so its error is larger.
fn depth_error(sky: Sky, moon: Size, doubt: F64) -> F64 {
  (sun, body) = (sky.bodies[sun_index], sky.bodies[moon])
  radius = max(sky.home_radius, body.radius)
  sine = (sun.radius + radius) / (sun.orbit.nearest() - body.orbit.farthest())
  6.0 * doubt + 2.0 * sine * (2.0 * radius * doubt).sqrt()
}

// `error` is how far the stage's angles, or its depths, can be from the plain ones.
simd fn Viewer.measure(edit self, lookout: Lookout, error: F64, count: Count) {
  gauge = lookout.gauge
  turned = error + 2.0 * angle_error
  match lookout.watched {
    :solar_eclipse(moon) => {
      body = lookout.sky.bodies[moon]
      rows.each(count, k => {
        cast = gauge.shadow_on_home(@stage.sun.at(k), body.at(@stage.second.at(k)))
        @firsts[k] = position_of(cast.depths(), error)
        @seconds[k] = 0.0
      })
    }
    :lunar_eclipse(moon) => {
      body = lookout.sky.bodies[moon]
      rows.each(count, k => {
        cast = gauge.shadow_on_moon(@stage.sun.at(k), body.at(@stage.second.at(k)))
        @firsts[k] = position_of(cast.depths(), error)
        @seconds[k] = 0.0
      })
    }
    :double_full_moon(_, _) => rows.each(count, k => {
      sun = @stage.sun.at(k)
      @firsts[k] = rounded(watch.lit_fraction(sun, @stage.first.at(k)), turned, 1000.0)
      @seconds[k] = rounded(watch.lit_fraction(sun, @stage.second.at(k)), turned, 1000.0)
    })
    :conjunction(_, _) => {
      rows.each(count, k => {
        gap = angle(@stage.first.at(k), @stage.second.at(k))
        @firsts[k] = rounded(gap, turned, 18_000.0 / pi)
      })

      rows.each(count, k => {
        @seconds[k] = rounded(angle(@stage.first.at(k), @stage.sun.at(k)), turned, 180.0 / pi)
      })
    }
  }
}

// Returns the position of a Depth, or -1 if the error could change it.
inline fn position_of(found: Depths, error: F64) -> F64 {
  is_sure =
    (found.all_in.abs() >= error) & (found.umbra.abs() >= error) & (found.antumbra.abs() >= error)
  if is_sure { found.choose(0.0, 1.0, 2.0, 3.0) } else { -1.0 }
}

// Returns the whole number that's nearest to `scale` times a value, or -1 if the value's error
// could change which that is.
inline fn rounded(value: F64, error: F64, scale: F64) -> F64 {
  whole = (scale * value).round_half_even()
  if (scale * value - whole).abs() < 0.5 - scale * error { whole } else { -1.0 }
}

// How far `angle` may be from the true angle, in radians.
const angle_error = 1e-9

// Returns the angle between two vectors. It's turned back by eighths of a circle until its tangent
// is under tan(π/8), where ten terms of the arctangent's Taylor series are enough.
inline fn angle(a: Vector, b: Vector) -> F64 {
  (cosine, sine) = (a.dot(b), a.cross(b).length())
  is_steep = sine > cosine.abs()
  small = if is_steep { cosine.abs() } else { sine }
  large = if is_steep { sine } else { cosine.abs() }
  is_turned = small > 0.4142 * large
  tangent = (if is_turned { small - large } else { small })
    / (if is_turned { small + large } else { large })
  var sum = 1.0 / 19.0
  for n in reverse 0..9 { sum = sum.mul_add(-tangent * tangent, 1.0 / F64(2 * n + 1)) }
  eighth = tangent.mul_add(sum, if is_turned { pi / 4.0 } else { 0.0 })
  quarter = if is_steep { pi / 2.0 - eighth } else { eighth }
  if cosine < 0.0 { pi - quarter } else { quarter }
}

test "an angle is as close as it's said to be, from 0 to 180 degrees" {
  east = Vector { x: 3e5, y: 0.0, z: 0.0 }
  for i in 0..=10_000 {
    truth = pi * F64(i) / 10_000.0
    other = Vector { x: truth.cos(), y: 0.6 * truth.sin(), z: 0.8 * truth.sin() }
    expect (angle(east, other.times(1e9)) - truth).abs() <= angle_error
  }
}

expect [1.249, 1.25, 1.250_001, 1.251].map(value => rounded(value, 1e-5, 10.0))
  == [12.0, -1.0, -1.0, 13.0]
