// The shadow that one ball casts on another, which is all that an eclipse is. It has two cones: the
// penumbra, where some of the sun is hidden, and inside it the umbra, where all of it is. Past the
// umbra's tip is the antumbra, where a ring of sun shows.
import ./space { Vector }

pub data Ball { center: Vector, radius: F64 }

// The deepest part of a shadow that its target reaches.
pub type Depth = all_in_umbra | umbra | antumbra | penumbra

pub type Shadow {
  sun_radius: F64,
  caster_radius: F64,
  target_radius: F64,
  per_sun_distance: F64,  // 1 over the distance from the sun to the caster
  behind: F64,            // how far the target is behind the caster, along the shadow's axis
  aside: F64,             // how far it is from that axis
}

pub inline fn Shadow.new(sun: Ball, caster: Ball, target: Ball) -> Shadow {
  light = caster.center.minus(sun.center)
  per_sun_distance = 1.0 / light.length()
  axis = light.times(per_sun_distance)
  to_target = target.center.minus(caster.center)
  behind = to_target.dot(axis)
  Shadow {
    sun_radius: sun.radius,
    caster_radius: caster.radius,
    target_radius: target.radius,
    per_sun_distance,
    behind,
    aside: to_target.minus(axis.times(behind)).length(),
  }
}

// Returns how far the target reaches into the penumbra, in km. It's negative if the target is
// clear.
pub inline fn Shadow.reach(self) -> F64 {
  sine = (@sun_radius + @caster_radius) * @per_sun_distance  // of the cone's half angle
  cosine = (1.0 - sine * sine).sqrt()
  outside = @aside * cosine - @behind * sine - @caster_radius

  // The cone goes on toward the sun, but the shadow begins where it touches the caster.
  is_behind = @behind * cosine + @aside * sine > 0.0
  if is_behind { @target_radius - outside } else { -F64.infinity() }
}

// Where the target is in the shadow, in km. Only the signs decide its depth.
pub data Depths {
  all_in: F64,        // how far the whole target is inside the umbra
  outside: F64,       // how far it is outside the umbra or the antumbra
  umbra_radius: F64,  // where the target is, which is negative for the antumbra
}

// This is for a target that reaches the penumbra.
pub inline fn Shadow.depths(self) -> Depths {
  sine = (@sun_radius - @caster_radius) * @per_sun_distance  // of the umbra's half angle
  cosine = (1.0 - sine * sine).sqrt()

  // Look at the point of the target's sunward face that's nearest to the axis. The umbra's tip can
  // fall between that point and the target's center, as it often does on Earth.
  bulge = max(@target_radius * @target_radius - @aside * @aside, 0.0).sqrt()
  umbra_radius = (@caster_radius - (@behind - bulge) * sine) / cosine
  Depths {
    all_in: @caster_radius - @behind * sine - @aside * cosine - @target_radius,
    outside: @aside - @target_radius - umbra_radius.abs(),
    umbra_radius,
  }
}

pub fn Shadow.depth(self) -> Depth {
  @depths().choose<Depth>(:all_in_umbra, :umbra, :antumbra, :penumbra)
}

// Chooses one of four values by the depth. With numbers for them, it can be done on vectors.
pub inline fn Depths.choose<T: Plain>(
  self,
  all_in_umbra: T,
  umbra: T,
  antumbra: T,
  penumbra: T,
) -> T {
  if @all_in >= 0.0 {
    all_in_umbra
  } else if @outside > 0.0 {
    penumbra
  } else if @umbra_radius > 0.0 {
    umbra
  } else {
    antumbra
  }
}
