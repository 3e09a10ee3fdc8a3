// The shadow that one ball casts on another, which is all that an eclipse is. It has two cones: the
// penumbra, where some of the sun is hidden, and inside it the umbra, where all of it is. Past the
// umbra's tip is the antumbra, where a ring of sun shows.
import ./space { Vector }

pub data Ball { center: Vector, radius: F64 }

// The deepest part of a shadow that its target reaches.
pub type Depth = all_in_umbra | umbra | antumbra | penumbra

pub type Shadow {
  sun_radius: F64,
  caster_radius: F64,
  target_radius: F64,
  per_sun_distance: F64,  // 1 over the distance from the sun to the caster
  behind: F64,            // how far the target is behind the caster, along the shadow's axis
  aside: F64,             // how far it is from that axis
}

pub inline fn Shadow.new(sun: Ball, caster: Ball, target: Ball) -> Shadow {
  light = caster.center.minus(sun.center)
  per_sun_distance = 1.0 / light.length()
  axis = light.times(per_sun_distance)
  to_target = target.center.minus(caster.center)
  behind = to_target.dot(axis)
  Shadow {
    sun_radius: sun.radius,
    caster_radius: caster.radius,
    target_radius: target.radius,
    per_sun_distance,
    behind,
    aside: to_target.minus(axis.times(behind)).length(),
  }
}

// Returns how far the target reaches into the penumbra, in km. It's negative if the target is
// clear.
pub inline fn Shadow.reach(self) -> F64 {
  sine = (@sun_radius + @caster_radius) * @per_sun_distance  // of the cone's half angle
  cosine = (1.0 - sine * sine).sqrt()
  outside = @aside * cosine - @behind * sine - @caster_radius

  // The cone goes on toward the sun, but the shadow begins where it touches the caster.
  is_behind = @behind * cosine + @aside * sine > 0.0
  if is_behind { @target_radius - outside } else { -F64.infinity() }
}

// Where the target is in the shadow, in km. Only the signs decide its depth.
pub data Depths {
  all_in: F64,    // 0 or more if the whole target is in the umbra
  umbra: F64,     // 0 or more if any of it is
  antumbra: F64,  // if none of it is, 0 or more if any of it is in the antumbra
}

// This is for a target that reaches the penumbra.
pub inline fn Shadow.depths(self) -> Depths {
  sine = (@sun_radius - @caster_radius) * @per_sun_distance  // of the umbra's half angle
  cosine = (1.0 - sine * sine).sqrt()

  // Depths are measured square to the cone's side, as the target's radius is when it just touches.
  // This one is that of the point of the axis that's level with the target's center.
  on_axis = @caster_radius - @behind * sine

  // The target's deepest point is straight in from its center, unless that's across the axis. Then
  // it's where the axis comes out of the target, which the umbra may reach though its tip falls
  // short of the center, as it often does on Earth.
  inward = min(@aside, @target_radius * cosine)
  bulge = (@target_radius * @target_radius - inward * inward).sqrt()
  deepest = on_axis + bulge * sine.abs() - (@aside - inward) * cosine

  // Both cones' sides go on toward the sun, but the umbra begins where it touches the caster, and
  // the antumbra at the umbra's tip.
  past_caster = @behind * cosine - @aside * sine
  past_tip = @aside * sine * sine - on_axis * cosine
  Depths {
    all_in: min(on_axis - @aside * cosine - @target_radius, past_caster),
    umbra: min(deepest, past_caster),
    antumbra: min(@target_radius - on_axis - @aside * cosine, past_tip),
  }
}

pub fn Shadow.depth(self) -> Depth {
  @depths().choose<Depth>(:all_in_umbra, :umbra, :antumbra, :penumbra)
}

// Chooses one of four values by the depth. With numbers for them, it can be done on vectors.
pub inline fn Depths.choose<T: Plain>(
  self,
  all_in_umbra: T,
  umbra: T,
  antumbra: T,
  penumbra: T,
) -> T {
  if @all_in >= 0.0 {
    all_in_umbra
  } else if @umbra >= 0.0 {
    umbra
  } else if @antumbra >= 0.0 {
    antumbra
  } else {
    penumbra
  }
}
