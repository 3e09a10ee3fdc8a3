// An eclipse of the sun as one place sees it: two flat disks in its sky.
import math { pi }
import ./shadow { Ball, Depth }

// The disks' radii, and the gap between their centers, in degrees.
pub data Disks { sun: F64, moon: F64, apart: F64 }

// The balls' centers are measured from the place.
pub fn Disks.new(sun: Ball, moon: Ball) -> Disks {
  Disks {
    sun: apparent_radius(sun),
    moon: apparent_radius(moon),
    apart: sun.center.degrees_from(moon.center),
  }
}

// A ball that skims the ground fills half the sky, even if rounding puts the place just inside it.
fn apparent_radius(ball: Ball) -> F64 {
  distance = ball.center.length()
  if ball.radius < distance { (ball.radius / distance).asin().to_degrees() } else { 90.0 }
}

pub fn Disks.overlap(self) -> Bool { @apart < @sun + @moon }

// Returns the part of the moon's shadow that the place is in. This is for disks that overlap.
pub fn Disks.depth(self) -> Depth {
  overhang = @moon - @sun
  if @apart <= overhang { :umbra } else if @apart <= -overhang { :antumbra } else { :penumbra }
}

// Returns how much of the sun's area is hidden, rounded down. This is for disks that overlap.
pub fn Disks.percent_hidden(self) -> Int {
  claim 0 <= result <= 100 and (result == 100) == (@depth() == :umbra)

  fraction = match @depth() {
    :all_in_umbra | :umbra => return 100
    :antumbra => (@moon / @sun).powi(2)
    :penumbra => @shared_area() / (pi * @sun * @sun)
  }

  // Some of the sun shows and some doesn't, even if it's a sliver that the arithmetic loses.
  (100.0 * fraction).floor().to_int_clamped(0, 99)
}

// The rims cross at two points. The area between them is a sector of each disk, less the kite whose
// corners are those points and the centers.
fn Disks.shared_area(self) -> F64 {
  (overhang, radii) = (@moon - @sun, @moon + @sun)
  kite =
    0.5 * ((@apart - overhang) * (@apart + overhang) * (radii - @apart) * (radii + @apart)).sqrt()
  sun_angle = (2.0 * kite).atan2(@apart * @apart - overhang * radii)
  moon_angle = (2.0 * kite).atan2(@apart * @apart + overhang * radii)
  @sun * @sun * sun_angle + @moon * @moon * moon_angle - kite
}
