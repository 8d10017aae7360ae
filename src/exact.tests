// A round hill over which the wind is known exactly, in any direction and at any stability.
//
// Take the ideal flow around a sphere. The streamlines that start out level, at `start` above its
// center, rise over it as one sheet. No air crosses that sheet, so it can stand for the ground. A
// streamline at distance r from the center is further from the flow's axis than it was upstream by
// the factor 1 / √(1 - (radius / r)³), whichever way the wind blows, so the hill is round.
//
// Stable air obeys the same equation once heights are multiplied by the root of the vertical cost.
import vectors { Vec3, vec3 }
import ./forecast { Stability }

// The costs are from NOTES.md, and not from the code.
pub table stretch(stability: Stability) -> F64 {
  :unstable    => (0.5).sqrt()
  :neutral     => 1.0
  :stable      => 2.0
  :very_stable => 4.0
}

pub data Hill { radius: F64, start: F64, stability: Stability }

// Returns the ground's height above the sphere's center, at some meters east and north of it.
pub fn Hill.height(self, x: F64, y: F64) -> F64 {
  var low = @start, high = @start + @radius
  for _ in 0..50 {
    z = (low + high) / 2.0
    squeeze = 1.0 - (@radius / vec3(x, y, z).length()).powi(3)
    if z * z * squeeze < @start * @start { low = z } else { high = z }
  }

  low / stretch(@stability)
}

// Returns the wind 10 m above the ground.
pub fn Hill.wind(self, x: F64, y: F64, speed: F64, from: F64) -> Vec3<F64> {
  forecast = vec3(from.to_radians().sin(), from.to_radians().cos(), 0.0).scale(-speed)
  place = vec3(x, y, (@height(x, y) + 10.0) * stretch(@stability))
  (r, strength) = (place.length(), (@radius / place.length()).powi(3) / 2.0)
  wind =
    forecast.scale(1.0 + strength) - place.scale(3.0 * strength * forecast.dot(place) / (r * r))
  vec3(wind.x, wind.y, wind.z / stretch(@stability))
}
