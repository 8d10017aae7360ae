// The regional wind, which is the same everywhere until the ground gets in its way.
import vectors { Vec2, vec2 }

// In meters a second. The limit is far above any wind that's been measured.
pub type Speed = F64 where 0.0 <= it <= 200.0, "has to be from 0 to 200 m/s"

// Where the wind comes from, in degrees clockwise from the top of the grid.
pub type Bearing = F64 where 0.0 <= it <= 360.0, "has to be from 0 to 360 degrees"

// `vertical_cost` is how much more a vertical change to the wind counts than a horizontal one.
// Stable air resists being lifted, so it goes around a peak where unstable air goes over.
pub table Stability | vertical_cost: F64 {
  unstable          | 0.5
  neutral           | 1.0
  stable            | 4.0
  very_stable       | 16.0
}

pub data Forecast { speed: Speed, from: Bearing, stability: Stability }

// Returns the way that a wind blows, as a unit vector whose x is east and whose y is north.
pub fn heading_from(from: Bearing) -> Vec2<F64> {
  angle = from.to_radians()
  vec2(-angle.sin(), -angle.cos())
}

test "a wind is named for where it comes from" {
  (from, x, y) = each((0.0, 0.0, -1.0), (90.0, -1.0, 0.0), (180.0, 0.0, 1.0), (270.0, 1.0, 0.0))
  heading = heading_from(from)
  expect (heading - vec2(x, y)).length() < 1e-12
}
