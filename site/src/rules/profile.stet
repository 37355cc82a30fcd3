// A side view of the sea between the light and the ship. Distances from the light are in miles, and
// heights are in meters above the middle of the picture's sea.
//
// Over a few miles the sea curves like a parabola, and the one here is the same as lies behind the
// horizon formula. So a straight line in the picture clears the sea just when the formula says so.

const horizon_factor = 2.08

pub data Profile { span: F64, lamp: F64 }

pub fn Profile.sea_at(self, miles: F64) -> F64 { -((miles - @span / 2.0) / horizon_factor).powi(2) }

// Where the lowest ray from the lamp touches the sea.
pub fn Profile.touch(self) -> F64 { horizon_factor * @lamp.sqrt() }

// Beyond the point where it touches, everything under this ray is hidden.
pub fn Profile.lowest_ray_at(self, miles: F64) -> F64 {
  slope = -2.0 * (@touch() - @span / 2.0) / horizon_factor.powi(2)
  @sea_at(0.0) + @lamp + slope * miles
}
