// Where the ship is. She's kept as a navigator would fix her, by the bearing and distance of the
// light, and her place on the chart is worked out from those.
import ./bearing { Bearing, degree, reciprocal, wrap }
import ./reach { Distance, Height, meter, mile }

pub const lowest_eye = 1 * meter
pub const highest_eye = 50 * meter

pub type EyeHeight = Height where lowest_eye <= it <= highest_eye

// She can't be on the light itself, where it has no bearing.
pub type Offing = Distance where it >= 1

pub data Ship { bearing_to_light: Bearing, distance: Offing, eye: EyeHeight }

// A place on the chart, in miles from the light.
pub data Offset { east: F64, north: F64 }

// The place from which the light is on this bearing, this many miles away.
pub fn place_seeing(bearing_to_light: Bearing, miles: F64) -> Offset {
  angle = (F64(reciprocal(bearing_to_light)) / F64(degree)).to_radians()
  Offset { east: miles * angle.sin(), north: miles * angle.cos() }
}

pub fn Ship.offset(self) -> Offset { place_seeing(@bearing_to_light, F64(@distance) / F64(mile)) }

// Moves her as near to a place as a whole degree and a tenth of a mile allow.
pub fn Ship.moved_to(self, place: Offset, farthest: Offing) -> Ship {
  degrees = (-place.east).atan2(-place.north).to_degrees().round().to_int_clamped(-180, 180)
  tenths = (place.east.hypot(place.north) * F64(mile)).round().to_int_clamped(1, farthest)
  Ship { ..self, bearing_to_light: wrap(degrees * degree), distance: tenths }
}
