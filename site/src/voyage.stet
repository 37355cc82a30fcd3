// Where the ship is.
import ./rules/bearing { wrap }
import ./rules/reach { meter }
import ./rules/ship { Offset, Ship, highest_eye, lowest_eye }
import ./rules/station { radius_for_all }
import ./state

// Her distance is remembered even while a smaller chart has no room for it, since a description
// passes through "1M" on its way to "15M".
var placed = Ship { bearing_to_light: 450, distance: 80, eye: 4 * meter }

pub live radius = radius_for_all(state.lights)
pub live ship = Ship { ..@placed, distance: min(@placed.distance, @radius) }

pub fn sail_to(place: Offset) { @placed = @placed.moved_to(place, @radius) }

pub fn set_bearing(tenths: Int) { @placed.bearing_to_light = wrap(tenths) }

pub fn set_distance(tenths: Int) { @placed.distance = tenths.clamp(1, @radius) }

pub fn set_eye(centimeters: Int) { @placed.eye = centimeters.clamp(lowest_eye, highest_eye) }

// The chart is never much wider than a light's reach, so this is well inside it.
pub fn come_close() { @placed.distance = @radius * 2 / 5 }
