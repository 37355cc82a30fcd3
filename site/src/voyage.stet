// Where the ship is, and what she sees from there.
import ./rules/plot { chart_radius }
import ./rules/reach { meter }
import ./rules/ship { Offset, Ship }
import ./state

// Her distance is remembered even while a smaller chart has no room for it, since a description
// passes through "1M" on its way to "15M".
var placed = Ship { bearing_to_light: 450, distance: 80, eye: 4 * meter }

pub live radius = chart_radius(state.light)
pub live ship = Ship { ..@placed, distance: min(@placed.distance, @radius) }

pub fn sail_to(place: Offset) { @placed = @placed.moved_to(place, @radius) }
