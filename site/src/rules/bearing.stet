// Bearings, and the arcs between them.
//
// Every bearing in this program is the direction from the ship toward the light. A ship that's due
// south of the light has it on a bearing of 000°.

pub const degree = 10
pub const full_circle = 360 * degree
pub const half_circle = 180 * degree

// A bearing is in tenths of a degree, clockwise from true north.
pub type Bearing = Int where 0 <= it < full_circle

pub fn wrap(tenths: Int) -> Bearing { tenths.floor_mod(full_circle) }

// The opposite direction, which is where the ship lies as seen from the light.
pub fn reciprocal(bearing: Bearing) -> Bearing {
  claim (result - bearing).abs() == half_circle

  wrap(bearing + half_circle)
}

// How far you have to turn clockwise to get from one bearing to another.
pub fn turn(from: Bearing, to: Bearing) -> Bearing {
  claim from + result == to or from + result == to + full_circle

  wrap(to - from)
}

// An arc runs clockwise, and includes `from` but not `to`, so that neighbors can share a limit. One
// that ends where it starts is the whole circle.
pub data Arc { from: Bearing, to: Bearing }

pub fn Arc.width(self) -> Int {
  claim 0 < result <= full_circle and (@from + result) % full_circle == @to

  if @from == @to { full_circle } else { turn(@from, @to) }
}

pub fn Arc.middle(self) -> Bearing { wrap(@from + @width() / 2) }

pub fn Arc.crosses_north(self) -> Bool { 0 < @to < @from }

pub fn Arc.covers(self, bearing: Bearing) -> Bool {
  // Turning clockwise from the first limit, you reach the bearing before the second limit.
  claim result == (turn(@from, bearing) < @width())

  if @from < @to { @from <= bearing < @to } else { bearing >= @from or bearing < @to }
}

pub fn Arc.overlaps(self, other: Arc) -> Bool {
  claim result == any bearing: Bearing { @covers(bearing) and other.covers(bearing) }

  @covers(other.from) or other.covers(@from)
}

// Turning an arc and a bearing together changes nothing, even if that carries them across north.
pub proof fn north_is_not_special(arc: Arc, bearing: Bearing, by: Bearing) {
  spec turned = Arc { from: wrap(arc.from + by), to: wrap(arc.to + by) }
  claim turned.covers(wrap(bearing + by)) == arc.covers(bearing)
}

// An arc of up to half a circle is never seen from both sides of the light.
pub proof fn has_one_side(arc: Arc, bearing: Bearing) {
  claim if arc.width() <= half_circle and arc.covers(bearing) {
    not arc.covers(reciprocal(bearing))
  }
}

// Writes a bearing with three figures, as navigators do: "005°" or "347.5°".
pub fn bearing_text(bearing: Bearing) -> Text {
  whole = (bearing / degree).zero_pad(3)
  if bearing % degree == 0 { "{whole}°" } else { "{whole}.{bearing % degree}°" }
}

pub fn arc_text(arc: Arc) -> Text {
  "{bearing_text(arc.from)} to {if arc.to == 0 { "360°" } else { bearing_text(arc.to) }}"
}

const compass_points: List<Text> = [
  "north", "northeast", "east", "southeast", "south", "southwest", "west", "northwest",
]

pub fn compass_point(bearing: Bearing) -> Text {
  spacing = full_circle / compass_points.size
  compass_points[wrap(bearing + spacing / 2) / spacing]
}
