// How far a light can be seen. Distances are whole tenths of a mile, so the figures that the page
// shows are the very ones that it compares.
import ./roots { agrees_with_roots, sum_grows, sum_of_roots }

pub const mile = 10
pub const meter = 100

// A distance is in tenths of a nautical mile.
pub type Distance = Int where 0 <= it <= 999 * mile

// A height is in centimeters above the sea.
pub type Height = Int where 0 <= it <= 5000 * meter

// The distance at which the light dips below the horizon, allowing for normal refraction. It's
// 2.08 × (√light + √eye) miles with the heights in meters, and so as many tenths with them in
// centimeters. It's rounded down.
pub fn horizon_range(light: Height, eye: Height) -> Distance {
  claim never panics

  // 2.08 is 52 / 25.
  sum_of_roots(52 * 52 * light, 52 * 52 * eye) / 25
}

// Work the formula by hand, with each root counted in parts as fine as you like. If you round the
// roots up, you never get less than the horizon range. If you round them down, you never get a
// whole tenth more.
pub proof fn follows_the_formula(
  light: Height,
  eye: Height,
  light_root: Size,
  eye_root: Size,
  parts: Size,
) {
  require parts > 0

  spec tenths = horizon_range(light, eye)
  spec (scaled_light, scaled_eye) = (light * parts * parts, eye * parts * parts)
  claim if light_root * light_root >= scaled_light and eye_root * eye_root >= scaled_eye {
    208 * (light_root + eye_root) >= 100 * tenths * parts
  }

  claim if light_root * light_root <= scaled_light and eye_root * eye_root <= scaled_eye {
    208 * (light_root + eye_root) < 100 * (tenths + 1) * parts
  }

  spec (a, b) = (52 * 52 * light, 52 * 52 * eye)
  agrees_with_roots(25 * tenths, a, b, 52 * light_root, 52 * eye_root, parts)
  agrees_with_roots(25 * (tenths + 1), a, b, 52 * light_root, 52 * eye_root, parts)
}

// Climbing the mast never brings the horizon closer.
pub proof fn climbing_helps(light: Height, lower: Height, higher: Height) {
  claim if lower <= higher { horizon_range(light, lower) <= horizon_range(light, higher) }

  spec (a, b) = (52 * 52 * light, 52 * 52 * lower)
  sum_grows(sum_of_roots(a, b), a, b, 52 * 52 * higher)
}

// A limit is none if the chart leaves out the range or the height that it comes from.
pub data Reach { stated: Distance?, horizon: Distance? }

pub type Visibility = in_sight | too_faint | below_horizon | too_faint_and_below_horizon

// The shorter of the two limits.
pub fn Reach.limit(self) -> Distance? {
  claim result == @stated or result == @horizon
  claim if @stated is some(stated) { result is some(limit) and limit <= stated }
  claim if @horizon is some(horizon) { result is some(limit) and limit <= horizon }

  stated = @stated else return @horizon
  min(stated, @horizon else stated)
}

pub fn Reach.visibility(self, distance: Distance) -> Visibility {
  claim (result == :in_sight) == not (@limit() is some(limit) and distance > limit)
  claim (result is :too_faint | :too_faint_and_below_horizon)
    == (@stated is some(stated) and distance > stated)
  claim (result is :below_horizon | :too_faint_and_below_horizon)
    == (@horizon is some(horizon) and distance > horizon)

  match (is_beyond(distance, @stated), is_beyond(distance, @horizon)) {
    (false, false) => :in_sight
    (true, false) => :too_faint
    (false, true) => :below_horizon
    (true, true) => :too_faint_and_below_horizon
  }
}

fn is_beyond(distance: Distance, limit: Distance?) -> Bool {
  limit is some(farthest) and distance > farthest
}
