// How far a light can be seen. Distances are whole tenths of a mile, so the figures that the page
// shows are the very ones that it compares.

pub const mile = 10
pub const meter = 100

// A distance is in tenths of a nautical mile.
pub type Distance = Int where 0 <= it <= 999 * mile

// A height is in centimeters above the sea.
pub type Height = Int where 0 <= it <= 5000 * meter

// The horizon is 2.08 × √(height in meters) miles away, allowing for normal refraction. With the
// height in centimeters and the answer in thousandths of a mile, the factor is 208.
const horizon_factor = 208

fn thousandths_to_horizon(height: Height) -> Int {
  claim result >= 0
  claim result * result <= 208 * 208 * height < (result + 1) * (result + 1)

  (horizon_factor * horizon_factor * height).isqrt()
}

// The distance at which the light dips below the horizon, rounded down. It's the light's own
// distance to the horizon plus the lookout's.
pub fn horizon_range(light: Height, eye: Height) -> Distance {
  (thousandths_to_horizon(light) + thousandths_to_horizon(eye)) / 100
}

// Climbing the mast never brings the horizon closer.
pub proof fn climbing_helps(light: Height, lower: Height, higher: Height) {
  claim if lower <= higher { horizon_range(light, lower) <= horizon_range(light, higher) }
}

// A limit is none if the chart leaves out the range or the height that it comes from.
pub data Reach { stated: Distance?, horizon: Distance? }

pub type Visibility = in_sight | too_faint | below_horizon | too_faint_and_below_horizon

// The shorter of the two limits.
pub fn Reach.limit(self) -> Distance? {
  claim result == @stated or result == @horizon
  claim if @stated is some(stated) { result is some(limit) and limit <= stated }
  claim if @horizon is some(horizon) { result is some(limit) and limit <= horizon }

  stated = @stated else return @horizon
  min(stated, @horizon else stated)
}

pub fn Reach.visibility(self, distance: Distance) -> Visibility {
  claim (result == :in_sight) == not (@limit() is some(limit) and distance > limit)
  claim (result is :too_faint | :too_faint_and_below_horizon)
    == (@stated is some(stated) and distance > stated)
  claim (result is :below_horizon | :too_faint_and_below_horizon)
    == (@horizon is some(horizon) and distance > horizon)

  match (is_beyond(distance, @stated), is_beyond(distance, @horizon)) {
    (false, false) => :in_sight
    (true, false) => :too_faint
    (false, true) => :below_horizon
    (true, true) => :too_faint_and_below_horizon
  }
}

fn is_beyond(distance: Distance, limit: Distance?) -> Bool {
  limit is some(farthest) and distance > farthest
}
