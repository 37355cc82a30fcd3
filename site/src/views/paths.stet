// Turns bearings and distances into the chart's coordinates. The light is at (0, 0), and north is
// up.
import ../rules/bearing { Arc, Bearing }
import ../rules/ship { place_seeing }

pub data Point { x: F64, y: F64 }

pub fn Point.text(self) -> Text { "{@x.to_fixed(1)} {@y.to_fixed(1)}" }

// The point from which the light is on this bearing.
pub fn point_seeing(bearing: Bearing, radius: F64) -> Point {
  place = place_seeing(bearing, radius)

  // Rounding keeps a coordinate that's all but zero from being written with a minus sign.
  Point { x: place.east.round_to(1) + 0.0, y: -place.north.round_to(1) + 0.0 }
}

// An SVG arc can't be a whole circle, so each is drawn in two halves.
pub fn arc_path(arc: Arc, radius: F64) -> Text {
  curve = "A {radius.to_fixed(1)} {radius.to_fixed(1)} 0 0 1"
  (start, middle, end) = (
    point_seeing(arc.from, radius),
    point_seeing(arc.middle(), radius),
    point_seeing(arc.to, radius),
  )
  "M {start.text()} {curve} {middle.text()} {curve} {end.text()}"
}

pub fn wedge_path(arc: Arc, radius: F64) -> Text { "{arc_path(arc, radius)} L 0 0 Z" }

// Bearings from 000° to 090° are seen from the southwest quarter.
expect arc_path(Arc { from: 0, to: 900 }, 100.0)
  == "M 0.0 100.0 A 100.0 100.0 0 0 1 -70.7 70.7 A 100.0 100.0 0 0 1 -100.0 0.0"
