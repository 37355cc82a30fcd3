// Says in words what the lookout sees, and why.
import ./bearing { arc_text, bearing_text, compass_point, reciprocal }
import ./color { Color }
import ./explain { range_text }
import ./light { Light }
import ./numbers { meters_text, miles_text }
import ./reach { Distance, Height, Visibility, horizon_range }
import ./sectors { Sectors }
import ./ship { Ship, highest_eye, lowest_eye }
import ./sight { look, may_carry, shows_all_round, unplaced }
import ./words { capitalized, joined_by_and, numbered_with_verb }

pub data Verdict { headline: Text, direction: Text, distance: Text }

pub fn verdict(light: Light, sectors: Sectors, ship: Ship) -> Verdict {
  (headline, distance) = match look(light, sectors, ship) {
    :seen(colors) =>
      (seen_headline(light, colors), why_seen(light, colors, ship) + lost_colors(light, colors))
    :out_of_reach(color, visibility) => why_unseen(light, color, visibility, ship)
    :obscured => (Text("Obscured"), Text("No light shows this way, however close you come."))
    :needs_sectors => (
      Text("Sector bearings needed"),
      Text(
        "Copy the bearings for {names(unplaced(light, sectors))} from the chart, and the color can be worked out."
      ),
    )
    :needs_mending => (Text("Mend the sectors first"), why_held_back(sectors.to_mend))
  }

  Verdict { headline, direction: direction(light, sectors, ship), distance }
}

fn direction(light: Light, sectors: Sectors, ship: Ship) -> Text {
  bearing = ship.bearing_to_light
  place =
    "You're {compass_point(reciprocal(bearing))} of the light, so it bears {bearing_text(bearing)}"
  if shows_all_round(light, sectors) {
    return "{place}. With no sectors, it's taken to show all round."
  }

  is_on_limit = sectors.all.any(
    it => it.arc.from != it.arc.to and (bearing == it.arc.from or bearing == it.arc.to)
  )
  caution = if is_on_limit {
    " You're right on a limit, where a real light is uncertain."
  } else {
    ""
  }

  sector = sectors.at(bearing) else {
    if sectors.all.is_empty() or sectors.need_mending() { return "{place}.{caution}" }
    return "{place}, which is in no sector.{caution}"
  }

  name = if light.is_alternating { "lit" } else { sector.color.name }
  "{place}: the {name} sector, {arc_text(sector.arc)}.{caution}"
}

fn why_held_back(numbers: [Int]) -> Text {
  subject = numbered_with_verb("sector", numbers, "is", "are")
  "Until {subject} mended, there's no telling what shows this way."
}

fn names(colors: [Color]) -> Text { joined_by_and(colors.map(color => Text(color.name))) }

fn seen_headline(light: Light, colors: [Color]) -> Text {
  seen = names(light.palette().filter(color => colors.has(color)))
  what = if colors.all(color => color == colors[0]) { seen } else { "{seen} in turn" }
  if light.has_known_reach() { "You see {what}" } else { "{capitalized(what)}, if it reaches you" }
}

fn why_seen(light: Light, colors: [Color], ship: Ship) -> Text {
  weakest =
    colors.min_by(color => light.range_of(color)?.least else 0) else panic("some color is seen")
  reach = light.reach(weakest, ship.eye)
  limit = reach.limit()
    else return "The chart gives no range or height, so there's no telling how far it shows."
  at = "At {miles_text(ship.distance)} you're within"
  if reach.stated is none {
    return "{at} the horizon range of {miles_text(limit)}, but the chart gives no range for the lamp."
  }

  if reach.stated != limit {
    return "{at} the horizon range of {miles_text(limit)}, which is shorter than the stated range."
  }

  stated = if is_uncertain(light, weakest) {
    "the {miles_text(limit)} that {weakest.name} is sure to carry"
  } else {
    "{weakest.name}'s stated range of {miles_text(limit)}"
  }

  if reach.horizon is none {
    "{at} {stated}, but with no height the horizon is unknown."
  } else {
    "{at} {stated}, and the light is above the horizon."
  }
}

// An alternating light can lose its weaker colors, and then looks like quite another light.
fn lost_colors(light: Light, seen: [Color]) -> Text {
  lost = light.palette().filter(color => not seen.has(color))
  if not light.is_alternating or lost.is_empty() { return "" }
  " Its {names(lost)} can't be counted on this far out."
}

fn is_uncertain(light: Light, color: Color) -> Bool {
  light.range_of(color) is some(range) and range.least < range.most
}

fn why_unseen(light: Light, color: Color, visibility: Visibility, ship: Ship) -> (Text, Text) {
  // Between the two ends of an uncertain range, it would be wrong to say that it is too faint.
  is_in_doubt = may_carry(light, color, ship)
  match visibility {
    :too_faint =>
      (if is_in_doubt { "Too faint to count on" } else { "Too faint" }, fades(light, color, ship))
    :below_horizon => ("Below the horizon", "{dips(light, ship)} {advice(light, ship)}")
    :too_faint_and_below_horizon => (
      if is_in_doubt {
        "Below the horizon, and may be too faint"
      } else {
        "Too faint, and below the horizon"
      },
      "{fades(light, color, ship)} {dips(light, ship)}",
    )
    :in_sight => panic("a color that's out of reach isn't in sight")
  }
}

fn fades(light: Light, color: Color, ship: Ship) -> Text {
  range = light.range_of(color) else panic("only a stated range makes a light too faint")
  off = "You're {miles_text(ship.distance)} off"
  if is_uncertain(light, color) {
    "{off}, and the chart says only that {color.name} carries {range_text(range)}."
  } else {
    "{off}, and {color.name} carries only {range_text(range)}."
  }
}

fn dips(light: Light, ship: Ship) -> Text {
  horizon = light.horizon(ship.eye) else panic("only a height puts a light below the horizon")
  "With your eye at {meters_text(ship.eye)}, the light dips at {miles_text(horizon)}."
}

fn advice(light: Light, ship: Ship) -> Text {
  if light.height is some(height) and eye_to_raise(height, ship.distance) is some(eye) {
    doubt = if light.ranges is none { ", if it reaches you" } else { "" }
    return "Climb to {meters_text(eye)} to raise it{doubt}."
  }

  "Even the masthead isn't high enough from here."
}

// The lowest eye, in half meters, from which a light of this height is above the horizon.
fn eye_to_raise(height: Height, distance: Distance) -> Height? {
  claim if result is some(eye) { distance <= horizon_range(height, eye) }
  claim if result is some(eye) {
    lowest_eye <= eye <= highest_eye
      and (eye == lowest_eye or distance > horizon_range(height, eye - 50))
  }

  claim if result is none { distance > horizon_range(height, highest_eye) }

  for eye in lowest_eye..=highest_eye by 50 {
    if distance <= horizon_range(height, eye) { return eye }
  }

  none
}
