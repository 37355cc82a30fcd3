// What the view from the deck has in it.
import ./color { Color }
import ./reach { horizon_range }
import ./ship { Ship }
import ./sight { may_carry, shines }
import ./station { Charted }

// The lights that she sees, from the top down. One whose height isn't given goes below the rest.
pub fn in_view(lights: [Charted], ship: Ship) -> List<Charted> {
  claim is_permutation(result, lights.filter(charted => charted.sight(ship) is :seen(_)))
  claim every lower in 0..result.size {
    every upper in 0..lower {
      if result[lower].light().height is some(height) {
        result[upper].light().height is some(above) and above >= height
      }
    }
  }

  lights
    .filter(charted => charted.sight(ship) is :seen(_))
    .sorted_by(charted => if charted.light().height is some(height) { -height } else { 1 })
}

pub type Outlook =
  // There's no telling what the lights with these numbers show her, until they have their sectors.
  | unknown(List<Int>)
  | some_seen
  | none_to_count_on
  | none_in_sight

spec fn is_unknown(charted: Charted, ship: Ship) -> Bool {
  charted.sight(ship) is :needs_sectors | :needs_mending
}

// For any color that shines her way, she's beyond the horizon or the longest range that the chart
// allows it.
spec fn is_surely_lost(charted: Charted, ship: Ship) -> Bool {
  light = charted.light()
  not is_unknown(charted, ship) and every color: Color {
    if shines(light, charted.sectors(), ship, color) {
      (light.range_of(color) is some(range) and ship.distance > range.most)
        or (light.height is some(height) and ship.distance > horizon_range(height, ship.eye))
    }
  }
}

pub fn outlook(lights: [Charted], ship: Ship) -> Outlook {
  claim (result == :none_in_sight) == every charted in lights { is_surely_lost(charted, ship) }
  claim (result is :unknown(_)) == any charted in lights { is_unknown(charted, ship) }
  claim if result is not :unknown(_) {
    (result == :some_seen) == any charted in lights { charted.sight(ship) is :seen(_) }
  }

  unknown = lights.filter(charted => charted.sight(ship) is :needs_sectors | :needs_mending)
  if not unknown.is_empty() { return :unknown(unknown.map(charted => charted.number)) }
  if lights.any(charted => charted.sight(ship) is :seen(_)) { return :some_seen }
  is_in_doubt = lights.any(
    it => it.sight(ship) is :out_of_reach(color, :too_faint) and may_carry(it.light(), color, ship)
  )
  if is_in_doubt { :none_to_count_on } else { :none_in_sight }
}
