// What the view from the deck has in it.
import ./color { Color }
import ./reach { horizon_range }
import ./ship { Ship }
import ./sight { may_carry, shines }
import ./station { ShownLight }

// The lights that she sees, from the top down. One whose height isn't given goes below the rest.
pub fn in_view(lights: [ShownLight], ship: Ship) -> List<ShownLight> {
  claim is_permutation(result, lights.filter(shown => shown.sight(ship) is :seen(_)))
  claim every lower in 0..result.size {
    every upper in 0..lower {
      if result[lower].light().height is some(height) {
        result[upper].light().height is some(above) and above >= height
      }
    }
  }

  lights
    .filter(shown => shown.sight(ship) is :seen(_))
    .sorted_by(shown => if shown.light().height is some(height) { -height } else { 1 })
}

pub type Outlook =
  // There's no telling what the lights with these numbers show her, until they have their sectors.
  | unknown(List<Int>)
  | some_seen
  | none_to_count_on
  | none_in_sight

spec fn is_unknown(shown: ShownLight, ship: Ship) -> Bool {
  shown.sight(ship) is :needs_sectors | :needs_mending
}

// For any color that shines her way, she's beyond the horizon or the longest range that the chart
// allows it.
spec fn is_surely_lost(shown: ShownLight, ship: Ship) -> Bool {
  light = shown.light()
  not is_unknown(shown, ship) and every color: Color {
    if shines(light, shown.sectors(), ship, color) {
      (light.range_of(color) is some(range) and ship.distance > range.most)
        or (light.height is some(height) and ship.distance > horizon_range(height, ship.eye))
    }
  }
}

pub fn outlook(lights: [ShownLight], ship: Ship) -> Outlook {
  claim (result == :none_in_sight) == every shown in lights { is_surely_lost(shown, ship) }
  claim (result is :unknown(_)) == any shown in lights { is_unknown(shown, ship) }
  claim if result is not :unknown(_) {
    (result == :some_seen) == any shown in lights { shown.sight(ship) is :seen(_) }
  }

  unknown = lights.filter(shown => shown.sight(ship) is :needs_sectors | :needs_mending)
  if not unknown.is_empty() { return :unknown(unknown.map(shown => shown.number)) }
  if lights.any(shown => shown.sight(ship) is :seen(_)) { return :some_seen }
  is_in_doubt = lights.any(
    it => it.sight(ship) is :out_of_reach(color, :too_faint) and may_carry(it.light(), color, ship)
  )
  if is_in_doubt { :none_to_count_on } else { :none_in_sight }
}
