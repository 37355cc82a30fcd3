// What the lookout sees of a light from where the ship is.
import ./bearing { Bearing }
import ./color { Color }
import ./light { Light }
import ./reach { Visibility, climbing_helps, horizon_range }
import ./sectors { Sectors }
import ./ship { Ship }

pub type Sight =
  // She sees one color, or several in turn if the light alternates.
  | seen(List<Color>)
  // This color shines her way, but doesn't reach her.
  | out_of_reach(Color, Visibility)
  // Every color has its sector, and none of them covers her bearing.
  | obscured
  // No sector covers her bearing, but a color that has none yet may show there.
  | needs_sectors
  // No accepted sector covers her bearing, but one that was left out may.
  | needs_mending

// The colors that still need a sector before the gaps between sectors can be called dark.
pub fn unplaced(light: Light, sectors: Sectors) -> List<Color> {
  if light.is_alternating or (sectors.all.is_empty() and light.colors.size == 1) { return [] }
  light.colors.filter(color => not sectors.all.any(sector => sector.color == color))
}

pub fn needs_sectors(light: Light, sectors: Sectors) -> Bool {
  not unplaced(light, sectors).is_empty()
}

pub fn shows_all_round(light: Light, sectors: Sectors) -> Bool {
  sectors.all.is_empty() and not sectors.need_mending() and not needs_sectors(light, sectors)
}

// The colors that are known to shine toward a ship that has the light on this bearing. The sectors
// of an alternating light only say where it shows at all.
pub fn colors_toward(light: Light, sectors: Sectors, bearing: Bearing) -> List<Color> {
  if shows_all_round(light, sectors) { return light.colors }
  sector = sectors.at(bearing) else return []
  if light.is_alternating { light.colors } else { [sector.color] }
}

// This is the brief's rule: she's within both the stated range and the horizon range.
pub spec fn is_within_reach(light: Light, color: Color, ship: Ship) -> Bool {
  (if light.range_of(color) is some(range) { ship.distance <= range.least })
    and (if light.height is some(height) { ship.distance <= horizon_range(height, ship.eye) })
}

// Whether this color is known to be sent the ship's way, however far off she is.
pub spec fn shines(light: Light, sectors: Sectors, ship: Ship, color: Color) -> Bool {
  if sectors.all.is_empty() {
    sectors.to_mend.is_empty()
      and light.colors.has(color)
      and (light.is_alternating or every other in light.colors { other == color })
  } else {
    any sector in sectors.all {
      sector.arc.covers(ship.bearing_to_light)
        and (if light.is_alternating { light.colors.has(color) } else { sector.color == color })
    }
  }
}

pub spec fn Sight.shows(self, color: Color) -> Bool { self is :seen(colors) and colors.has(color) }

pub fn look(light: Light, sectors: Sectors, ship: Ship) -> Sight {
  claim never panics

  // Whatever the kind of light, she sees just the colors that shine her way and reach her.
  claim every color: Color {
    result.shows(color)
      == (shines(light, sectors, ship, color) and is_within_reach(light, color, ship))
  }

  // She sees one color, unless the light alternates.
  claim if result is :seen(colors) and not light.is_alternating { colors.size == 1 }

  // She's never told that she sees a light, but in no color at all.
  claim if result is :seen(colors) { not colors.is_empty() }

  // In a sector, she sees its color and no other, whenever it does reach her.
  claim every sector in sectors.all {
    if sector.arc.covers(ship.bearing_to_light) and not light.is_alternating {
      if is_within_reach(light, sector.color, ship) {
        result is :seen(colors) and colors == [sector.color]
      } else {
        result is :out_of_reach(color, _) and color == sector.color
      }
    }
  }

  // She's told that it's too faint, or below the horizon, just when she's beyond that limit.
  claim if result is :out_of_reach(color, why) {
    (why is :too_faint | :too_faint_and_below_horizon)
        == (light.range_of(color) is some(range) and ship.distance > range.least)
      and (why is :below_horizon | :too_faint_and_below_horizon)
        == (light.height is some(height) and ship.distance > horizon_range(height, ship.eye))
  }

  // The color that she's told of is one that shines her way, and none that does is surer to carry.
  claim if result is :out_of_reach(color, why) {
    why != :in_sight and shines(light, sectors, ship, color) and every other: Color {
      if shines(light, sectors, ship, other) {
        (light.range_of(other)?.least else 0) <= (light.range_of(color)?.least else 0)
      }
    }
  }

  // She gets neither a color nor a reason for losing it just when none shines her way.
  claim (result is :obscured | :needs_sectors | :needs_mending)
    == every color: Color { not shines(light, sectors, ship, color) }

  // While a sector is left out, she's asked to mend it on just the bearings that no other covers.
  claim (result == :needs_mending)
    == (not sectors.to_mend.is_empty()
      and every sector in sectors.all { not sector.arc.covers(ship.bearing_to_light) })

  // She's asked for sectors only while some color has none.
  claim if result == :needs_sectors {
    not light.is_alternating and any color in light.colors {
      every sector in sectors.all { sector.color != color }
    }
  }

  // She's never told that no light shows her way while some color could be shining there.
  claim if result == :obscured and not light.is_alternating {
    every color in light.colors {
      any sector in sectors.all { sector.color == color }
    }
  }

  shining = colors_toward(light, sectors, ship.bearing_to_light)
  if shining.is_empty() and sectors.need_mending() { return :needs_mending }
  strongest = shining.max_by(color => light.range_of(color)?.least else 0)
    else return if needs_sectors(light, sectors) { :needs_sectors } else { :obscured }
  seen = shining.filter(color => visibility(light, color, ship) == :in_sight)
  if seen.is_empty() {
    :out_of_reach(strongest, visibility(light, strongest, ship))
  } else {
    :seen(seen)
  }
}

// Coming closer or climbing higher never loses her a color that she could see.
pub proof fn closing_in_helps(
  light: Light,
  sectors: Sectors,
  ship: Ship,
  nearer: Ship,
  color: Color,
) {
  require nearer.bearing_to_light == ship.bearing_to_light
  require nearer.distance <= ship.distance and nearer.eye >= ship.eye
  claim if look(light, sectors, ship).shows(color) { look(light, sectors, nearer).shows(color) }

  if light.height is some(height) { climbing_helps(height, ship.eye, nearer.eye) }
}

// Unless the chart gives a color its own range, only white is counted on past the shortest.
pub proof fn only_white_is_seen_farther(light: Light, sectors: Sectors, ship: Ship, color: Color) {
  claim if light.ranges is some(:span(span)) and look(light, sectors, ship).shows(color) {
    color == :white or ship.distance <= span.least
  }
}

// Whether a color that can't be counted on this far out may yet get here, by the longest range that
// the chart allows it.
pub fn may_carry(light: Light, color: Color, ship: Ship) -> Bool {
  light.range_of(color) is some(range) and ship.distance <= range.most
}

fn visibility(light: Light, color: Color, ship: Ship) -> Visibility {
  light.reach(color, ship.eye).visibility(ship.distance)
}
