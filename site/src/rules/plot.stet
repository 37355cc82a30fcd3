// What goes on the chart, in bearings and miles.
import ./bearing { Arc, Bearing, degree, full_circle, turn, wrap }
import ./color { Color }
import ./light { Light, Range }
import ./reach { Distance, Height, climbing_helps, mile }
import ./sectors { Sector, Sectors }
import ./ship { EyeHeight, Offing, Ship, highest_eye }
import ./sight { look, needs_sectors, shows_all_round }

// Each of these divides into four rings at round distances.
const radii: List<Offing> = [20, 40, 60, 80, 120, 160, 200, 240, 320, 400, 600, 800, 1200, 2000]

// There's always room to sail out of sight. The radius doesn't follow the height of eye, so that
// the horizon can be seen to move when that changes.
pub fn chart_radius(light: Light) -> Offing {
  longest = light.colors.filter_map(color => light.range_of(color)?.most).max()
  farthest = longest else (light.horizon(highest_eye) else (5 * mile))
  radii.first_where(radius => radius * 100 >= farthest * 115) else radii[radii.size - 1]
}

// Unless a light shows for 200 miles, she can sail out of its sight and still be on the chart.
pub proof fn has_room_beyond(light: Light, color: Color, eye: EyeHeight) {
  require light.colors.has(color)
  claim if light.reach(color, eye).limit() is some(limit) and limit < 200 * mile {
    limit < chart_radius(light)
  }

  if light.height is some(height) { climbing_helps(height, eye, highest_eye) }
}

// `seen_to` is none if the chart gives nothing to limit it by.
pub data Beam { color: Color, arc: Arc, seen_to: Distance?, stated: Range? }

spec fn Beam.falls_on(self, ship: Ship) -> Bool {
  @arc.covers(ship.bearing_to_light) and (if @seen_to is some(limit) { ship.distance <= limit })
}

// An alternating light is drawn in the color whose turn it is.
pub fn beams(light: Light, sectors: Sectors, eye: Height, color_turn: Int) -> List<Beam> {
  require 0 <= color_turn < light.colors.size

  // Wherever the ship is put, a beam falls on her just when the lookout sees its color.
  claim every ship: Ship {
    every color: Color {
      if ship.eye == eye {
        (any beam in result { beam.color == color and beam.falls_on(ship) })
          == (look(light, sectors, ship).shows(color)
            and (if light.is_alternating { color == light.colors[color_turn] }))
      }
    }
  }

  claim every beam in result { beam.stated == light.range_of(beam.color) }

  turn_color = light.colors[color_turn]
  all_round = Sector { color: turn_color, arc: Arc { from: 0, to: 0 } }
  drawn: List<Sector> = if shows_all_round(light, sectors) { [all_round] } else { sectors.all }
  drawn.map(sector => {
    color = if light.is_alternating { turn_color } else { sector.color }
    Beam {
      color,
      arc: sector.arc,
      seen_to: light.reach(color, eye).limit(),
      stated: light.range_of(color),
    }
  })
}

// The arcs where no light shows.
pub fn obscured_arcs(light: Light, sectors: Sectors) -> List<Arc> {
  claim every ship: Ship {
    (any arc in result { arc.covers(ship.bearing_to_light) })
      == (look(light, sectors, ship) == :obscured)
  }

  if sectors.need_mending() or needs_sectors(light, sectors) { [] } else { gaps(sectors) }
}

fn gaps(sectors: Sectors) -> List<Arc> {
  claim every bearing: Bearing {
    (any arc in result { arc.covers(bearing) })
      == (not sectors.all.is_empty() and sectors.at(bearing) is none)
  }

  prove every bearing: Bearing {
    if not sectors.all.is_empty() and sectors.at(bearing) is none {
      any sector in sectors.all {
        gap_after(sector, sectors) is some(gap) and gap.covers(bearing)
      }
    }
  } by {
    is_in_a_gap(sectors, bearing)
  }

  sectors.all.filter_map(sector => gap_after(sector, sectors))
}

fn gap_after(sector: Sector, sectors: Sectors) -> Arc? {
  from = sector.arc.to
  if sectors.at(from) is not none { return none }
  next = try sectors.all.min_by(other => turn(from, other.arc.from))
  Arc { from, to: next.arc.from }
}

// A bearing that's in no sector is in the gap after the one that ended most recently.
proof fn is_in_a_gap(sectors: Sectors, bearing: Bearing) {
  require not sectors.all.is_empty() and sectors.at(bearing) is none
  claim any sector in sectors.all {
    gap_after(sector, sectors) is some(gap) and gap.covers(bearing)
  }

  if sectors.all.min_by(sector => turn(sector.arc.to, bearing)) is some(last) {
    prove every other in sectors.all { not other.arc.covers(last.arc.to) }
    prove every other in sectors.all {
      turn(last.arc.to, other.arc.from) > turn(last.arc.to, bearing)
    }

    prove gap_after(last, sectors) is some(gap) and gap.covers(bearing)
  }
}

// A sector's limit, and where its label goes round the rim.
pub data Limit { bearing: Bearing, label_at: Bearing }

const label_width = 11 * degree

// Any more than this would overlap, however they're nudged.
pub const most_labels = full_circle / label_width

// A sector may be only a degree wide, so labels that would touch are nudged apart.
pub fn limits(sectors: [Sector]) -> List<Limit> {
  var ends = Set<Bearing>()
  for sector in sectors {
    if sector.arc.from == sector.arc.to { continue }
    ends.add(sector.arc.from)
    ends.add(sector.arc.to)
  }

  var bearings = List<Bearing>()
  for bearing in ends { bearings.push(bearing) }
  bearings.sort()
  var places = bearings.map(bearing => Int(bearing))
  for _ in 0..200 { nudge_apart(edit places) }
  List.filled_by(bearings.size, index => Limit {
    bearing: bearings[index],
    label_at: wrap(places[index]),
  })
}

fn nudge_apart(edit places: [Int]) {
  for index in 0..places.size {
    next = (index + 1) % places.size
    gap = places[next] - places[index] + (if next == 0 { full_circle } else { 0 })
    push = max(0, label_width - gap) / 2
    places[index] -= push
    places[next] += push
  }
}
