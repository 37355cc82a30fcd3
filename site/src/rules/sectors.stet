// The colored sectors of a light.
import ./bearing { Arc, Bearing }
import ./color { Color }

pub data Sector { color: Color, arc: Arc }

// No bearing is in two sectors, so the color that a ship sees never depends on their order.
pub type Sectors { pub readonly all: List<Sector> }
  claim every later in 0..@all.size {
    every earlier in 0..later { not @all[earlier].arc.overlaps(@all[later].arc) }
  }

pub data Overlap { other: Sector }

pub fn Sectors.new() -> Sectors { Sectors { all: [] } }

pub fn Sectors.add(edit self, sector: Sector) {
  claim fails == any other in old @all { other.arc.overlaps(sector.arc) }
  claim if fails { identical(self, old self) } else { @all == old @all + [sector] }

  if @all.first_where(other => other.arc.overlaps(sector.arc)) is some(other) {
    fail Overlap { other }
  }

  @all.push(sector)
}

// Finds the sector that a ship is in, when it has the light on this bearing.
pub fn Sectors.at(self, bearing: Bearing) -> Sector? {
  claim every sector in @all {
    if sector.arc.covers(bearing) { result == sector }
  }

  claim if result is some(found) { @all.has(found) and found.arc.covers(bearing) }

  @all.first_where(sector => sector.arc.covers(bearing))
}
