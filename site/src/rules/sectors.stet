// The colored sectors of a light.
import ./bearing { Arc, Bearing }
import ./color { Color }

pub data Sector { color: Color, arc: Arc }

// No bearing is in two sectors, so the color that a ship sees never depends on their order.
// `to_mend` has the numbers, counting from 1, of the sectors that were begun but left out. Any of
// them could be meant for any bearing.
pub type Sectors { pub readonly all: List<Sector>, pub readonly to_mend: List<Int> }
  claim every later in 0..@all.size {
    every earlier in 0..later { not @all[earlier].arc.overlaps(@all[later].arc) }
  }

pub data Overlap { other: Sector }

pub fn Sectors.new() -> Sectors { Sectors { all: [], to_mend: [] } }

pub fn Sectors.leave_out(edit self, number: Int) { @to_mend.push(number) }

pub fn Sectors.need_mending(self) -> Bool { not @to_mend.is_empty() }

pub fn Sectors.add(edit self, sector: Sector) {
  claim fails == any other in old @all { other.arc.overlaps(sector.arc) }
  claim if fails { identical(self, old self) } else { @all == old @all + [sector] }
  claim @to_mend == old @to_mend

  if @all.first_where(other => other.arc.overlaps(sector.arc)) is some(other) {
    fail Overlap { other }
  }

  @all.push(sector)
}

// Finds the sector that a ship is in, when it has the light on this bearing.
pub fn Sectors.at(self, bearing: Bearing) -> Sector? {
  claim every sector in @all {
    if sector.arc.covers(bearing) { result == sector }
  }

  claim if result is some(found) { @all.has(found) and found.arc.covers(bearing) }

  @all.first_where(sector => sector.arc.covers(bearing))
}
